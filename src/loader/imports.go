package loader

import (
	"go/ast"
	"go/token"
	"iter"
	"slices"
	"strconv"
)

// The paths that a Go file imports.
func (f *File) imports() (paths []string) {
	for _, spec := range f.Syntax.Imports {
		path, _ := strconv.Unquote(spec.Path.Value) // The type checker reports a bad one.
		paths = append(paths, path)
	}
	return paths
}

// scanImports is for a file that may not parse. It goes by tokens, because go/parser drops the
// imports that follow some errors.
func (f *File) scanImports() iter.Seq[string] {
	return func(yield func(string) bool) {
		isInImport, isInGroup := false, false
		for kind, word := range f.scan() {
			switch {
			case kind.IsKeyword(), kind == token.RPAREN, kind == token.SEMICOLON && !isInGroup:
				isInImport, isInGroup = kind == token.IMPORT, false
			case kind == token.LPAREN:
				isInGroup = true
			case kind == token.STRING && isInImport:
				if path, err := strconv.Unquote(word.Text); err == nil && !yield(path) {
					return
				}
			}
		}
	}
}

func (f *File) importsAny(packages map[string]bool) bool {
	for path := range f.scanImports() {
		if packages[path] {
			return true
		}
	}
	return false
}

// importNames returns the names that a Go file gives to its imports, along with any type that comes
// before a struct's tag. It goes by tokens, because go/parser drops the imports that follow some errors.
func (f *File) importNames() map[string]bool {
	names, last := map[string]bool{}, ""
	for kind, word := range f.scan() {
		if kind == token.STRING {
			names[last] = true
		}
		if last = word.Text; kind == token.PERIOD {
			last = "."
		}
	}
	return names
}

// Whether it's written as name.X or *name.X, where name is an import's.
func isQualifiedBy(name string, value ast.Expr) bool {
	switch value := ast.Unparen(value).(type) {
	case *ast.StarExpr:
		return isQualifiedBy(name, value.X)
	case *ast.SelectorExpr:
		qualifier, ok := value.X.(*ast.Ident)
		return ok && qualifier.Name == name
	}
	return false
}

// An importGraph has the paths that each package imports in any build, apart from its tests.
type importGraph = graph[string]

func (m *Module) findImportGraph() importGraph {
	graph := importGraph{}
	for _, file := range m.Files {
		if file.isImportable() {
			path := m.ImportPath(file)
			graph[path] = append(graph[path], file.imports()...)
		}
	}
	for path, imports := range graph {
		slices.Sort(imports)
		graph[path] = slices.Compact(imports)
	}
	return graph
}

func (f *File) isImportable() bool { return f.Syntax != nil && !f.IsTest() && !f.standsAlone() }

// BelongsToFolder reports whether it's part of its folder's package or tests.
func (f *File) BelongsToFolder() bool { return f.isImportable() || f.Syntax != nil && f.IsTest() }

// possibleUsers returns the files that could name something in the module. A vendored one only can
// if its package imports one of the module's own, directly or not.
func (m *Module) possibleUsers() []*File {
	var own []string
	for _, file := range m.Files {
		if file.isImportable() && !file.IsVendored() {
			own = append(own, m.ImportPath(file))
		}
	}

	reached := m.importGraph().reversed().reach(own...)
	return slices.DeleteFunc(slices.Clone(m.Files), func(file *File) bool {
		return file.IsVendored() && !reached[m.ImportPath(file)]
	})
}
