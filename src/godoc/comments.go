package godoc

import (
	"bytes"
	"go/ast"
	"go/build/constraint"
	"go/token"
	"regexp"
	"sort"

	"saferename/src/loader"
)

// sourceOf returns a comment as it's written, with its markers. Its Text has lost any carriage
// returns, so that and its End can't be used to find a byte.
func sourceOf(file *loader.File, comment *ast.Comment) string {
	rest := file.Bytes[file.Tokens.Offset(comment.Pos()):]
	if rest[1] == '*' {
		inside, _, _ := bytes.Cut(rest[2:], []byte("*/"))
		return "/*" + string(inside) + "*/"
	}
	line, _, _ := bytes.Cut(rest, []byte("\n"))
	return string(line)
}

var directive = regexp.MustCompile(`^(//(line |extern |export |[a-z0-9]+:[a-z0-9])|/\*line )`)

func isDirective(comment string) bool {
	return directive.MatchString(comment) || constraint.IsPlusBuild(comment)
}

// preamblesOf returns the comments that cgo compiles as C.
func preamblesOf(file *ast.File) map[*ast.CommentGroup]bool {
	preambles := map[*ast.CommentGroup]bool{}
	for _, declaration := range file.Decls {
		group, ok := declaration.(*ast.GenDecl)
		if !ok || group.Tok != token.IMPORT {
			continue
		}
		for _, spec := range group.Specs {
			switch spec := spec.(*ast.ImportSpec); {
			case spec.Path.Value != `"C"`:
			case spec.Doc == nil && len(group.Specs) == 1:
				preambles[group.Doc] = true
			default:
				preambles[spec.Doc] = true
			}
		}
	}
	return preambles
}

// ownersOf returns the package-level names, fields and methods that each doc comment or trailing
// comment belongs to.
func ownersOf(file *loader.File) map[*ast.CommentGroup][]*ast.Ident {
	owners := map[*ast.CommentGroup][]*ast.Ident{}
	add := func(doc, trailing *ast.CommentGroup, names ...*ast.Ident) {
		owners[doc], owners[trailing] = names, names
	}

	for _, declaration := range file.Syntax.Decls {
		switch declaration := declaration.(type) {
		case *ast.FuncDecl:
			add(declaration.Doc, trailingComment(file, declaration), declaration.Name)
		case *ast.GenDecl:
			for _, spec := range declaration.Specs {
				switch spec := spec.(type) {
				case *ast.TypeSpec:
					add(docComment(declaration, spec.Doc), spec.Comment, spec.Name)
				case *ast.ValueSpec:
					add(docComment(declaration, spec.Doc), spec.Comment, spec.Names...)
				}
			}
		}
	}

	for node := range ast.Preorder(file.Syntax) {
		switch node := node.(type) {
		case *ast.StructType:
			for _, field := range node.Fields.List {
				add(field.Doc, field.Comment, fieldNames(field)...)
			}
		case *ast.InterfaceType:
			for _, method := range node.Methods.List {
				add(method.Doc, method.Comment, method.Names...)
			}
		}
	}
	return owners
}

func docComment(declaration *ast.GenDecl, ofSpec *ast.CommentGroup) *ast.CommentGroup {
	if declaration.Lparen.IsValid() {
		return ofSpec
	}
	return declaration.Doc
}

// go/parser finds the trailing comment of every declaration but a function.
func trailingComment(file *loader.File, function *ast.FuncDecl) *ast.CommentGroup {
	next := commentsBefore(file.Syntax, function.End())
	if next == len(file.Syntax.Comments) {
		return nil
	}

	comment := file.Syntax.Comments[next]
	between := file.Bytes[file.Tokens.Offset(function.End()):file.Tokens.Offset(comment.Pos())]
	if len(bytes.TrimLeft(between, " \t;")) > 0 {
		return nil
	}
	return comment
}

func commentsBefore(file *ast.File, pos token.Pos) int {
	return sort.Search(len(file.Comments), func(i int) bool { return file.Comments[i].Pos() >= pos })
}

// An embedded field, such as *p.T[int], is named by its T.
func fieldNames(field *ast.Field) []*ast.Ident {
	if field.Names == nil {
		for node := range ast.Preorder(field.Type) {
			switch node := node.(type) {
			case *ast.SelectorExpr:
				return []*ast.Ident{node.Sel}
			case *ast.Ident:
				return []*ast.Ident{node}
			}
		}
	}
	return field.Names
}
