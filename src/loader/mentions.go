package loader

import (
	"go/token"
	"iter"
	"strconv"
)

// Mentions returns each exported name's first place in each skipped file that imports one of the
// module's packages. A package in a skipped folder counts, since it can pass on the others' types.
func (m *Module) Mentions() iter.Seq2[*File, Word] {
	packages := map[string]bool{}
	for _, file := range m.Files {
		if (file.Syntax != nil || file.isSkipped) && !file.IsVendored() {
			packages[m.ImportPath(file)] = true
		}
	}

	return func(yield func(*File, Word) bool) {
		for _, file := range m.Files {
			if !file.isSkipped || !file.importsAny(packages) {
				continue
			}

			seen := map[string]bool{}
			for kind, word := range file.scan() {
				if kind != token.IDENT || !token.IsExported(word.Text) || seen[word.Text] {
					continue
				}
				if seen[word.Text] = true; !yield(file, word) {
					return
				}
			}
		}
	}
}

func (f *File) importsAny(packages map[string]bool) bool {
	for path := range f.scanImports() {
		if packages[path] {
			return true
		}
	}
	return false
}

// This goes by tokens, because go/parser drops the imports that follow some errors.
func (f *File) scanImports() iter.Seq[string] {
	return func(yield func(string) bool) {
		isInImport, isInGroup := false, false
		for kind, word := range f.scan() {
			switch {
			case kind.IsKeyword(), kind == token.RPAREN, kind == token.SEMICOLON && !isInGroup:
				isInImport, isInGroup = kind == token.IMPORT, false
			case kind == token.LPAREN:
				isInGroup = true
			case kind == token.STRING && isInImport:
				if path, err := strconv.Unquote(word.Text); err == nil && !yield(path) {
					return
				}
			}
		}
	}
}
