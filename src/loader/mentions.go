package loader

import (
	"go/token"
	"iter"
)

// Mentions returns each exported name's first place in each skipped file that imports one of the
// module's packages. A package in a skipped folder counts, since it can pass on the others' types.
func (m *Module) Mentions() iter.Seq2[*File, Word] {
	packages := map[string]bool{}
	for _, file := range m.Files {
		if (file.Syntax != nil || file.isSkipped) && !file.IsVendored() {
			packages[m.ImportPath(file)] = true
		}
	}

	return func(yield func(*File, Word) bool) {
		for _, file := range m.Files {
			if !file.isSkipped || !file.importsAny(packages) {
				continue
			}

			seen := map[string]bool{}
			for kind, word := range file.scan() {
				if kind != token.IDENT || !token.IsExported(word.Text) || seen[word.Text] {
					continue
				}
				if seen[word.Text] = true; !yield(file, word) {
					return
				}
			}
		}
	}
}
