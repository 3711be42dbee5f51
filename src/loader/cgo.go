package loader

import (
	"go/ast"
	"go/types"
	"slices"

	"saferename/src/typeparts"
)

// cgo is never run, so go/types gives C's types no meaning. This file has the questions about C
// that can be asked of a file, of an expression and of a type.

func (f *File) UsesCgo() bool { return slices.Contains(f.imports(), "C") }

// Whether these files import "C" through any chain of imports, so that its types can turn up there.
func (m *Module) importsReachC(files []*File) bool {
	if m.reachesC == nil {
		m.reachesC = m.importGraph().reversed().reach("C")
	}
	return slices.ContainsFunc(files, func(file *File) bool {
		return slices.ContainsFunc(file.imports(), func(path string) bool { return m.reachesC[path] })
	})
}

// Whether it's written as C.x or C.f(…), so that its type is C's own and has no methods.
func isSpelledWithC(value ast.Expr) bool {
	if call, ok := value.(*ast.CallExpr); ok {
		value = call.Fun
	}
	return isQualifiedBy("C", value)
}

// go/types gives this to each of C's types.
var hiddenType = types.Typ[types.Invalid]

// Whether it's one of C's types, or is declared as one. Either way, only its methods are known.
func isCType(t types.Type) bool { return typeparts.Underlying(t) == hiddenType }

// HasMembersFromC reports whether a selector on this type could find a field that only C knows.
// That's so of a C type, a pointer to one, and a struct that embeds one at any depth.
func HasMembersFromC(t types.Type) bool {
	seen := map[types.Type]bool{nil: true}
	for waiting := []types.Type{typeparts.PointedTo(t)}; len(waiting) > 0; waiting = waiting[1:] {
		if next := waiting[0]; isCType(next) {
			return true
		} else if !seen[next] {
			seen[next] = true
			waiting = append(waiting, typeparts.Embedded(next)...)
		}
	}
	return false
}
