package names

import (
	"go/ast"
	"go/token"
	"slices"

	"saferename/src/loader"
)

type Identifier struct {
	Pos             token.Pos
	IsInCgoFunction bool // Whether it's inside a function or a signature, in a file that imports "C".
}

// Identifiers returns those of one of the module's own Go files, in the order of the source.
func Identifiers(file *loader.File) (identifiers []Identifier) {
	if file.Syntax == nil || file.IsVendored() {
		return nil
	}

	usesCgo := file.UsesCgo()
	ast.PreorderStack(file.Syntax, nil, func(node ast.Node, parents []ast.Node) bool {
		if ident, ok := node.(*ast.Ident); ok && ident.Pos().IsValid() {
			identifiers = append(identifiers, Identifier{ident.Pos(), usesCgo && slices.ContainsFunc(parents, isFunction)})
		}
		return true
	})
	return identifiers
}

func isFunction(node ast.Node) bool {
	switch node.(type) {
	case *ast.FuncDecl, *ast.FuncLit, *ast.FuncType:
		return true
	}
	return false
}
