package loader

import (
	"cmp"
	"go/ast"
	"go/token"
	"go/types"
	"slices"
)

// destination returns the type that a value is converted to where it stands, or nil if there's
// none. go/types doesn't record the conversions that are implicit.
func destination(info *types.Info, value ast.Expr, parents []ast.Node) types.Type {
	return nthDestination(info, value, parents, 0)
}

// This is for each of the values of an expression that has several.
func nthDestination(info *types.Info, value ast.Expr, parents []ast.Node, n int) types.Type {
	switch parent := parents[len(parents)-1].(type) {
	case *ast.CallExpr:
		if i := slices.Index(parent.Args, value); i >= 0 {
			return parameterType(info.Types[parent.Fun], i+n)
		}
	case *ast.AssignStmt:
		if i := slices.Index(parent.Rhs, value); 0 <= i && i+n < len(parent.Lhs) {
			return info.TypeOf(parent.Lhs[i+n])
		}
	case *ast.ValueSpec:
		return info.TypeOf(parent.Type)
	case *ast.ReturnStmt:
		return resultType(info, parents, slices.Index(parent.Results, value)+n)
	case *ast.SendStmt:
		if channel, ok := underlying(info.TypeOf(parent.Chan)).(*types.Chan); ok {
			return channel.Elem()
		}
	case *ast.CompositeLit:
		// A table can be too long to scan for each of its elements.
		byPosition := func(element ast.Expr, pos token.Pos) int { return cmp.Compare(element.Pos(), pos) }
		if i, ok := slices.BinarySearchFunc(parent.Elts, value.Pos(), byPosition); ok {
			return elementType(info.TypeOf(parent), i)
		}
	case *ast.KeyValueExpr:
		literal := info.TypeOf(parents[len(parents)-2].(*ast.CompositeLit))
		if table, ok := literalType(literal).(*types.Map); ok && value == parent.Key {
			return table.Key()
		}
		if _, ok := literalType(literal).(*types.Struct); ok {
			return info.TypeOf(parent.Key)
		}
		return elementType(literal, 0)
	}
	return nil
}

func parameterType(called types.TypeAndValue, i int) types.Type {
	if called.IsType() {
		return called.Type
	}
	signature, ok := underlying(called.Type).(*types.Signature)
	if !ok {
		return nil
	}
	if last := signature.Params().Len() - 1; signature.Variadic() && i >= last {
		return elementType(signature.Params().At(last).Type(), 0)
	}
	return typeAt(signature.Params(), i)
}

func resultType(info *types.Info, parents []ast.Node, i int) types.Type {
	for _, parent := range slices.Backward(parents) {
		var function types.Type
		switch parent := parent.(type) {
		case *ast.FuncLit:
			function = info.TypeOf(parent)
		case *ast.FuncDecl:
			function = info.TypeOf(parent.Name)
		}
		if signature, ok := function.(*types.Signature); ok {
			return typeAt(signature.Results(), i)
		}
	}
	return nil
}

func elementType(container types.Type, i int) types.Type {
	switch container := literalType(container).(type) {
	case *types.Struct:
		if 0 <= i && i < container.NumFields() {
			return container.Field(i).Type()
		}
	case interface{ Elem() types.Type }:
		return container.Elem()
	}
	return nil
}

// A literal inside another has a pointer's type if it leaves out the &.
func literalType(t types.Type) types.Type {
	if pointer, ok := underlying(t).(*types.Pointer); ok {
		t = pointer.Elem()
	}
	return underlying(t)
}

// Types are missing or don't line up where they depend on C, and where an outside package has errors.
func underlying(t types.Type) types.Type {
	if t == nil {
		return nil
	}
	return t.Underlying()
}

func typeAt(variables *types.Tuple, i int) types.Type {
	if i < 0 || i >= variables.Len() {
		return nil
	}
	return variables.At(i).Type()
}
