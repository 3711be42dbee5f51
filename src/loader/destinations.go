package loader

import (
	"cmp"
	"go/ast"
	"go/token"
	"go/types"
	"slices"

	"saferename/src/typeparts"
)

// destination returns the type that a value is converted to where it stands, or nil if there's
// none. go/types doesn't record the conversions that are implicit.
func destination(info *types.Info, value ast.Expr, parents []ast.Node) types.Type {
	return nthDestination(info, value, parents, 0)
}

// This is for each of the values of an expression that has several.
func nthDestination(info *types.Info, value ast.Expr, parents []ast.Node, n int) types.Type {
	switch parent := parents[len(parents)-1].(type) {
	case *ast.CallExpr:
		if i := slices.Index(parent.Args, value); i >= 0 {
			return parameterType(info.Types[parent.Fun], i+n)
		}
	case *ast.AssignStmt:
		if i := slices.Index(parent.Rhs, value); 0 <= i && i+n < len(parent.Lhs) {
			return info.TypeOf(parent.Lhs[i+n])
		}
	case *ast.ValueSpec:
		return info.TypeOf(parent.Type)
	case *ast.ReturnStmt:
		return resultType(info, parents, slices.Index(parent.Results, value)+n)
	case *ast.SendStmt:
		if channel, ok := typeparts.Underlying(info.TypeOf(parent.Chan)).(*types.Chan); ok {
			return channel.Elem()
		}
	case *ast.CompositeLit:
		// A table can be too long to scan for each of its elements.
		byPosition := func(element ast.Expr, pos token.Pos) int { return cmp.Compare(element.Pos(), pos) }
		if i, ok := slices.BinarySearchFunc(parent.Elts, value.Pos(), byPosition); ok {
			return literalPart(info.TypeOf(parent), i)
		}
	case *ast.KeyValueExpr:
		literal := info.TypeOf(parents[len(parents)-2].(*ast.CompositeLit))
		if table, ok := literalType(literal).(*types.Map); ok && value == parent.Key {
			return table.Key()
		}
		if _, ok := literalType(literal).(*types.Struct); ok {
			return info.TypeOf(parent.Key)
		}
		return literalPart(literal, 0)
	}
	return nil
}

func parameterType(called types.TypeAndValue, i int) types.Type {
	if called.IsType() {
		return called.Type
	}
	signature, ok := typeparts.Underlying(called.Type).(*types.Signature)
	if !ok {
		return nil
	}
	if last := signature.Params().Len() - 1; signature.Variadic() && i >= last {
		return typeparts.Element(signature.Params().At(last).Type())
	}
	return typeAt(signature.Params(), i)
}

func resultType(info *types.Info, parents []ast.Node, i int) types.Type {
	for _, parent := range slices.Backward(parents) {
		var function types.Type
		switch parent := parent.(type) {
		case *ast.FuncLit:
			function = info.TypeOf(parent)
		case *ast.FuncDecl:
			function = info.TypeOf(parent.Name)
		}
		if signature, ok := function.(*types.Signature); ok {
			return typeAt(signature.Results(), i)
		}
	}
	return nil
}

// The type of a composite literal's element number i, or of its field.
func literalPart(literal types.Type, i int) types.Type {
	fields, ok := literalType(literal).(*types.Struct)
	if !ok {
		return typeparts.Element(literalType(literal))
	}
	if i < fields.NumFields() {
		return fields.Field(i).Type()
	}
	return nil
}

// A literal inside another has a pointer's type if it leaves out the &.
func literalType(t types.Type) types.Type { return typeparts.Underlying(typeparts.PointedTo(t)) }

func (p *Package) isBuiltIn(function ast.Expr, name string) bool {
	ident, _ := ast.Unparen(function).(*ast.Ident)
	return p.Info.Uses[ident] == types.Universe.Lookup(name)
}

func typeAt(variables *types.Tuple, i int) types.Type {
	if i < 0 || i >= variables.Len() {
		return nil
	}
	return variables.At(i).Type()
}
