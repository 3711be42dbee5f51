package loader

import (
	"go/ast"
	"go/types"
	"slices"
)

// findTypes fills in Declared and Asserted, from a package that has just been checked.
func (p *Package) findTypes(files []*ast.File) {
	var instances []*ast.Ident
	for _, file := range files {
		ast.PreorderStack(file, nil, func(node ast.Node, parents []ast.Node) bool {
			switch node := node.(type) {
			case *ast.TypeSpec:
				if name := p.Info.Defs[node.Name]; name != nil && !node.Assign.IsValid() {
					p.declare(name.Type())
				}
			case *ast.StructType, *ast.InterfaceType:
				if spec, ok := parents[len(parents)-1].(*ast.TypeSpec); !ok || spec.Assign.IsValid() {
					p.declare(p.Info.TypeOf(node.(ast.Expr)))
				}
			case *ast.TypeAssertExpr:
				p.assert(p.Info.TypeOf(node.Type))
			case *ast.TypeSwitchStmt:
				for _, clause := range node.Body.List {
					for _, expr := range clause.(*ast.CaseClause).List {
						p.assert(p.Info.TypeOf(expr))
					}
				}
			case *ast.CallExpr:
				p.assertReflected(node)
			case *ast.Ident:
				if _, ok := p.Info.Instances[node]; ok {
					instances = append(instances, node)
				}
			}
			return true
		})
	}

	// The first pass may show that this package's own generics assert their arguments.
	for range 2 {
		for _, ident := range instances {
			if p.assertsArgumentsOf(p.Info.Uses[ident]) {
				for argument := range p.Info.Instances[ident].TypeArgs.Types() {
					p.assert(argument)
				}
			}
		}
	}
}

// A pointer type has no members of its own, so it's left out.
func (p *Package) declare(t types.Type) {
	if t == nil {
		return
	}
	if _, isPointer := t.Underlying().(*types.Pointer); !isPointer {
		p.Declared = append(p.Declared, t)
	}
}

func (p *Package) assert(t types.Type) {
	if _, ok := types.Unalias(t).(*types.TypeParam); ok {
		p.assertsArguments = true
	} else if t != nil && types.IsInterface(t) {
		p.Asserted = append(p.Asserted, t)
	}
}

// Reflection gets at an interface type through a pointer that's passed as `any`, as in
// errors.As(err, &target) and reflect.TypeOf((*T)(nil)).
func (p *Package) assertReflected(call *ast.CallExpr) {
	signature, ok := p.Info.TypeOf(call.Fun).(*types.Signature)
	if !ok {
		return
	}

	for i, argument := range call.Args[:min(len(call.Args), signature.Params().Len())] {
		pointer, ok := types.Unalias(p.Info.TypeOf(argument)).(*types.Pointer)
		if ok && types.IsInterface(signature.Params().At(i).Type()) {
			p.assert(pointer.Elem())
		}
	}
}

func (p *Package) assertsArgumentsOf(generic types.Object) bool {
	declares := func(other *Package) bool { return other.assertsArguments && other.Types == generic.Pkg() }
	return generic != nil && (declares(p) || slices.ContainsFunc(p.Imports, declares))
}
