package loader

import (
	"go/ast"
	"go/token"
	"go/types"
	"slices"
)

// findTypes fills in Declared, Asserted, Structs and Demands, from a package that has just been checked.
func (p *Package) findTypes(files []*ast.File) {
	var instances []*ast.Ident
	for _, file := range files {
		ast.PreorderStack(file, nil, func(node ast.Node, parents []ast.Node) bool {
			switch node := node.(type) {
			case *ast.TypeSpec:
				if name := p.Info.Defs[node.Name]; name != nil && !node.Assign.IsValid() {
					p.declare(name.Type())
				}
			case *ast.StructType, *ast.InterfaceType:
				if spec, ok := parents[len(parents)-1].(*ast.TypeSpec); !ok || spec.Assign.IsValid() {
					p.declare(p.Info.TypeOf(node.(ast.Expr)))
				}
				if t, ok := p.Info.TypeOf(node.(ast.Expr)).(*types.Struct); ok && t.NumFields() > 0 && !isDefinition(parents) {
					p.Structs = append(p.Structs, t)
				}
			case *ast.FuncDecl:
				if signature, ok := p.Info.TypeOf(node.Name).(*types.Signature); ok {
					p.demandReceiver(signature)
				}
			case *ast.TypeAssertExpr:
				p.assert(p.Info.TypeOf(node.Type))
				p.demand(token.NoPos, p.Info.TypeOf(node.Type))
			case *ast.TypeSwitchStmt:
				for _, clause := range node.Body.List {
					for _, expr := range clause.(*ast.CaseClause).List {
						p.assert(p.Info.TypeOf(expr))
						p.demand(token.NoPos, p.Info.TypeOf(expr))
					}
				}
			case *ast.Ident:
				if instance, ok := p.Info.Instances[node]; ok {
					instances = append(instances, node)
					p.demandArguments(p.Info.Uses[node], instance.TypeArgs)
				}
			}
			if value, ok := node.(ast.Expr); ok {
				p.assertReflected(value, parents)
			}
			return true
		})
	}

	// The first pass may show that this package's own generics assert their arguments.
	for range 2 {
		for _, ident := range instances {
			if p.assertsArgumentsOf(p.Info.Uses[ident]) {
				for argument := range p.Info.Instances[ident].TypeArgs.Types() {
					p.assert(argument)
				}
			}
		}
	}
}

// A pointer type has no members of its own, so it's left out.
func (p *Package) declare(t types.Type) {
	if t == nil {
		return
	}
	if _, isPointer := t.Underlying().(*types.Pointer); !isPointer {
		p.Declared = append(p.Declared, t)
	}
}

func (p *Package) assert(t types.Type) {
	if _, ok := types.Unalias(t).(*types.TypeParam); ok {
		p.assertsArguments = true
	} else if t != nil && types.IsInterface(t) {
		p.Asserted = append(p.Asserted, t)
	}
}

// Reflection gets at an interface type through a pointer that's put in an `any`, as in
// errors.As(err, &target) and reflect.TypeOf((*T)(nil)).
func (p *Package) assertReflected(value ast.Expr, parents []ast.Node) {
	pointer, ok := types.Unalias(p.Info.TypeOf(value)).(*types.Pointer)
	if !ok || !types.IsInterface(pointer.Elem()) {
		return
	}

	to := destination(p.Info, value, parents)
	if _, isParameter := types.Unalias(to).(*types.TypeParam); to != nil && !isParameter && types.IsInterface(to) {
		p.assert(pointer.Elem())
	}
}

func (p *Package) assertsArgumentsOf(generic types.Object) bool {
	declares := func(other *Package) bool { return other.assertsArguments && other.Types == generic.Pkg() }
	return generic != nil && (declares(p) || slices.ContainsFunc(p.Imports, declares))
}
