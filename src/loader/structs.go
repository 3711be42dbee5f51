package loader

import (
	"go/ast"
	"go/token"
	"go/types"

	"saferename/src/typeparts"
)

// A Demand says that if code asks a value for one type at run time, it asks for another as a part of
// it. Each is a type parameter or an unnamed struct, by the position of its name or its first field.
// Those are the same in every build, and in each instance of a generic.
type Demand struct {
	If   token.Pos // It's NoPos for an assertion itself.
	Then token.Pos
}

// Demanded returns all that's asked for, through any chain of generics.
func Demanded(demands map[Demand]bool) map[token.Pos]bool {
	next := graph[token.Pos]{}
	for demand := range demands {
		next[demand.If] = append(next[demand.If], demand.Then)
	}
	return next.reach(token.NoPos)
}

func (p *Package) demand(condition token.Pos, t types.Type) {
	if t == nil {
		return
	}

	// A value needs an interface's methods, whatever the interface is called.
	if _, isNamed := types.Unalias(t).(*types.Named); isNamed && types.IsInterface(t) {
		t = t.Underlying()
	}

	seen := map[types.Type]bool{}
	for waiting := []typeparts.Part{{Type: t}}; len(waiting) > 0; waiting = waiting[1:] {
		part := types.Unalias(waiting[0].Type)
		if seen[part] {
			continue
		}

		seen[part] = true
		_, inner := typeparts.Of(part)
		waiting = append(waiting, inner...)
		if parameter, ok := part.(*types.TypeParam); ok {
			p.Demands = append(p.Demands, Demand{condition, parameter.Obj().Pos()})
		} else if fields, ok := part.(*types.Struct); ok && fields.NumFields() > 0 {
			p.Demands = append(p.Demands, Demand{condition, fields.Field(0).Pos()})
		}
	}
}

func (p *Package) demandArguments(generic types.Object, arguments *types.TypeList) {
	if generic == nil {
		return
	}
	parameters := typeparts.TypeParameters(generic.Type())
	for i := range min(parameters.Len(), arguments.Len()) { // They only differ where the library has errors.
		p.demand(parameters.At(i).Obj().Pos(), arguments.At(i))
	}
}

// Each method of a generic type declares the type's parameters again.
func (p *Package) demandReceiver(method *types.Signature) {
	for own := range method.RecvTypeParams().TypeParams() {
		if parameters := typeparts.TypeParameters(method.Recv().Type()); own.Index() < parameters.Len() {
			p.demand(own.Obj().Pos(), parameters.At(own.Index()))
		}
	}
}

// Whether a struct with these parents is all that a named type is declared as.
func isDefinition(parents []ast.Node) bool {
	switch parent := parents[len(parents)-1].(type) {
	case *ast.ParenExpr:
		return isDefinition(parents[:len(parents)-1])
	case *ast.TypeSpec:
		return !parent.Assign.IsValid()
	}
	return false
}
