// Package typeparts takes a type apart into all that its identity depends on. Unlike typetext, it
// tells any two types apart, and keeps hold of the names that a rename can change.
package typeparts

import (
	"fmt"
	"go/types"
	"slices"
	"strings"
)

type Part struct {
	Member types.Object // The field or method that has this type, if any.
	Type   types.Type
}

// Of returns the types that t is made of, and a text for the rest of its identity. A named type is
// only made of its type arguments.
func Of(t types.Type) (details string, parts []Part) {
	switch t := types.Unalias(t).(type) {
	case *types.Basic:
		return types.Typ[t.Kind()].Name(), nil
	case *types.Pointer:
		return "*", nameless(t.Elem())
	case *types.Slice:
		return "slice", nameless(t.Elem())
	case *types.Array:
		return fmt.Sprint("array", t.Len()), nameless(t.Elem())
	case *types.Chan:
		return fmt.Sprint("chan", t.Dir()), nameless(t.Elem())
	case *types.Map:
		return "map", nameless(t.Key(), t.Elem())
	case *types.Signature:
		return fmt.Sprint("func", t.Variadic()), nameless(t.Params(), t.Results())
	case *types.Named:
		return NameOf(t.Obj()), nameless(slices.Collect(t.TypeArgs().Types())...)
	case *types.Tuple:
		for variable := range t.Variables() {
			parts = append(parts, Part{nil, variable.Type()})
		}
	case *types.Interface:
		for method := range t.Methods() {
			parts = append(parts, Part{method, method.Type()})
		}
	case *types.Struct:
		var fields strings.Builder
		for i := range t.NumFields() {
			fmt.Fprintf(&fields, "%t%q", t.Field(i).Embedded(), t.Tag(i))
			parts = append(parts, Part{t.Field(i), t.Field(i).Type()})
		}
		return fields.String(), parts
	}
	return "", parts
}

func nameless(all ...types.Type) (parts []Part) {
	for _, t := range all {
		parts = append(parts, Part{nil, t})
	}
	return parts
}

// NameOf gives a package-level type the same text in every build, even if each has its own version of it.
func NameOf(name *types.TypeName) string {
	if pkg := name.Pkg(); pkg != nil && name.Parent() == pkg.Scope() {
		return pkg.Path() + "." + name.Name()
	}
	return fmt.Sprint(name.Name(), " at ", name.Pos())
}

// Members returns a type's fields and methods, apart from those that it gets by embedding.
func Members(t types.Type) (members []types.Object) {
	switch underlying := t.Underlying().(type) {
	case *types.Struct:
		for field := range underlying.Fields() {
			members = append(members, field)
		}
	case *types.Interface:
		for method := range underlying.ExplicitMethods() {
			members = append(members, method)
		}
	}
	if named, ok := types.Unalias(t).(*types.Named); ok {
		for method := range named.Methods() {
			members = append(members, method)
		}
	}
	return members
}
