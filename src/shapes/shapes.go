// Package shapes finds the fields and methods that a selector on a type can start from.
package shapes

import (
	"go/types"

	"saferename/src/typeparts"
)

type Shape struct {
	Name                             string
	IsNamed, IsExported, IsInterface bool
	Parts                            []Part // Fields come first.
}

// A Part is a field, a method or an interface that another embeds. An embedded field has both a
// Member and an Embedded type.
type Part struct {
	Member   types.Object
	HasTag   bool
	Embedded types.Type
}

// Owner returns the type whose shape this one has. That's what a pointer points to, a type
// parameter's constraint, or the generic type of an instance.
func Owner(t types.Type) types.Type {
	t = types.Unalias(typeparts.PointedTo(t))
	if parameter, ok := t.(*types.TypeParam); ok {
		t = types.Unalias(parameter.Constraint())
	}
	if named, ok := t.(*types.Named); ok {
		return named.Origin()
	}
	return t
}

// Of returns the shape of a type that Owner has returned.
func Of(t types.Type) Shape {
	shape := Shape{Name: types.TypeString(t, (*types.Package).Name), IsInterface: types.IsInterface(t)}

	switch underlying := t.Underlying().(type) {
	case *types.Struct:
		for i := range underlying.NumFields() {
			field := underlying.Field(i)
			part := Part{Member: field, HasTag: underlying.Tag(i) != ""}
			if field.Embedded() {
				part.Embedded = field.Type()
			}
			shape.Parts = append(shape.Parts, part)
		}
	case *types.Interface:
		for method := range underlying.Methods() {
			shape.Parts = append(shape.Parts, Part{Member: method})
		}
		for embedded := range underlying.EmbeddedTypes() {
			if types.IsInterface(embedded) {
				shape.Parts = append(shape.Parts, Part{Embedded: embedded})
			}
		}
	}

	if named, ok := t.(*types.Named); ok {
		shape.IsNamed, shape.IsExported = true, named.Obj().Exported()
		for method := range named.Methods() {
			shape.Parts = append(shape.Parts, Part{Member: method})
		}
	}
	return shape
}
