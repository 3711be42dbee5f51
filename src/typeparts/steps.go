package typeparts

import "go/types"

// These take one step into a type. Types are missing where they depend on C, and where an outside
// package has errors, so all but Embedded accept nil.

func Underlying(t types.Type) types.Type {
	if t == nil {
		return nil
	}
	return t.Underlying()
}

// PointedTo returns what a pointer points to, and any other type as it is.
func PointedTo(t types.Type) types.Type {
	if pointer, ok := Underlying(t).(*types.Pointer); ok {
		return pointer.Elem()
	}
	return t
}

// Element returns what an array, a slice, a map, a channel or a pointer holds, and otherwise nil.
func Element(t types.Type) types.Type {
	if container, ok := Underlying(t).(interface{ Elem() types.Type }); ok {
		return container.Elem()
	}
	return nil
}

// Key returns the type of a map's keys, and otherwise nil.
func Key(t types.Type) types.Type {
	if table, ok := Underlying(t).(*types.Map); ok {
		return table.Key()
	}
	return nil
}

// TypeParameters returns those of a generic function or type, or of the type that a receiver points to.
func TypeParameters(t types.Type) *types.TypeParamList {
	switch t := t.(type) {
	case *types.Pointer:
		return TypeParameters(t.Elem())
	case interface{ TypeParams() *types.TypeParamList }:
		return t.TypeParams()
	}
	return nil
}

// Embedded returns the types of a struct's embedded fields, without their pointers or type arguments.
func Embedded(t types.Type) (embedded []types.Type) {
	fields, ok := t.Underlying().(*types.Struct)
	if !ok {
		return nil
	}

	for field := range fields.Fields() {
		inner := types.Unalias(field.Type())
		if pointer, ok := inner.(*types.Pointer); ok {
			inner = types.Unalias(pointer.Elem())
		}
		if named, ok := inner.(*types.Named); ok {
			inner = named.Origin()
		}
		if field.Embedded() {
			embedded = append(embedded, inner)
		}
	}
	return embedded
}
