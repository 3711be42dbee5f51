// Package typetext spells out a type so that identical types have the same text, which isn't so of
// types.TypeString: it keeps aliases and the names of parameters. A few types that differ may share
// a text, such as two local types with one name.
package typetext

import (
	"fmt"
	"go/types"
	"strings"
)

// Of returns a type's text, up to the first type parameter if it has one.
func Of(t types.Type) (known string, isGeneric bool) {
	var w writer
	w.write(t)
	known, _, isGeneric = strings.Cut(w.String(), parameter)
	return known, isGeneric
}

const parameter = "\x00"

type writer struct{ strings.Builder }

func (w *writer) write(t types.Type) {
	switch t := types.Unalias(t).(type) {
	case *types.TypeParam:
		w.WriteString(parameter)
	case *types.Basic:
		w.WriteString(types.Typ[t.Kind()].Name())
	case *types.Pointer:
		w.wrap("*", t.Elem())
	case *types.Slice:
		w.wrap("slice", t.Elem())
	case *types.Array:
		w.wrap(fmt.Sprint("array", t.Len()), t.Elem())
	case *types.Chan:
		w.wrap(fmt.Sprint("chan", t.Dir()), t.Elem())
	case *types.Map:
		w.wrap("map", t.Key(), t.Elem())
	case *types.Signature:
		w.wrap(fmt.Sprint("func", t.Variadic()), t.Params(), t.Results())
	case *types.Named:
		if pkg := t.Obj().Pkg(); pkg != nil {
			w.WriteString(pkg.Path() + ".")
		}
		w.WriteString(t.Obj().Name())
		for argument := range t.TypeArgs().Types() {
			w.wrap("", argument)
		}
	case *types.Tuple:
		for variable := range t.Variables() {
			w.wrap("", variable.Type())
		}
	case *types.Struct:
		w.WriteString("struct")
		for field := range t.Fields() {
			w.wrap(field.Id(), field.Type())
		}
	case *types.Interface:
		// The methods' types are left out, since they can lead back to this one.
		w.WriteString("interface")
		for method := range t.Methods() {
			w.wrap(" " + method.Id())
		}
	}
}

func (w *writer) wrap(head string, parts ...types.Type) {
	w.WriteString(head + "(")
	for _, part := range parts {
		w.write(part)
		w.WriteString(",")
	}
	w.WriteString(")")
}
