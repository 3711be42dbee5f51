// Package names finds what a checked package declares, what each of its identifiers means, and which
// scopes those are looked up in.
package names

import (
	"fmt"
	"go/types"
	"iter"

	"saferename/src/typeparts"
)

// A Kind is spelled as in survey.stet.
type Kind string

const (
	constant   Kind = "constant"
	variable   Kind = "variable"
	typeName   Kind = "type_name"
	function   Kind = "function"
	method     Kind = "method"
	field      Kind = "field"
	label      Kind = "label"
	importName Kind = "import_name"
)

func KindOf(object types.Object) Kind {
	switch object := object.(type) {
	case *types.Const, *types.Nil:
		return constant
	case *types.TypeName:
		return typeName
	case *types.Builtin:
		return function
	case *types.Label:
		return label
	case *types.PkgName:
		return importName
	case *types.Func:
		if object.Signature().Recv() != nil {
			return method
		}
		return function
	case *types.Var:
		if object.IsField() {
			return field
		}
		return variable
	}
	panic(fmt.Sprintf("go/types has a new kind of object: %T", object))
}

func IsTopLevel(object types.Object) bool {
	return object.Pkg() != nil && object.Parent() == object.Pkg().Scope()
}

// PackagePath is empty for what's built into the language.
func PackagePath(object types.Object) string {
	if object.Pkg() == nil {
		return ""
	}
	return object.Pkg().Path()
}

// Versioned returns what another build can have its own version of: a package's package-level
// declarations, and the members that it gives its types. Each has a name such as m/p.T.step.
func Versioned(pkg *types.Package) iter.Seq2[string, types.Object] {
	return func(yield func(string, types.Object) bool) {
		for _, name := range pkg.Scope().Names() {
			object, fullName := pkg.Scope().Lookup(name), pkg.Path()+"."+name
			if !yield(fullName, object) {
				return
			}
			if KindOf(object) != typeName {
				continue
			}
			for _, member := range typeparts.Members(object.Type()) {
				if member.Pkg() == pkg && !yield(fullName+"."+member.Name(), member) {
					return
				}
			}
		}
	}
}
