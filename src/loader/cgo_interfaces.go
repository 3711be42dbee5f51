package loader

import (
	"go/ast"
	"go/token"
	"go/types"
	"slices"

	"saferename/src/typeparts"
)

// go/types lets a type that's declared as C's implement anything, and checks none of a call's
// arguments if one depends on C. So where C's types can reach, it can't be left to notice that a
// method is gone, and this file finds each place where a value becomes an interface.

// UsesNearC is how a package that C's types can reach uses values as interfaces that have methods.
// The cases of UncheckedUse in survey.stet have the same names.
type UsesNearC struct {
	List            []InterfaceUse
	CHidesInterface bool // Whether a value that may have members from C goes where C hides the type.
}

type InterfaceUse struct {
	Type, Interface types.Type
	CHidesType      bool // Type then means nothing.
}

// A useFinder collects them from one package.
type useFinder struct {
	*Package
	found UsesNearC
}

// UsesNearC is for a package that's being visited. It finds none if C's types can't reach there.
func (m *Module) UsesNearC(pkg *Package) UsesNearC {
	if !m.importsReachC(pkg.Files) {
		return UsesNearC{}
	}

	f := &useFinder{Package: pkg}
	for _, file := range pkg.Files {
		ast.PreorderStack(file.Syntax, nil, func(node ast.Node, parents []ast.Node) bool {
			f.addOperands(node, parents)
			if value, ok := node.(ast.Expr); ok && !f.Info.Types[value].IsType() {
				f.addValue(value, parents)
			}
			return true
		})
	}
	return f.found
}

func (f *useFinder) addValue(value ast.Expr, parents []ast.Node) {
	from := f.Info.TypeOf(value)
	if _, isPair := value.(*ast.KeyValueExpr); isPair {
		return
	}

	values := []types.Type{from}
	if tuple, ok := from.(*types.Tuple); ok {
		values = nil
		for result := range tuple.Variables() {
			values = append(values, result.Type())
		}
	}

	for i, t := range values {
		f.add(t, nthDestination(f.Info, value, parents, i))
		if (t == nil || HasMembersFromC(t)) && !isSpelledWithC(value) && f.hasHiddenDestination(value, parents[len(parents)-1]) {
			f.found.CHidesInterface = true
		}
	}
}

// These are the places that `destination` doesn't know.
func (f *useFinder) addOperands(node ast.Node, parents []ast.Node) {
	typeOf := f.Info.TypeOf
	compare := func(a, b ast.Expr) {
		f.add(typeOf(a), typeOf(b))
		f.add(typeOf(b), typeOf(a))
	}

	switch node := node.(type) {
	case *ast.BinaryExpr:
		compare(node.X, node.Y)
	case *ast.CaseClause:
		if statement, ok := parents[len(parents)-2].(*ast.SwitchStmt); ok && statement.Tag != nil {
			for _, value := range node.List {
				compare(statement.Tag, value)
			}
		}
	case *ast.IndexExpr:
		f.add(typeOf(node.Index), typeparts.Key(typeOf(node.X)))
	case *ast.RangeStmt:
		if node.Tok == token.ASSIGN { // This is rare, so it's taken for a value of any type.
			f.add(hiddenType, typeOf(node.Key))
			f.add(hiddenType, typeOf(node.Value))
		}
	case *ast.CallExpr:
		for i := 1; i < len(node.Args); i++ {
			if f.isBuiltIn(node.Fun, "append") && !node.Ellipsis.IsValid() {
				f.add(typeOf(node.Args[i]), typeparts.Element(typeOf(node.Args[0])))
			} else if f.isBuiltIn(node.Fun, "delete") {
				f.add(typeOf(node.Args[i]), typeparts.Key(typeOf(node.Args[0])))
			}
		}
	case *ast.Ident:
		switch generic := f.Info.Uses[node].(type) {
		case *types.Func, *types.TypeName:
			arguments := f.Info.Instances[node].TypeArgs
			for parameter := range typeparts.TypeParameters(generic.Type()).TypeParams() {
				if parameter.Index() < arguments.Len() {
					f.add(arguments.At(parameter.Index()), parameter.Constraint())
				} else {
					f.add(hiddenType, parameter.Constraint())
				}
			}
		}
	}
}

// It does nothing unless `to` is an interface that has methods.
func (f *useFinder) add(from, to types.Type) {
	if wanted, ok := typeparts.Underlying(to).(*types.Interface); ok && wanted.NumMethods() > 0 {
		isHidden := from == nil || types.Unalias(from) == hiddenType
		f.found.List = append(f.found.List, InterfaceUse{Type: from, Interface: to, CHidesType: isHidden})
	}
}

// Whether the value is passed, assigned, sent or asserted to something whose type C hides.
func (p *Package) hasHiddenDestination(value ast.Expr, parent ast.Node) bool {
	switch parent := parent.(type) {
	case *ast.CallExpr:
		name, _ := ast.Unparen(parent.Fun).(*ast.Ident)
		variable, isVariable := p.Info.Uses[name].(*types.Var)
		return value != parent.Fun && (p.isHiddenMember(parent.Fun) || isVariable && isCType(variable.Type()))
	case *ast.AssignStmt:
		return value.Pos() > parent.TokPos && slices.ContainsFunc(parent.Lhs, p.isHiddenMember)
	case *ast.SendStmt:
		return value == parent.Value && p.isHiddenMember(parent.Chan)
	case *ast.TypeAssertExpr:
		return value == parent.X && p.Info.TypeOf(parent.Type) == nil
	}
	return false
}

// Whether it's a field or a method that the checker couldn't find, or an element of one.
func (p *Package) isHiddenMember(value ast.Expr) bool {
	switch value := ast.Unparen(value).(type) {
	case *ast.SelectorExpr:
		return p.Info.TypeOf(value) == nil && !isSpelledWithC(value)
	case *ast.IndexExpr:
		return p.isHiddenMember(value.X)
	}
	return false
}
