package names

import (
	"go/ast"
	"go/types"

	"saferename/src/loader"
	"saferename/src/typeparts"
)

// A Use is an identifier that declares something or refers to it. If another declaration could come
// between the two, one of the last two fields says where the search for its name starts.
type Use struct {
	Ident    *ast.Ident
	Object   types.Object
	Scope    *types.Scope
	MemberOf types.Type
}

// A Visitor is told what Walk finds, in the order of the source.
type Visitor interface {
	VisitScope(*types.Scope)
	VisitUse(Use)

	// go/types keeps no scope for a function's labels, so this one is empty, and just stands for them.
	VisitLabel(label types.Object, scope *types.Scope)

	// It's for an explicit conversion between structs, or pointers to them.
	VisitStructConversion(from, to types.Type)
}

// Walk goes through a file of a package that has been checked.
func Walk(file *loader.File, info *types.Info, visitor Visitor) {
	w := walker{visitor, info}
	around := []surroundings{{}} // It has one entry for each of a node's parents, after this one.
	ast.PreorderStack(file.Syntax, nil, func(node ast.Node, parents []ast.Node) bool {
		here := w.enter(node, around[len(parents)])
		around = append(around[:len(parents)+1], here)

		switch node := node.(type) {
		case *ast.Ident:
			w.use(Use{Ident: node, Object: info.Defs[node]})
			w.reference(node, parents[len(parents)-1], here.scope)
		case *ast.SelectorExpr:
			// cgo takes C.x for its own even where the type checker finds a local that's called C.
			if left, ok := node.X.(*ast.Ident); ok && left.Name == "C" && info.Selections[node] != nil {
				return !file.UsesCgo()
			}
		case *ast.TypeSwitchStmt:
			// In `switch x := y.(type)`, each clause declares its own x, at the same position.
			if assign, ok := node.Assign.(*ast.AssignStmt); ok && len(node.Body.List) > 0 {
				w.use(Use{Ident: assign.Lhs[0].(*ast.Ident), Object: info.Implicits[node.Body.List[0]]})
			}
		case *ast.CallExpr:
			if info.Types[node.Fun].IsType() && len(node.Args) == 1 {
				if from, to := info.TypeOf(node.Args[0]), info.TypeOf(node.Fun); isStruct(from) && isStruct(to) {
					w.VisitStructConversion(from, to)
				}
			}
		case *ast.LabeledStmt:
			if label := info.Defs[node.Label]; label != nil {
				w.VisitLabel(label, here.labels)
			}
		}
		return true
	})
}

type walker struct {
	Visitor
	info *types.Info
}

// The innermost scope around a node, and the labels of the innermost function.
type surroundings struct{ scope, labels *types.Scope }

func (w walker) enter(node ast.Node, outer surroundings) surroundings {
	// go/types records a function's scope at its signature, although it covers the body too.
	switch function := node.(type) {
	case *ast.FuncDecl:
		node, outer.labels = function.Type, new(types.Scope)
	case *ast.FuncLit:
		node, outer.labels = function.Type, new(types.Scope)
	}

	if scope := w.info.Scopes[node]; scope != nil {
		w.VisitScope(scope)
		outer.scope = scope
	}
	return outer
}

func (w walker) use(use Use) {
	if use.Object != nil && use.Ident.Name != "_" && use.Ident.Name != "." {
		w.VisitUse(use)
	}
}

// This is for what an identifier refers to, apart from anything that it declares.
func (w walker) reference(ident *ast.Ident, parent ast.Node, scope *types.Scope) {
	object := w.info.Uses[ident]
	if object == nil || object == w.info.Defs[ident] {
		return
	}

	use := Use{Ident: ident, Object: object}
	if first := firstMeaning(ident, object); first != object {
		w.use(Use{Ident: ident, Object: first, Scope: scope})
	} else if selector, ok := parent.(*ast.SelectorExpr); ok && selector.Sel == ident {
		if selection := w.info.Selections[selector]; selection != nil {
			use.MemberOf = selection.Recv()
		}
	} else if kind := KindOf(object); kind != field && kind != label {
		use.Scope = scope
	}
	w.use(use)
}

// In a local `const (X = X + 1; Y)`, the expression is repeated for Y, where X means the new
// constant. go/types only records that last meaning, and this returns the one where it's written.
func firstMeaning(ident *ast.Ident, last types.Object) types.Object {
	if _, ok := last.(*types.Const); !ok || last.Parent() == nil {
		return last
	}
	_, first := last.Parent().LookupParent(ident.Name, ident.Pos())
	return first
}

func isStruct(t types.Type) bool {
	_, ok := typeparts.Underlying(typeparts.PointedTo(t)).(*types.Struct)
	return ok
}
