package loader

import (
	"go/ast"
	"go/token"
	"go/types"
	"reflect"
	"regexp"
	"slices"
	"strings"

	"saferename/src/typeparts"
)

// go/types finds errors in some sound code that depends on C's types. This file tells those from
// the rest.

// runCheckerPastC is runChecker for a package that C's types can reach. The checker has to go on
// past the errors that they cause, and only stops at the first if it has no handler.
func (p *Package) runCheckerPastC(config types.Config) error {
	var found []types.Error
	config.Error = func(err error) { found = append(found, err.(types.Error)) }
	_ = p.runChecker(config)
	return p.realError(found)
}

type span struct{ start, end token.Pos }

// go/types only offers this by reflection. If that stops working, the error just counts.
func spanOf(err types.Error) span {
	start, end := reflect.ValueOf(err).FieldByName("go116start"), reflect.ValueOf(err).FieldByName("go116end")
	if !start.CanInt() || !end.CanInt() {
		return span{}
	}
	return span{token.Pos(start.Int()), token.Pos(end.Int())}
}

// The errors that say an operand has the wrong type for what's done with it.
var wrongOperand = regexp.MustCompile(`^(cannot (use|convert|range|index|slice|infer)|invalid (operation|argument|case|append|copy)|non-boolean|in call to)|undefined \(type |does not satisfy`)

// realError returns the first error that doesn't depend on C's types, or nil if there's none.
func (p *Package) realError(errors []types.Error) error {
	if len(errors) == 0 {
		return nil
	}

	bySpan := map[span][]int{}
	for i, err := range errors {
		bySpan[spanOf(err)] = append(bySpan[spanOf(err)], i)
	}

	// The checker gives up on an expression that depends on C, so it can miss a use or a panic there.
	isExcused, isUsed, endsInPanic := make([]bool, len(errors)), map[token.Pos]bool{}, map[token.Pos]bool{}
	hasUnused := slices.ContainsFunc(errors, isUnused)
	for _, file := range p.Files {
		ast.PreorderStack(file.Syntax, nil, func(node ast.Node, parents []ast.Node) bool {
			value, ok := node.(ast.Expr)
			if !ok {
				return true
			}

			for _, i := range bySpan[span{value.Pos(), value.End()}] {
				isExcused[i] = isExcused[i] || p.dependsOnC(errors[i].Msg, value, parents)
			}
			if ident, ok := value.(*ast.Ident); ok && hasUnused {
				isUsed[p.missedUse(ident, parents)] = true
			}
			if body := p.missedPanic(value, parents); body != nil {
				endsInPanic[body.Rbrace] = true
			}
			return true
		})
	}

	for i, err := range errors {
		isMissed := isUsed[err.Pos] && isUnused(err) || endsInPanic[err.Pos] && err.Msg == "missing return"
		if !isExcused[i] && !isMissed {
			return err
		}
	}
	return nil
}

func isUnused(err types.Error) bool { return strings.Contains(err.Msg, " and not used") }

func (p *Package) dependsOnC(message string, value ast.Expr, parents []ast.Node) bool {
	if !wrongOperand.MatchString(message) || strings.Contains(message, "missing method") {
		return false
	}

	// An expression that has no type is the operation that failed, and otherwise it's an operand.
	from, parent := p.Info.TypeOf(value), parents[len(parents)-1]
	if _, isSelected := parent.(*ast.SelectorExpr); from == nil && !isSelected {
		return p.hasOperandFromC(value)
	}

	// Two types that have names are never assignable, whatever they're declared as.
	if to := destination(p.Info, value, parents); to != nil && strings.HasPrefix(message, "cannot use") {
		return (isCType(from) || isCType(to)) && !(hasName(from) && hasName(to))
	}

	if _, isCase := parent.(*ast.CaseClause); isCase {
		parent = parents[len(parents)-3] // the switch
	}
	return HasMembersFromC(from) || p.hasOperandFromC(parent)
}

// A map's key counts in an index. So do elements in a call, which may be append or a conversion.
func (p *Package) hasOperandFromC(operation ast.Node) (found bool) {
	_, isCall := operation.(*ast.CallExpr)
	_, isIndex := operation.(*ast.IndexExpr)
	ast.Inspect(operation, func(node ast.Node) bool {
		if operand, ok := node.(ast.Expr); ok && node != operation {
			t := p.Info.TypeOf(operand)
			found = found || HasMembersFromC(t) || (isCall || isIndex) && isCType(typeparts.Key(t)) || isCall && isCType(typeparts.Element(t))
		}
		return node == operation
	})
	return found
}

func hasName(t types.Type) bool {
	if basic, ok := types.Unalias(t).(*types.Basic); ok {
		return !isCType(basic) && basic.Info()&types.IsUntyped == 0
	}
	_, isNamed := types.Unalias(t).(*types.Named)
	return isNamed
}

// If the checker never reached an identifier, this returns where its scope declares that name.
func (p *Package) missedUse(ident *ast.Ident, parents []ast.Node) token.Pos {
	if _, isDeclared := p.Info.Defs[ident]; isDeclared || p.Info.Uses[ident] != nil {
		return token.NoPos
	}
	if selector, ok := parents[len(parents)-1].(*ast.SelectorExpr); ok && selector.Sel == ident {
		return token.NoPos
	}

	if scope := p.Types.Scope().Innermost(ident.Pos()); scope != nil {
		if _, object := scope.LookupParent(ident.Name, ident.Pos()); object != nil {
			return object.Pos()
		}
	}
	return token.NoPos
}

// If this is a call of panic that the checker gave up on, it returns the body of its function.
func (p *Package) missedPanic(value ast.Expr, parents []ast.Node) *ast.BlockStmt {
	call, ok := value.(*ast.CallExpr)
	if !ok || p.Info.TypeOf(call) != nil || !p.isBuiltIn(call.Fun, "panic") {
		return nil
	}

	for _, parent := range slices.Backward(parents) {
		switch function := parent.(type) {
		case *ast.FuncLit:
			return function.Body
		case *ast.FuncDecl:
			return function.Body
		}
	}
	return nil
}
