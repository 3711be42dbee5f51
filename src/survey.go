// The Go side of survey.stet. stet adds its types and a main function to this package.
package main

import (
	"context"
	"fmt"
	"go/ast"
	"go/token"
	"go/types"
	"strings"
	"sync"

	"saferename/src/loader"
)

func Classify(name string) Spelling {
	switch {
	case !token.IsIdentifier(name):
		return SpellingNotAnIdentifier
	case token.IsExported(name):
		return SpellingExported
	}
	return SpellingPrivate
}

// The loader keeps the standard library between calls, so only one runs at a time.
var loading sync.Mutex

func SurveyOf(_ context.Context, files []Source, goroot string) Survey {
	loading.Lock()
	defer loading.Unlock()

	s := &surveyor{
		fileIds:        map[*token.File]int{},
		identifierIds:  map[token.Pos]int{},
		declarationIds: map[Origin]int{},
	}
	module, err := loader.NewModule(files[0].Bytes, goroot)
	for _, file := range files[1:] {
		module.Add(file.Path, file.Bytes)
	}
	for _, file := range module.Files {
		s.addFile(file)
	}

	if err != nil {
		s.addProblem(err)
		return s.Survey
	}
	module.Check(loader.Host, s.addPackage)
	return s.Survey
}

// A surveyor fills in a Survey, and remembers the ids that it has given out.
type surveyor struct {
	Survey
	fileIds        map[*token.File]int
	identifierIds  map[token.Pos]int
	declarationIds map[Origin]int
}

func (s *surveyor) addFile(file *loader.File) {
	s.fileIds[file.Tokens] = len(s.fileIds)
	if file.Syntax == nil {
		return
	}

	for node := range ast.Preorder(file.Syntax) {
		if ident, ok := node.(*ast.Ident); ok && ident.Pos().IsValid() {
			s.identifierIds[ident.Pos()] = len(s.Identifiers)
			s.Identifiers = append(s.Identifiers, s.place(ident.Pos()))
		}
	}
}

func (s *surveyor) place(pos token.Pos) Place {
	file := loader.Files.File(pos)
	return Place{File: s.fileIds[file], Offset: file.Offset(pos)}
}

func (s *surveyor) addProblem(err *loader.Error) {
	message := strings.ToValidUTF8(err.Message, "\uFFFD")
	s.Problems = append(s.Problems, Problem{Place: s.place(err.Pos), Message: message})
}

func (s *surveyor) addPackage(pkg *loader.Package) {
	if pkg.Error != nil {
		s.addProblem(pkg.Error)
		return
	}

	for _, file := range pkg.Files {
		for node := range ast.Preorder(file.Syntax) {
			switch node := node.(type) {
			case *ast.Ident:
				s.addUse(node, pkg.Info.Defs[node])
				s.addUse(node, pkg.Info.Uses[node])
			case *ast.TypeSwitchStmt:
				// In `switch x := y.(type)`, each clause declares its own x, at the same position.
				if assign, ok := node.Assign.(*ast.AssignStmt); ok && len(node.Body.List) > 0 {
					s.addUse(assign.Lhs[0].(*ast.Ident), pkg.Info.Implicits[node.Body.List[0]])
				}
			}
		}
	}
}

func (s *surveyor) addUse(ident *ast.Ident, object types.Object) {
	if object == nil || ident.Name == "_" || ident.Name == "." {
		return
	}
	s.Uses = append(s.Uses, Use{
		Identifier:  s.identifierIds[ident.Pos()],
		Declaration: s.declaration(object),
	})
}

// Objects with the same origin are one declaration, as are a generic method and its instances.
func (s *surveyor) declaration(object types.Object) int {
	origin := s.origin(object)
	id, ok := s.declarationIds[origin]
	if !ok {
		id = len(s.Declarations)
		s.declarationIds[origin] = id
		s.Declarations = append(s.Declarations, Declaration{
			Name:    object.Name(),
			Kind:    kindOf(object),
			Origin:  origin,
			Package: packagePath(object),
		})
	}
	return id
}

func (s *surveyor) origin(object types.Object) Origin {
	if id, ok := s.identifierIds[object.Pos()]; ok {
		return OriginIdentifier{id}
	}
	if name, ok := object.(*types.PkgName); ok {
		return OriginUnnamedImport{packagePath(name) + " imports " + name.Imported().Path()}
	}

	position := loader.Files.PositionFor(object.Pos(), false)
	return OriginOutside{fmt.Sprintf("%s.%s at %s", packagePath(object), object.Name(), position)}
}

func packagePath(object types.Object) string {
	if object.Pkg() == nil {
		return ""
	}
	return object.Pkg().Path()
}

func kindOf(object types.Object) Kind {
	switch object := object.(type) {
	case *types.Const, *types.Nil:
		return KindConstant
	case *types.TypeName:
		return KindTypeName
	case *types.Builtin:
		return KindFunction
	case *types.Label:
		return KindLabel
	case *types.PkgName:
		return KindImportName
	case *types.Func:
		if object.Signature().Recv() != nil {
			return KindMethod
		}
		return KindFunction
	case *types.Var:
		if object.IsField() {
			return KindField
		}
		return KindVariable
	}
	panic(fmt.Sprintf("go/types has a new kind of object: %T", object))
}
