// The Go side of survey.stet. It gives ids to what the packages in src's folders find, and copies
// that into the Survey. stet builds this one file with the Survey's types, which no other can
// import, so anything that doesn't need them belongs in one of those packages.
package main

import (
	"context"
	"fmt"
	"go/token"
	"go/types"
	"iter"
	"path"
	"slices"
	"strings"
	"sync"

	"saferename/src/godoc"
	"saferename/src/loader"
	"saferename/src/names"
	"saferename/src/shapes"
	"saferename/src/typetext"
	"saferename/src/unnamed"
)

func Classify(name string) Spelling {
	switch {
	case !token.IsIdentifier(name):
		return SpellingNotAnIdentifier
	case token.IsExported(name):
		return SpellingExported
	}
	return SpellingPrivate
}

func IsProse(line string, endsExample bool) bool {
	return godoc.IsProse(line, endsExample)
}

// The loader keeps the standard library between calls, so only one runs at a time.
var loading sync.Mutex

func SurveyOf(_ context.Context, files []Source, goroot string, withDocs bool, leftOut []int, builds Builds) Survey {
	loading.Lock()
	defer loading.Unlock()

	module, err := loader.NewModule(files[0].Bytes, goroot)
	for _, file := range files[1:] {
		module.Add(file.Path, file.Bytes, file.IsSkipped)
	}
	for _, id := range leftOut {
		module.Files[id].IsLeftOut = true
	}

	s := newSurveyor(module, withDocs)
	if err != nil {
		s.addProblem(err, Compilation{})
		return s.Survey
	}

	for build := range buildsToTry(module, builds) {
		s.addBuild(build)
	}
	s.addHiddenInterfaces()
	s.addUnnamedStructs()
	s.addWords()
	for i, file := range module.Files {
		if withDocs && s.Packages[i] != nil {
			s.addDocs(file)
		}
	}
	return s.Survey
}

func buildsToTry(module *loader.Module, choice Builds) iter.Seq[loader.Build] {
	if rename, ok := choice.(BuildsForName); ok {
		return module.Builds(rename.Value)
	}

	var builds []loader.Build
	for _, build := range choice.(BuildsGiven).Value {
		builds = append(builds, loader.Build{OS: build.System, Arch: build.Processor, Flipped: build.Flipped})
	}
	return slices.Values(builds)
}

// A surveyor fills in a Survey. All that it holds lasts from the first build to the end.
type surveyor struct {
	Survey
	module         *loader.Module
	docs           *godoc.Index // It's nil unless documentation was asked for.
	structs        *unnamed.Table
	fileIds        map[*token.File]int
	identifierIds  map[token.Pos]int
	declarationIds map[Origin]int
	hasVersion     map[Version]bool

	hasLeftOutImport map[*loader.Package]bool // Builds for one platform share the standard library.

	// A value can go from one package to another, so these only come together after the last build.
	shapesFromC     []int
	cHidesInterface bool
}

func newSurveyor(module *loader.Module, withDocs bool) *surveyor {
	s := &surveyor{
		Survey:           Survey{UncheckedUses: map[UncheckedUse]struct{}{}},
		module:           module,
		structs:          unnamed.NewTable(),
		fileIds:          map[*token.File]int{},
		identifierIds:    map[token.Pos]int{},
		declarationIds:   map[Origin]int{},
		hasVersion:       map[Version]bool{},
		hasLeftOutImport: map[*loader.Package]bool{},
	}
	if withDocs {
		s.docs = godoc.NewIndex()
	}
	for _, file := range module.Files {
		s.addFile(file)
	}
	return s
}

func (s *surveyor) addFile(file *loader.File) {
	s.fileIds[file.Tokens] = len(s.fileIds)
	s.Packages = append(s.Packages, nil)
	s.ImportPaths = append(s.ImportPaths, nil)
	if file.BelongsToFolder() {
		importPath := s.module.ImportPath(file)
		s.ImportPaths[len(s.ImportPaths)-1] = &importPath
	}

	for _, found := range names.Identifiers(file) {
		if found.IsInCgoFunction {
			s.InCgoFunctions = append(s.InCgoFunctions, len(s.Identifiers))
		}
		s.identifierIds[found.Pos] = len(s.Identifiers)
		s.Identifiers = append(s.Identifiers, s.place(found.Pos))
	}
}

func (s *surveyor) place(pos token.Pos) Place {
	file := loader.Files.File(pos)
	return Place{File: s.fileIds[file], Offset: file.Offset(pos)}
}

func (s *surveyor) addProblem(err *loader.Error, compilation Compilation) {
	s.Problems = append(s.Problems, Problem{
		Place:       s.place(err.Pos),
		Message:     strings.ToValidUTF8(err.Message, "\uFFFD"),
		Compilation: compilation,
	})
}

// Objects with the same origin are one declaration, as are a generic method and its instances.
func (s *surveyor) declaration(object types.Object) int {
	origin := s.origin(object)
	id, ok := s.declarationIds[origin]
	if !ok {
		id = len(s.Declarations)
		s.declarationIds[origin] = id
		s.Declarations = append(s.Declarations, Declaration{
			Name:       object.Name(),
			Kind:       Kind(names.KindOf(object)),
			Origin:     origin,
			IsExported: object.Exported(),
			IsTopLevel: names.IsTopLevel(object),
			Package:    names.PackagePath(object),
		})
	}
	return id
}

func (s *surveyor) origin(object types.Object) Origin {
	if id, ok := s.identifierIds[object.Pos()]; ok {
		return OriginIdentifier{id}
	}
	if name, ok := object.(*types.PkgName); ok {
		return OriginUnnamedImport{names.PackagePath(name) + " imports " + name.Imported().Path()}
	}

	position := loader.Files.PositionFor(object.Pos(), false)
	return OriginOutside{fmt.Sprintf("%s.%s at %s", names.PackagePath(object), object.Name(), position)}
}

func (s *surveyor) addVersions(pkg *loader.Package) {
	folder := path.Dir(pkg.Files[0].Path)
	for name, object := range names.Versioned(pkg.Types) {
		if version := (Version{FullName{folder, name}, s.declaration(object)}); !s.hasVersion[version] {
			s.hasVersion[version] = true
			s.Versions = append(s.Versions, version)
		}
	}
}

func (s *surveyor) addUncheckedUse(use UncheckedUse) { s.UncheckedUses[use] = struct{}{} }

func (s *surveyor) addHiddenInterfaces() {
	if s.cHidesInterface {
		for _, id := range s.shapesFromC {
			s.addUncheckedUse(UncheckedUseCHidesInterface{id})
		}
	}
}

func (s *surveyor) addUnnamedStructs() {
	for _, found := range s.structs.Structs() {
		s.UnnamedStructs = append(s.UnnamedStructs, UnnamedStruct(found))
	}
	for _, found := range s.structs.Types {
		result := Type{Kind: TypeKind(found.Kind), Details: found.Details}
		for _, part := range found.Parts {
			result.Parts = append(result.Parts, Part(part))
		}
		s.Types = append(s.Types, result)
	}
}

func (s *surveyor) addWords() {
	hasUse := make([]bool, len(s.Identifiers))
	for _, use := range s.Uses {
		hasUse[use.Identifier] = true
	}
	isChecked := func(pos token.Pos) bool { id, ok := s.identifierIds[pos]; return ok && hasUse[id] }

	for file, word := range s.module.UncheckedWords(isChecked) {
		place := Place{s.fileIds[file.Tokens], word.Offset}
		s.UncheckedWords = append(s.UncheckedWords, UncheckedWord{place, word.Text, word.MayBeImported})
	}
	s.LinkerWords = s.words(s.module.LinkerWords())
	s.Mentions = s.words(s.module.Mentions())
}

func (s *surveyor) words(found iter.Seq2[*loader.File, loader.Word]) (words []Word) {
	for file, word := range found {
		words = append(words, Word{Place{s.fileIds[file.Tokens], word.Offset}, word.Text})
	}
	return words
}

func (s *surveyor) addDocs(file *loader.File) {
	comments, examples := s.docs.Read(file, s.module.ImportPath(file))
	for _, found := range examples {
		if id, ok := s.declaredAt(found.Name.Pos()); ok {
			subjects, imported := s.references(found.Subjects), s.references(found.Imported)
			s.Examples = append(s.Examples, Example{id, subjects, imported, found.Output, found.IsAccepted})
		}
	}

	for _, found := range comments {
		comment := Comment{File: s.fileIds[file.Tokens], EndsExample: found.EndsExample}
		for _, line := range found.Lines {
			comment.Lines = append(comment.Lines, CommentLine{line.Offset, line.Text, Purpose(line.Purpose)})
		}
		for _, name := range found.Owners {
			if id, ok := s.declaredAt(name.Pos()); ok {
				comment.Owners = append(comment.Owners, id)
			}
		}
		for _, link := range found.Links {
			comment.Links = append(comment.Links, DocLink{link.Start, link.End, s.references(link.Parts)})
		}
		s.Comments = append(s.Comments, comment)
	}
}

func (s *surveyor) references(found []godoc.Reference) (references []Reference) {
	for _, reference := range found {
		id, ok := s.declaredAt(reference.Object.Pos())
		if ok && !slices.Contains(references, Reference{reference.Offset, id}) {
			references = append(references, Reference{reference.Offset, id})
		}
	}
	return references
}

// It only finds the module's own declarations. It adds none, so documentation can't affect a rename.
func (s *surveyor) declaredAt(pos token.Pos) (id int, ok bool) {
	if identifier, isInModule := s.identifierIds[pos]; isInModule {
		id, ok = s.declarationIds[OriginIdentifier{identifier}]
	}
	return id, ok
}

// A buildSurveyor adds one build to a Survey. It holds go/types' own values, which keep all of that
// build's packages in memory, so each build gets a new one. It's the names.Visitor for their files.
type buildSurveyor struct {
	*surveyor
	scopeIds     map[*types.Scope]int
	shapeIds     map[types.Type]int
	hasTypesOf   map[*loader.Package]bool
	structWriter unnamed.Writer
}

func (s *surveyor) addBuild(build loader.Build) {
	b := &buildSurveyor{
		surveyor:     s,
		scopeIds:     map[*types.Scope]int{},
		shapeIds:     map[types.Type]int{},
		hasTypesOf:   map[*loader.Package]bool{},
		structWriter: s.structs.NewWriter(s.declaration),
	}

	// No package declares error, and any program asks for it when it panics. Once is enough.
	if len(s.Builds) == 0 {
		id := b.shape(types.Universe.Lookup("error").Type())
		s.Shapes[id].IsAsserted = true
	}

	s.Builds = append(s.Builds, Build{build.OS, build.Arch, build.Flipped})
	var otherBuild *string
	if label := build.String(); build != loader.Host {
		otherBuild = &label
	}

	packages := s.module.PackagesIn(build)
	packages.Check(func(pkg *loader.Package) {
		if pkg.Error != nil {
			s.addProblem(pkg.Error, Compilation{Package: pkg.Path, UnderTest: pkg.UnderTest, OtherBuild: otherBuild})
		} else if pkg.IsInModule() && !pkg.IsLeftOut() {
			b.addPackage(pkg)
		}
	})
	for _, pkg := range packages.LeftOutImports() {
		b.addLeftOutImport(pkg)
	}
}

func (b *buildSurveyor) addPackage(pkg *loader.Package) {
	b.addTypes(pkg)
	for _, file := range pkg.Files {
		b.Packages[b.fileIds[file.Tokens]] = &Package{Path: pkg.Path, Name: pkg.Types.Name()}
		names.Walk(file, pkg.Info, b)
	}
	b.addVersions(pkg)
	b.addUsesNearC(pkg)
	for _, t := range pkg.Structs {
		b.structWriter.AddStruct(t)
	}
	if b.docs != nil {
		b.docs.Add(pkg)
	}
}

// addTypes adds the types of a package, and of all that it imports.
func (b *buildSurveyor) addTypes(pkg *loader.Package) {
	if b.hasTypesOf[pkg] {
		return
	}
	b.hasTypesOf[pkg] = true

	for _, t := range pkg.Declared {
		id := b.shape(t)
		b.Shapes[id].IsInModule = pkg.IsInModule()
	}
	for _, t := range pkg.Asserted {
		id := b.shape(t)
		b.Shapes[id].IsAsserted = true
	}
	b.structs.AddDemands(pkg.Demands)
	for _, imported := range pkg.Imports {
		b.addTypes(imported)
	}
}

func (b *buildSurveyor) addUsesNearC(pkg *loader.Package) {
	uses := b.module.UsesNearC(pkg)
	for _, use := range uses.List {
		if wanted := b.shape(use.Interface); use.CHidesType {
			b.addUncheckedUse(UncheckedUseCHidesType{wanted})
		} else {
			b.addUncheckedUse(UncheckedUseNearC{b.shape(use.Type), wanted})
		}
	}

	b.cHidesInterface = b.cHidesInterface || uses.CHidesInterface
	for _, t := range pkg.Declared {
		if loader.HasMembersFromC(t) {
			b.shapesFromC = append(b.shapesFromC, b.shape(t))
		}
	}
}

// Left-out code can't be checked, so it may use any of the interfaces of a package that it imports.
func (b *buildSurveyor) addLeftOutImport(pkg *loader.Package) {
	if b.hasLeftOutImport[pkg] {
		return
	}
	b.hasLeftOutImport[pkg] = true

	b.addTypes(pkg)
	for _, t := range pkg.Interfaces() {
		b.addUncheckedUse(UncheckedUseLeftOutImport{b.shape(t)})
	}
}

func (b *buildSurveyor) VisitScope(scope *types.Scope) { b.scope(scope) }

func (b *buildSurveyor) VisitUse(use names.Use) {
	var lookup Lookup = LookupDirect{}
	if use.Scope != nil {
		lookup = LookupInScope{b.scope(use.Scope)}
	} else if use.MemberOf != nil {
		lookup = LookupMemberOf{b.shape(use.MemberOf)}
	}
	b.Uses = append(b.Uses, Use{b.identifierIds[use.Ident.Pos()], b.declaration(use.Object), lookup})
}

func (b *buildSurveyor) VisitLabel(label types.Object, scope *types.Scope) {
	id := b.scope(scope)
	b.Scopes[id].Entries = append(b.Scopes[id].Entries, Entry{Declaration: b.declaration(label)})
}

func (b *buildSurveyor) VisitStructConversion(from, to types.Type) {
	b.StructConversions = append(b.StructConversions, StructConversion{From: b.shape(from), To: b.shape(to)})
}

func (b *buildSurveyor) scope(scope *types.Scope) int {
	if id, ok := b.scopeIds[scope]; ok {
		return id
	}

	result := Scope{Level: Level(names.LevelOf(scope))}
	if scope.Parent() != nil {
		parent := b.scope(scope.Parent())
		result.Parent = &parent
	}
	for object, visibleFrom := range names.Entries(scope) {
		result.Entries = append(result.Entries, Entry{b.declaration(object), visibleFrom})
	}

	b.scopeIds[scope] = len(b.Scopes)
	b.Scopes = append(b.Scopes, result)
	return b.scopeIds[scope]
}

func (b *buildSurveyor) shape(t types.Type) int {
	t = shapes.Owner(t)
	if id, ok := b.shapeIds[t]; ok {
		return id
	}

	// The id is given out first, since a type may embed a pointer to itself.
	id := len(b.Shapes)
	b.shapeIds[t] = id
	b.Shapes = append(b.Shapes, Shape{})

	found := shapes.Of(t)
	shape := Shape{Name: found.Name, IsNamed: found.IsNamed, IsExported: found.IsExported, IsInterface: found.IsInterface}
	for _, part := range found.Parts {
		if part.Member != nil {
			shape.Members = append(shape.Members, Member{b.declaration(part.Member), formOf(part.Member), part.HasTag})
		}
		if part.Embedded != nil {
			shape.Embedded = append(shape.Embedded, b.shape(part.Embedded))
		}
	}
	b.Shapes[id] = shape
	return id
}

func formOf(member types.Object) Form {
	method, ok := member.(*types.Func)
	if !ok {
		return FormField{typeText(member)}
	}

	signature := Signature{IsVariadic: method.Signature().Variadic()}
	for parameter := range method.Signature().Params().Variables() {
		signature.Parameters = append(signature.Parameters, typeText(parameter))
	}
	for result := range method.Signature().Results().Variables() {
		signature.Results = append(signature.Results, typeText(result))
	}
	return FormMethod{signature}
}

func typeText(object types.Object) TypeText {
	known, isGeneric := typetext.Of(object.Type())
	return TypeText{Known: known, IsGeneric: isGeneric}
}
