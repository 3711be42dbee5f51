package loader

import (
	"errors"
	"go/ast"
	"go/types"
	"maps"
	"slices"
	"strings"
)

// A Package is a set of files that are compiled together.
type Package struct {
	Path      string
	UnderTest string  // The package whose tests it's compiled for, if any.
	Files     []*File // It's empty for a package of the standard library.
	Types     *types.Package
	Info      *types.Info // It's only kept until the package has been visited.
	Error     *Error      // The first error, or nil if it compiles.
	Imports   []*Package

	Declared []types.Type // Its named types, and its structs and interfaces that have no name.
	Asserted []types.Type // The interfaces that it may ask a value for at run time.

	Structs []*types.Struct // Its structs that have fields and no name.
	Demands []Demand        // These say which structs it may ask a value for.

	assertsArguments bool // Whether its generic code may do so with a type argument.
	isChecking       bool
	dependencies     map[string]bool // The module's packages that it imports, directly or not.
}

func (p *Package) IsInModule() bool { return len(p.Files) > 0 && !p.Files[0].IsVendored() }

func (p *Package) IsLeftOut() bool {
	return slices.ContainsFunc(p.Files, func(file *File) bool { return file.IsLeftOut })
}

func (p *Package) syntax() (syntax []*ast.File) {
	for _, file := range p.Files {
		syntax = append(syntax, file.Syntax)
	}
	return syntax
}

// A PackageSet is the module's packages in one build. Each is type-checked when it's first needed.
type PackageSet struct {
	module       *Module
	build        Build
	sources      map[string][]*File // by import path, without tests
	tests        map[string][]*File
	loaded       map[string]*Package
	fingerprints map[string]fingerprint
}

func (m *Module) PackagesIn(build Build) PackageSet {
	set := PackageSet{
		module:       m,
		build:        build,
		sources:      map[string][]*File{},
		tests:        map[string][]*File{},
		loaded:       map[string]*Package{},
		fingerprints: map[string]fingerprint{},
	}
	for _, file := range m.Files {
		path := m.ImportPath(file)
		switch {
		case !build.includes(file), file.IsVendored() && file.IsTest():
		case file.standsAlone():
			set.sources[m.Path+"/"+file.Path] = []*File{file}
		case file.IsTest():
			set.tests[path] = append(set.tests[path], file)
		default:
			set.sources[path] = append(set.sources[path], file)
		}
	}
	return set
}

// Check type-checks the module's own packages, and visits each one after those that it imports. As
// in the go command, a package that has tests is checked both without them and with them. One that
// has compiled from the same files in an earlier build isn't visited again.
func (set PackageSet) Check(visit func(*Package)) {
	c := &checker{PackageSet: set, visit: visit}
	for _, path := range slices.Sorted(maps.Keys(set.sources)) {
		if files := set.sources[path]; !files[0].IsVendored() && c.isNew(files) {
			c.load(path)
		}
	}
	for _, path := range slices.Sorted(maps.Keys(set.tests)) {
		c.checkTests(path, set.tests[path])
	}
}

// A checker loads packages into a set, and shows its visitor those that are new or don't compile.
type checker struct {
	PackageSet
	visit func(*Package)

	// Tests see the package under test with its own test files added. Their checker checks that
	// again, along with whatever imports it, and takes the rest from the base.
	base      *checker
	underTest string
	testFiles []*File
}

func (c *checker) checkTests(path string, tests []*File) {
	var internal, external []*File
	for _, file := range tests {
		name := file.Syntax.Name.Name
		isInPackage := func(source *File) bool { return source.Syntax.Name.Name == name }
		if strings.HasSuffix(name, "_test") && !slices.ContainsFunc(c.sources[path], isInPackage) {
			external = append(external, file)
		} else {
			internal = append(internal, file)
		}
	}

	tester := *c
	if internal != nil {
		tester.loaded, tester.fingerprints = map[string]*Package{}, map[string]fingerprint{}
		tester.base, tester.underTest, tester.testFiles = c, path, internal
		if tester.isNew(tester.filesOf(path)) {
			tester.load(path)
		}
	}
	if external != nil && tester.isNew(external) {
		tester.check(&Package{Path: path + "_test", UnderTest: path, Files: external})
	}
}

func (c *checker) filesOf(path string) []*File {
	if path == c.underTest {
		return slices.Concat(c.sources[path], c.testFiles)
	}
	return c.sources[path]
}

// It returns nil if the module has no such package.
func (c *checker) load(path string) *Package {
	if c.loaded[path] != nil || c.filesOf(path) == nil {
		return c.loaded[path]
	}
	if c.base != nil && path != c.underTest && !c.base.load(path).dependencies[c.underTest] {
		return c.base.load(path)
	}

	c.loaded[path] = &Package{Path: path, UnderTest: c.underTest, Files: c.filesOf(path)}
	c.check(c.loaded[path])
	return c.loaded[path]
}

// An importer finds the imports of one package, and records them there.
type importer struct {
	from *Package
	find func(path string) (*Package, error)
}

func (i importer) Import(path string) (*types.Package, error) {
	pkg, err := i.find(path)
	if err != nil {
		return nil, err
	}

	i.from.Imports = append(i.from.Imports, pkg)
	if pkg.dependencies != nil {
		i.from.dependencies[path] = true
		maps.Copy(i.from.dependencies, pkg.dependencies)
	}
	return pkg.Types, nil
}

func (c *checker) find(path string) (*Package, error) {
	pkg := c.load(path)
	switch {
	case pkg == nil:
		return libraryFor(c.module.goroot, c.build.OS, c.build.Arch).find(path)
	case pkg.isChecking:
		return nil, errors.New("import cycle")
	case pkg.Error != nil:
		return nil, errors.New("it doesn't compile")
	}
	return pkg, nil
}

func (c *checker) check(pkg *Package) {
	key := c.fingerprint(pkg.Files)
	earlier := c.module.compiled[key]
	pkg.Error = c.typeCheck(pkg, earlier == nil)

	switch {
	case pkg.Error != nil:
		c.recordFailure(pkg)
		c.visit(pkg)
	case earlier == nil:
		pkg.findTypes(pkg.syntax())
		c.module.findFamilies(pkg)
		c.module.compiled[key] = &summary{pkg.assertsArguments}
		c.visit(pkg)
	default: // It's only needed for its importers.
		pkg.assertsArguments = earlier.assertsArguments
		pkg.findTypes(pkg.syntax())
	}
	pkg.Info = nil
}

// typeCheck fills in a package's Types, Info and Imports, and returns its first error.
func (c *checker) typeCheck(pkg *Package, withBodies bool) *Error {
	pkg.dependencies = map[string]bool{}
	for _, file := range pkg.Files {
		if file.broken != nil {
			return file.broken
		}
	}

	pkg.Info = &types.Info{
		Defs:       map[*ast.Ident]types.Object{},
		Uses:       map[*ast.Ident]types.Object{},
		Types:      map[ast.Expr]types.TypeAndValue{},
		Selections: map[*ast.SelectorExpr]*types.Selection{},
		Instances:  map[*ast.Ident]types.Instance{},
		Implicits:  map[ast.Node]types.Object{},
		Scopes:     map[ast.Node]*types.Scope{},
	}
	config := types.Config{
		IgnoreFuncBodies: !withBodies,
		Importer:         importer{pkg, c.find},
		FakeImportC:      true,
		Sizes:            types.SizesFor("gc", c.build.Arch),
	}
	if pkg.IsInModule() {
		config.GoVersion = c.module.goVersion
	}

	run := pkg.runChecker
	if c.module.importsReachC(pkg.Files) {
		run = pkg.runCheckerPastC
	}
	if err := run(config); err != nil {
		return firstError(err, pkg)
	}
	return nil
}

func (p *Package) runChecker(config types.Config) (err error) {
	p.isChecking = true
	p.Types, err = config.Check(p.Path, Files, p.syntax(), p.Info)
	p.isChecking = false
	return err
}

func (c *checker) recordFailure(pkg *Package) {
	for _, file := range pkg.Files {
		// An error in a package's tests says nothing about its other files.
		if file.IsTest() || pkg.UnderTest == "" {
			c.module.failed[fileInBuild{file, c.build}] = true
		}
	}
}

// Some errors have no position, so they're put at the top of the package's first file.
func firstError(err error, pkg *Package) *Error {
	result := &Error{pkg.Files[0].Tokens.Pos(0), err.Error()}
	if typeError, ok := err.(types.Error); ok {
		result.Message = typeError.Msg
		if typeError.Pos.IsValid() {
			result.Pos = typeError.Pos
		}
	}
	return result
}
