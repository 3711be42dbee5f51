package loader

import (
	"errors"
	"go/ast"
	"go/types"
	"strings"
)

// A Package is a set of files that are compiled together.
type Package struct {
	Files []*File
	Types *types.Package
	Info  *types.Info // It's only kept until the package has been visited.
	Error *Error      // The first error, or nil if it compiles.

	isChecking bool
}

// A checker imports the module's packages for one build.
type checker struct {
	module  *Module
	build   Build
	sources map[string][]*File // by import path
	loaded  map[string]*Package
	visit   func(*Package)
}

// Check type-checks the packages in a build, and visits each one after those that it imports.
func (m *Module) Check(build Build, visit func(*Package)) {
	c := &checker{m, build, map[string][]*File{}, map[string]*Package{}, visit}
	var paths []string
	for _, file := range m.Files {
		if build.Includes(file) && !strings.HasSuffix(file.Path, "_test.go") {
			path := m.importPath(file)
			c.sources[path] = append(c.sources[path], file)
			paths = append(paths, path)
		}
	}

	for _, path := range paths {
		c.load(path)
	}
}

func (c *checker) Import(path string) (*types.Package, error) {
	if c.sources[path] == nil {
		return libraryFor(c.module.goroot, c.build.OS, c.build.Arch).Import(path)
	}

	pkg := c.load(path)
	if pkg.isChecking {
		return nil, errors.New("import cycle")
	}
	if pkg.Error != nil {
		return nil, errors.New("it doesn't compile")
	}
	return pkg.Types, nil
}

func (c *checker) load(path string) *Package {
	if c.loaded[path] == nil {
		c.loaded[path] = &Package{Files: c.sources[path]}
		c.check(path, c.loaded[path])
	}
	return c.loaded[path]
}

func (c *checker) check(path string, pkg *Package) {
	var syntax []*ast.File
	for _, file := range pkg.Files {
		syntax = append(syntax, file.Syntax)
		if pkg.Error == nil {
			pkg.Error = file.broken
		}
	}

	pkg.Info = &types.Info{
		Defs:      map[*ast.Ident]types.Object{},
		Uses:      map[*ast.Ident]types.Object{},
		Implicits: map[ast.Node]types.Object{},
	}
	config := types.Config{
		Importer:  c,
		GoVersion: c.module.goVersion,
		Sizes:     types.SizesFor("gc", c.build.Arch),
	}

	if pkg.Error == nil {
		var err error
		pkg.isChecking = true
		pkg.Types, err = config.Check(path, Files, syntax, pkg.Info)
		pkg.isChecking = false
		if err != nil {
			pkg.Error = firstError(err, pkg)
		}
	}

	c.visit(pkg)
	pkg.Info = nil
}

// Some errors have no position, so they're put at the top of the package's first file.
func firstError(err error, pkg *Package) *Error {
	result := &Error{pkg.Files[0].Tokens.Pos(0), err.Error()}
	if typeError, ok := err.(types.Error); ok {
		result.Message = typeError.Msg
		if typeError.Pos.IsValid() {
			result.Pos = typeError.Pos
		}
	}
	return result
}
