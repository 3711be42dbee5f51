package loader

import (
	"fmt"
	"go/ast"
	"go/build"
	"go/parser"
	"go/types"
	"io/fs"
	"path/filepath"
)

// A library imports the standard library from its source, for one platform.
type library struct {
	context  build.Context
	packages map[string]*Package
}

// A rename surveys the module twice, and the second survey reuses these.
var libraries = map[[3]string]*library{}

func libraryFor(goroot, goos, goarch string) *library {
	key := [3]string{goroot, goos, goarch}
	if libraries[key] == nil {
		context := build.Default
		context.GOROOT, context.GOOS, context.GOARCH = goroot, goos, goarch
		context.CgoEnabled = false
		libraries[key] = &library{context, map[string]*Package{"unsafe": {Path: "unsafe", Types: types.Unsafe}}}
	}
	return libraries[key]
}

func (l *library) find(path string) (*Package, error) {
	if pkg := l.packages[path]; pkg != nil {
		return pkg, nil
	}

	files, err := l.parse(path)
	if err != nil {
		return nil, err
	}

	pkg := &Package{Path: path, Types: types.NewPackage(path, "")}
	l.packages[path] = pkg

	// A GOROOT that's newer than go/types may have errors. If one matters, it shows up in the module.
	pkg.checkLeniently(files, l.find, l.context.GOARCH)
	return pkg, nil
}

// checkLeniently finds the types of a package outside the module, and ignores its errors.
func (p *Package) checkLeniently(files []*ast.File, find func(string) (*Package, error), arch string) {
	p.Info = &types.Info{
		Types:     map[ast.Expr]types.TypeAndValue{},
		Defs:      map[*ast.Ident]types.Object{},
		Uses:      map[*ast.Ident]types.Object{},
		Instances: map[*ast.Ident]types.Instance{},
	}

	config := types.Config{
		Importer: importer{p, find},
		Sizes:    types.SizesFor("gc", arch),
		Error:    func(error) {},
	}
	_ = types.NewChecker(&config, Files, p.Types, p.Info).Files(files)
	p.findTypes(files)
	p.Info = nil
}

func (l *library) parse(path string) ([]*ast.File, error) {
	for _, root := range []string{"src", "src/vendor"} {
		dir := filepath.Join(l.context.GOROOT, root, path)
		listing, err := l.context.ImportDir(dir, 0)
		if err != nil || !fs.ValidPath(path) {
			continue
		}

		var files []*ast.File
		for _, name := range listing.GoFiles {
			file, err := parser.ParseFile(Files, filepath.Join(dir, name), nil, parser.SkipObjectResolution)
			if err != nil {
				return nil, err
			}
			files = append(files, file)
		}
		return files, nil
	}
	return nil, fmt.Errorf("it isn't in this module, its vendor folder or the standard library under GOROOT")
}
