package loader

import (
	"go/ast"
	"go/types"
)

// LeftOutImports returns the outside packages that this build's left-out files import. Call it after
// Check, since it visits nothing: what only they import isn't part of the build, and may be broken.
func (set PackageSet) LeftOutImports() (imports []*Package) {
	silent := &checker{PackageSet: set, visit: func(*Package) {}}
	outside := outsideFinder{silent, map[string]*Package{}}
	for _, file := range set.module.Files {
		if !file.IsLeftOut || !set.build.includes(file) {
			continue
		}
		for path := range file.scanImports() {
			if sources := set.sources[path]; sources != nil && !sources[0].IsVendored() {
				continue
			}
			if pkg, err := outside.find(path); err == nil {
				imports = append(imports, pkg)
			}
		}
	}
	return imports
}

// An outsideFinder also finds a vendored package that doesn't compile, with the types that it can.
type outsideFinder struct {
	*checker
	broken map[string]*Package
}

func (o outsideFinder) find(path string) (*Package, error) {
	pkg, err := o.checker.find(path)
	if sources := o.sources[path]; err == nil || sources == nil || !sources[0].IsVendored() {
		return pkg, err
	}

	if o.broken[path] == nil {
		var syntax []*ast.File
		for _, file := range o.sources[path] {
			if file.broken == nil {
				syntax = append(syntax, file.Syntax)
			}
		}
		o.broken[path] = &Package{Path: path, Types: types.NewPackage(path, ""), dependencies: map[string]bool{}}
		o.broken[path].checkLeniently(syntax, o.find, o.build.Arch)
	}
	return o.broken[path], nil
}

// Interfaces returns those that a package declares, or has an alias for.
func (p *Package) Interfaces() (interfaces []types.Type) {
	for _, t := range p.Declared {
		if types.IsInterface(t) {
			interfaces = append(interfaces, t)
		}
	}
	for _, name := range p.Types.Scope().Names() {
		if alias, ok := p.Types.Scope().Lookup(name).(*types.TypeName); ok && alias.IsAlias() && types.IsInterface(alias.Type()) {
			interfaces = append(interfaces, alias.Type())
		}
	}
	return interfaces
}
