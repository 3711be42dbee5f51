package godoc

import (
	"go/types"

	"saferename/src/loader"
)

// An Index looks up the names that documentation uses. Unlike code, that can name a package which
// it doesn't import, or something that's only in another build.
type Index struct {
	packages map[string][]*types.Package // by path, once for each compilation
	settings map[*loader.File][]setting
}

// What a file can see in one compilation.
type setting struct {
	path    string
	pkg     *types.Package
	imports *types.Scope
}

// A Reference is a name in a link or in an example's name, and one thing that it stands for.
type Reference struct {
	Offset int
	Object types.Object
}

func NewIndex() *Index {
	return &Index{map[string][]*types.Package{}, map[*loader.File][]setting{}}
}

func (x *Index) Add(pkg *loader.Package) {
	path := pkg.Path
	if path == pkg.UnderTest+"_test" {
		path += " (external tests)" // A folder could have the same path.
	}

	x.packages[path] = append(x.packages[path], pkg.Types)
	for _, file := range pkg.Files {
		x.settings[file] = append(x.settings[file], setting{path, pkg.Types, pkg.Info.Scopes[file.Syntax]})
	}
}

// A query asks for a name in the package that has this path, and perhaps for a member of that.
type query struct{ path, name, member string }

// An answer has what they stand for in each build. It's whole if some build has them both.
type answer struct {
	names, members []types.Object
	isWhole        bool
}

// The builds that have the file come first, since another's type may get its member from elsewhere.
func (x *Index) lookUp(file *loader.File, q query) (found answer) {
	for _, here := range x.settings[file] {
		if here.path == q.path {
			found.add(here.pkg.Scope().Lookup(q.name), q.member, here.pkg)
		}
		for _, imported := range here.pkg.Imports() {
			if imported.Path() == q.path {
				found.add(imported.Scope().Lookup(q.name), q.member, here.pkg)
			}
		}
	}

	if !found.isWhole {
		for _, pkg := range x.packages[q.path] {
			found.add(pkg.Scope().Lookup(q.name), q.member, pkg)
		}
	}
	return found
}

// A private member may be from its type's package, or from the one that asks.
func (a *answer) add(object types.Object, member string, asker *types.Package) {
	if object == nil {
		return
	}

	a.names = append(a.names, object)
	if member == "" {
		a.isWhole = true
		return
	}
	for _, pkg := range []*types.Package{asker, object.Pkg()} {
		if found, _, _ := types.LookupFieldOrMethod(object.Type(), true, pkg, member); found != nil {
			a.members, a.isWhole = append(a.members, found), true
			return
		}
	}
}

// The name is written at this offset, and the member one byte after its end.
func (a answer) references(offset int) (references []Reference) {
	for _, object := range a.names {
		references = append(references, Reference{offset, object})
	}
	for _, object := range a.members {
		references = append(references, Reference{offset + len(a.names[0].Name()) + 1, object})
	}
	return references
}
