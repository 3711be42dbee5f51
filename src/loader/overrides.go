package loader

import (
	"fmt"
	"go/token"
	"go/types"
	"iter"
	"slices"
)

// A family is the optional files that decide what the members of one struct are. Where a build lacks
// one of them, a name can fall through to an embedded type, so it matters which ones are missing.
// The files of a package that declare a built-in name, such as min, are a family too.
type family struct {
	homes       []*File // Those that declare the struct in any build, or else the package's.
	files       []*File
	hasOverride bool // Whether one of the files has a member that could hide another.
}

// Whether some builds lack it. cgo's files aren't conditional, as any platform may have them.
func (f *File) isOptional() bool { return f.isConditional() || !f.IsVendored() && f.UsesCgo() }

// findFamilies adds to them from a package that has just been checked.
func (m *Module) findFamilies(pkg *Package) {
	if len(m.optional) == 0 || !pkg.IsInModule() {
		return
	}

	for _, t := range pkg.Declared {
		if len(embeddedIn(t)) == 0 {
			continue
		}

		pos := t.Underlying().(*types.Struct).Field(0).Pos()
		key := fmt.Sprint(pos)
		if named, ok := t.(*types.Named); ok {
			pos, key = named.Obj().Pos(), pkg.Path+"."+named.Obj().Name()
		}

		found, home := m.familyOf(key), m.fileAt(pos)
		if found.homes = appendNew(found.homes, home); m.optional[home] {
			found.files = appendNew(found.files, home)
		}
		m.addMembers(found, t, false, map[types.Type]bool{})
	}

	for _, name := range types.Universe.Names() {
		if own := pkg.Types.Scope().Lookup(name); own != nil && m.optional[m.fileAt(own.Pos())] {
			found := m.familyOf(name + " in " + pkg.Path)
			found.files, found.hasOverride = appendNew(found.files, m.fileAt(own.Pos())), true
			found.homes = appendNew(found.homes, pkg.Files...)
		}
	}
}

func (m *Module) familyOf(key string) *family {
	if m.familyByKey[key] == nil {
		m.familyByKey[key] = &family{}
		m.families = append(m.families, m.familyByKey[key])
	}
	return m.familyByKey[key]
}

// A type's members can hide those of a type that it embeds, or of one that's embedded beside it.
func (m *Module) addMembers(to *family, t types.Type, hasNeighbors bool, seen map[types.Type]bool) {
	embedded := embeddedIn(t)
	add := func(declaration types.Object) {
		if file := m.fileAt(declaration.Pos()); m.optional[file] {
			to.files = appendNew(to.files, file)
			to.hasOverride = to.hasOverride || hasNeighbors || len(embedded) > 0
		}
	}

	if named, ok := t.(*types.Named); ok {
		add(named.Obj())
		for method := range named.Methods() {
			add(method)
		}
	}

	seen[t] = true
	for _, inner := range embedded {
		if !seen[inner] {
			m.addMembers(to, inner, hasNeighbors || len(embedded) > 1, seen)
		}
	}
}

// The types of a struct's embedded fields, without their pointers or type arguments.
func embeddedIn(t types.Type) (embedded []types.Type) {
	fields, ok := t.Underlying().(*types.Struct)
	if !ok {
		return nil
	}

	for field := range fields.Fields() {
		inner := types.Unalias(field.Type())
		if pointer, ok := inner.(*types.Pointer); ok {
			inner = types.Unalias(pointer.Elem())
		}
		if named, ok := inner.(*types.Named); ok {
			inner = named.Origin()
		}
		if field.Embedded() {
			embedded = append(embedded, inner)
		}
	}
	return embedded
}

func appendNew(files []*File, more ...*File) []*File {
	for _, file := range more {
		if !slices.Contains(files, file) {
			files = append(files, file)
		}
	}
	return files
}

// It's nil for a position in the standard library.
func (m *Module) fileAt(pos token.Pos) *File { return m.byTokens[Files.File(pos)] }

// A split is one choice of a family's files, and the builds that make it.
type split struct {
	with, without []*File
	builds        []Build
}

// splits returns each choice that a platform and the tags of one file can make.
func (f *family) splits() (splits []split) {
	positions, seen := map[string]int{}, map[Build]bool{}
	for _, file := range f.files {
		for b := range file.variants() {
			if seen[b] || !slices.ContainsFunc(f.homes, b.includes) {
				continue
			}
			seen[b] = true

			choice := make([]byte, len(f.files))
			for i, other := range f.files {
				if b.includes(other) {
					choice[i] = 1
				}
			}
			if _, ok := positions[string(choice)]; !ok {
				positions[string(choice)] = len(splits)
				splits = append(splits, b.split(f.files))
			}
			found := &splits[positions[string(choice)]]
			found.builds = append(found.builds, b)
		}
	}

	for _, choice := range splits {
		slices.SortStableFunc(choice.builds, func(a, b Build) int { return a.rank() - b.rank() })
	}
	return splits
}

// Only a few builds are tried, so those in which code is likeliest to compile come first.
func (b Build) rank() int {
	switch {
	case b.isOnHost():
		return 0
	case b.Arch == "wasm" || b.OS == "plan9":
		return 2
	}
	return 1
}

func (b Build) split(files []*File) (result split) {
	for _, file := range files {
		if b.includes(file) {
			result.with = append(result.with, file)
		} else {
			result.without = append(result.without, file)
		}
	}
	return result
}

// overrideGroups returns each file that can see an override, with each split of its family.
func (m *Module) overrideGroups(graph importGraph) iter.Seq[group] {
	return func(yield func(group) bool) {
		families := slices.DeleteFunc(slices.Clone(m.families), func(f *family) bool { return !f.hasOverride })
		splits := make([][]split, len(families))
		for i, found := range families {
			splits[i] = found.splits()
		}

		for _, user := range m.Files {
			if len(families) == 0 || user.Syntax == nil || user.IsVendored() {
				continue
			}

			canSee := m.viewFrom(user, graph)
			for i, found := range families {
				if !slices.Contains(found.homes, user) && !slices.ContainsFunc(found.homes, canSee) {
					continue
				}
				for _, choice := range splits[i] {
					if !yield(group{[]*File{user}, choice}) {
						return
					}
				}
			}
		}
	}
}
