package loader

import (
	"fmt"
	"go/token"
	"go/types"
	"iter"
	"slices"

	"saferename/src/typeparts"
)

// A family is the optional files that decide what the members of one struct are. Where a build lacks
// one of them, a name can fall through to an embedded type, so it matters which ones are missing.
// The files of a package that declare a built-in name, such as min, are a family too.
type family struct {
	homes         []*File // Those that declare the struct in any build, or else the package's.
	files         []*File
	owners        map[string][]string // For each name, the types or scopes that declare it.
	optionalNames map[string]bool     // The names that the optional files declare.
}

// findFamilies adds to them from a package that has just been checked.
func (m *Module) findFamilies(pkg *Package) {
	if len(m.optional) == 0 || !pkg.IsInModule() {
		return
	}

	for _, t := range pkg.Declared {
		if len(typeparts.Embedded(t)) == 0 {
			continue
		}

		pos := t.Underlying().(*types.Struct).Field(0).Pos()
		key := fmt.Sprint(pos)
		if named, ok := t.(*types.Named); ok {
			pos, key = named.Obj().Pos(), typeparts.NameOf(named.Obj())
		}

		found := m.familyOf(key)
		found.homes = appendNew(found.homes, m.byTokens[Files.File(pos)])
		found.addFile(m.optionalFileAt(pos))
		m.addMembers(found, t, map[types.Type]bool{})
	}

	for _, name := range types.Universe.Names() {
		if own := pkg.Types.Scope().Lookup(name); own != nil && m.optionalFileAt(own.Pos()) != nil {
			found := m.familyOf(name + " in " + pkg.Path)
			found.homes = appendNew(found.homes, pkg.Files...)
			found.addFile(m.optionalFileAt(own.Pos()))
			found.owners[name], found.optionalNames[name] = []string{pkg.Path, "universe"}, true
		}
	}
}

func (m *Module) familyOf(key string) *family {
	if m.familyByKey[key] == nil {
		m.familyByKey[key] = &family{owners: map[string][]string{}, optionalNames: map[string]bool{}}
		m.families = append(m.families, m.familyByKey[key])
	}
	return m.familyByKey[key]
}

// It adds those of a type and of all that it embeds.
func (m *Module) addMembers(to *family, t types.Type, seen map[types.Type]bool) {
	owner := ""
	if named, ok := t.(*types.Named); ok {
		owner = typeparts.NameOf(named.Obj())
		to.addFile(m.optionalFileAt(named.Obj().Pos()))
	}

	for _, member := range typeparts.Members(t) {
		name := member.Name()
		if file := m.optionalFileAt(member.Pos()); file != nil {
			to.addFile(file)
			to.optionalNames[name] = true
		}
		if !slices.Contains(to.owners[name], owner) {
			to.owners[name] = append(to.owners[name], owner)
		}
	}

	seen[t] = true
	for _, inner := range typeparts.Embedded(t) {
		if !seen[inner] {
			m.addMembers(to, inner, seen)
		}
	}
}

func (f *family) addFile(file *File) {
	if file != nil {
		f.files = appendNew(f.files, file)
	}
}

// Whether a member that some builds lack shares its name with another, or could after a rename.
func (f *family) hasOverride(newName string) bool {
	for name := range f.optionalNames {
		if len(f.owners[name]) > 1 || name == newName {
			return true
		}
	}
	return false
}

func appendNew(files []*File, more ...*File) []*File {
	for _, file := range more {
		if !slices.Contains(files, file) {
			files = append(files, file)
		}
	}
	return files
}

// It's nil if the file there isn't optional.
func (m *Module) optionalFileAt(pos token.Pos) *File {
	if file := m.byTokens[Files.File(pos)]; m.optional[file] {
		return file
	}
	return nil
}

// A split is one choice of a family's files, and the builds that make it.
type split struct {
	with, without []*File
	builds        []Build
}

// splits returns each choice that a platform and the tags of one file can make.
func (f *family) splits() (splits []split) {
	positions, seen := map[string]int{}, map[Build]bool{}
	for _, file := range f.files {
		for b := range file.variants() {
			if seen[b] || !slices.ContainsFunc(f.homes, b.includes) {
				continue
			}
			seen[b] = true

			choice := make([]byte, len(f.files))
			for i, other := range f.files {
				if b.includes(other) {
					choice[i] = 1
				}
			}
			if _, ok := positions[string(choice)]; !ok {
				positions[string(choice)] = len(splits)
				splits = append(splits, b.split(f.files))
			}
			found := &splits[positions[string(choice)]]
			found.builds = append(found.builds, b)
		}
	}

	for _, choice := range splits {
		slices.SortStableFunc(choice.builds, func(a, b Build) int { return a.rank() - b.rank() })
	}
	return splits
}

// Only a few builds are tried, so those in which code is likeliest to compile come first.
func (b Build) rank() int {
	switch {
	case b.isOnHost():
		return 0
	case b.Arch == "wasm" || b.OS == "plan9":
		return 2
	}
	return 1
}

func (b Build) split(files []*File) (result split) {
	for _, file := range files {
		if b.includes(file) {
			result.with = append(result.with, file)
		} else {
			result.without = append(result.without, file)
		}
	}
	return result
}

// overrideGroups returns each file that can see an override, with each split of its family.
func (m *Module) overrideGroups(newName string) iter.Seq[group] {
	return func(yield func(group) bool) {
		families := slices.DeleteFunc(slices.Clone(m.families), func(f *family) bool { return !f.hasOverride(newName) })
		splits := make([][]split, len(families))
		for i, found := range families {
			splits[i] = found.splits()
		}

		for _, user := range m.Files {
			if len(families) == 0 || user.Syntax == nil || user.IsVendored() {
				continue
			}

			canSee := m.viewFrom(user)
			for i, found := range families {
				if !slices.Contains(found.homes, user) && !slices.ContainsFunc(found.homes, canSee) {
					continue
				}
				for _, choice := range splits[i] {
					if !yield(group{forOverride, []*File{user}, choice}) {
						return
					}
				}
			}
		}
	}
}
