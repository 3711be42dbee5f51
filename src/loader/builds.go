package loader

import (
	"iter"
	"slices"
)

// This file chooses which builds to try.

// A file for "every other system" often doesn't compile on Windows, so it gets a second try.
const maxSystemsTried = 2

// Builds returns the host's build, and then more until each file has compiled, both by itself and
// with each other file that it may depend on, and also without any override that it can see, or that
// the new name could make. A build has to be checked before the next is chosen. Those that it adds
// have the tags of one file, since all pairs of tags could be too many.
func (m *Module) Builds(newName string) iter.Seq[Build] {
	return func(yield func(Build) bool) {
		if !yield(Host) {
			return
		}

		tried := []Build{Host}
		for group := range m.groups(newName) {
			for b, ok := m.nextBuild(group, tried); ok; b, ok = m.nextBuild(group, tried) {
				if tried = append(tried, b); !yield(b) {
					return
				}
			}
		}
	}
}

// A group's files have to compile together, in a build that makes its split.
type group struct {
	purpose purpose
	files   []*File
	split   // It's empty unless the group is for an override.
}

type purpose int

const (
	forFile     purpose = iota // a file that has a constraint
	forPair                    // two of those, of which the first can see the second
	forOverride                // a file that can see an override, with one split of its family
)

func (g group) isIn(b Build) bool {
	return b.includesAll(g.files) && b.includesAll(g.with) && !slices.ContainsFunc(g.without, b.includes)
}

// groups returns all that have to be tried. Those for overrides come last, as they're found on the
// way. A file that only needs cgo has no group of its own, since the host's build has it.
func (m *Module) groups(newName string) iter.Seq[group] {
	files := slices.DeleteFunc(slices.Clone(m.Files), func(f *File) bool { return !f.hasConstraint() })
	return func(yield func(group) bool) {
		for _, file := range files {
			if !yield(group{purpose: forFile, files: []*File{file}}) {
				return
			}
		}

		for _, file := range files {
			canSee := m.viewFrom(file)
			for _, other := range files {
				if canSee(other) && !yield(group{purpose: forPair, files: []*File{file, other}}) {
					return
				}
			}
		}

		m.overrideGroups(newName)(yield)
	}
}

// viewFrom returns a test of whether the file may depend on another's declarations.
func (m *Module) viewFrom(file *File) func(*File) bool {
	home, roots := m.ImportPath(file), file.imports()
	if !file.standsAlone() {
		roots = append(roots, home)
	}

	reached := m.importGraph().reach(roots...)
	return func(other *File) bool {
		path := m.ImportPath(other)
		return reached[path] && (other.isImportable() || other.IsTest() && path == home)
	}
}

// It returns false if the files have compiled together, or there's nothing more to try.
func (m *Module) nextBuild(g group, tried []Build) (Build, bool) {
	systems, tags := map[string]bool{}, map[string]bool{} // those that didn't work
	for _, b := range tried {
		if !g.isIn(b) {
			continue
		}
		if m.hasCompiled(b, g.files...) {
			return Build{}, false
		}

		// If a split's tags don't work on this machine, another system is unlikely to help.
		if g.purpose == forOverride && b.isOnHost() && b != Host {
			tags[b.Flipped] = true
		} else {
			systems[b.OS] = true
		}
	}

	isUntried := func(b Build) bool {
		return len(systems) < maxSystemsTried && !systems[b.OS] && !tags[b.Flipped] && g.isIn(b)
	}
	if i := slices.IndexFunc(g.builds, isUntried); i >= 0 {
		return g.builds[i], true
	}

	for _, file := range g.files {
		for _, b := range file.builds() {
			if !isUntried(b) {
				continue
			}

			// Tags that didn't work for a file by itself aren't tried again for each of its partners.
			worked := func(other Build) bool { return other.Flipped == b.Flipped && m.hasCompiled(other, file) }
			if g.purpose == forFile || b.Flipped == "" || slices.ContainsFunc(tried, worked) {
				return b, true
			}
		}
	}
	return Build{}, false
}

func (m *Module) hasCompiled(checked Build, files ...*File) bool {
	hasFailed := func(file *File) bool { return m.failed[fileInBuild{file, checked}] }
	return checked.includesAll(files) && !slices.ContainsFunc(files, hasFailed)
}

type fileInBuild struct {
	file  *File
	build Build
}
