package loader

import (
	"iter"
	"slices"
)

// This file chooses which builds to try.

// A file for "every other system" often doesn't compile on Windows, so it gets a second try.
const maxSystemsTried = 2

// Builds returns the host's build, and then more until each file has compiled, both by itself and
// with each other file that it may depend on, and also without any override that it can see, or that
// the new name could make. A build has to be checked before the next is chosen. Those that it adds
// have the tags of one file, since all pairs of tags could be too many.
func (m *Module) Builds(newName string) iter.Seq[Build] {
	return func(yield func(Build) bool) {
		if !yield(Host) {
			return
		}

		tried := []Build{Host}
		for group := range m.groups(newName) {
			for b, ok := m.nextBuild(group, tried); ok; b, ok = m.nextBuild(group, tried) {
				if tried = append(tried, b); !yield(b) {
					return
				}
			}
		}
	}
}

// A group's files have to compile together, in a build that makes its split, which may be empty.
type group struct {
	files []*File
	split
}

func (g group) isIn(b Build) bool {
	return b.includesAll(g.files) && b.includesAll(g.with) && !slices.ContainsFunc(g.without, b.includes)
}

// groups returns each file that has a constraint, and then each pair of them in which the first
// can see the second's declarations. A file that only needs cgo is in the host's build already.
// The groups for overrides come last, as they're found on the way.
func (m *Module) groups(newName string) iter.Seq[group] {
	files := slices.DeleteFunc(slices.Clone(m.Files), func(f *File) bool { return !f.hasConstraint() })
	return func(yield func(group) bool) {
		for _, file := range files {
			if !yield(group{files: []*File{file}}) {
				return
			}
		}

		graph := m.importGraph()
		for _, file := range files {
			canSee := m.viewFrom(file, graph)
			for _, other := range files {
				if canSee(other) && !yield(group{files: []*File{file, other}}) {
					return
				}
			}
		}

		m.overrideGroups(graph, newName)(yield)
	}
}

// viewFrom returns a test of whether the file may depend on another's declarations.
func (m *Module) viewFrom(file *File, graph importGraph) func(*File) bool {
	home, roots := m.ImportPath(file), file.imports()
	if !file.standsAlone() {
		roots = append(roots, home)
	}

	reached := graph.reach(roots...)
	return func(other *File) bool {
		path := m.ImportPath(other)
		return reached[path] && (other.isImportable() || other.IsTest() && path == home)
	}
}

// It returns false if the files have compiled together, or there's nothing more to try.
func (m *Module) nextBuild(g group, tried []Build) (Build, bool) {
	systems, tags := map[string]bool{}, map[string]bool{} // those that didn't work
	for _, b := range tried {
		if !g.isIn(b) {
			continue
		}
		if m.hasCompiled(b, g.files...) {
			return Build{}, false
		}

		// If a split's tags don't work on this machine, another system is unlikely to help.
		if g.builds != nil && b.isOnHost() && b != Host {
			tags[b.Flipped] = true
		} else {
			systems[b.OS] = true
		}
	}

	isUntried := func(b Build) bool {
		return len(systems) < maxSystemsTried && !systems[b.OS] && !tags[b.Flipped] && g.isIn(b)
	}
	if i := slices.IndexFunc(g.builds, isUntried); i >= 0 {
		return g.builds[i], true
	}

	for _, file := range g.files {
		for _, b := range file.builds() {
			if !isUntried(b) {
				continue
			}

			// Tags that didn't work for a file by itself aren't tried again for each of its partners.
			worked := func(other Build) bool { return other.Flipped == b.Flipped && m.hasCompiled(other, file) }
			isAlone := len(g.files) == 1 && g.builds == nil
			if isAlone || b.Flipped == "" || slices.ContainsFunc(tried, worked) {
				return b, true
			}
		}
	}
	return Build{}, false
}

func (m *Module) hasCompiled(checked Build, files ...*File) bool {
	hasFailed := func(file *File) bool { return m.failed[fileInBuild{file, checked}] }
	return checked.includesAll(files) && !slices.ContainsFunc(files, hasFailed)
}

type fileInBuild struct {
	file  *File
	build Build
}
