package loader

import "slices"

type graph[Node comparable] map[Node][]Node

// An importGraph has the paths that each package imports in any build, apart from its tests.
type importGraph = graph[string]

func (m *Module) importGraph() importGraph {
	graph := importGraph{}
	for _, file := range m.Files {
		if file.isImportable() {
			path := m.ImportPath(file)
			graph[path] = append(graph[path], file.imports()...)
		}
	}
	for path, imports := range graph {
		slices.Sort(imports)
		graph[path] = slices.Compact(imports)
	}
	return graph
}

func (f *File) isImportable() bool { return f.Syntax != nil && !f.IsTest() && !f.standsAlone() }

// BelongsToFolder reports whether it's part of its folder's package or tests.
func (f *File) BelongsToFolder() bool { return f.isImportable() || f.Syntax != nil && f.IsTest() }

// reach returns these nodes, and all that they lead to, directly or not.
func (g graph[Node]) reach(nodes ...Node) map[Node]bool {
	reached := map[Node]bool{}
	for waiting := slices.Clone(nodes); len(waiting) > 0; waiting = waiting[1:] {
		if node := waiting[0]; !reached[node] {
			reached[node] = true
			waiting = append(waiting, g[node]...)
		}
	}
	return reached
}

func (g graph[Node]) reversed() graph[Node] {
	result := graph[Node]{}
	for from, targets := range g {
		for _, to := range targets {
			result[to] = append(result[to], from)
		}
	}
	return result
}

// Dependents returns the vendored files that could name something in the module, because their
// packages import one of its own, directly or not.
func (m *Module) Dependents() map[*File]bool {
	var own []string
	for _, file := range m.Files {
		if file.isImportable() && !file.IsVendored() {
			own = append(own, m.ImportPath(file))
		}
	}

	reached, dependents := m.importGraph().reversed().reach(own...), map[*File]bool{}
	for _, file := range m.Files {
		dependents[file] = file.IsVendored() && reached[m.ImportPath(file)]
	}
	return dependents
}
