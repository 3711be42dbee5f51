package names

import (
	"go/types"
	"iter"
	"sort"

	"saferename/src/loader"
)

// A Level is spelled as in survey.stet.
type Level string

const (
	universeLevel Level = "universe"
	packageLevel  Level = "package"
	fileLevel     Level = "file"
	localLevel    Level = "local"
)

func LevelOf(scope *types.Scope) Level {
	switch parent := scope.Parent(); {
	case scope == types.Universe:
		return universeLevel
	case parent == types.Universe:
		return packageLevel
	case parent != nil && parent.Parent() == types.Universe:
		return fileLevel
	}
	return localLevel
}

// Entries returns what a scope declares. Each has the offset that it's visible from, which is 0
// unless the scope is local.
func Entries(scope *types.Scope) iter.Seq2[types.Object, int] {
	return func(yield func(types.Object, int) bool) {
		isLocal := LevelOf(scope) == localLevel
		for _, name := range scope.Names() {
			offset := 0
			if isLocal {
				offset = visibleFrom(scope, name)
			}
			if !yield(scope.Lookup(name), offset) {
				return
			}
		}
	}
}

// go/types doesn't say where a name becomes visible, but it answers for any one position.
func visibleFrom(scope *types.Scope, name string) int {
	file := loader.Files.File(scope.Lookup(name).Pos())
	return sort.Search(file.Size(), func(offset int) bool {
		found, _ := scope.LookupParent(name, file.Pos(offset))
		return found == scope
	})
}
