package godoc

import (
	"go/ast"
	"go/doc"
	"go/types"
	"regexp"

	"saferename/src/loader"
)

type Example struct {
	Name       *ast.Ident
	Output     *string     // It's nil if the example is only compiled, and not run.
	Subjects   []Reference // what it's named after in its own folder
	Imported   []Reference // the same, in the packages that its own imports
	IsAccepted bool        // Whether `go test` accepts its name.

	lastComment *ast.CommentGroup // Only this one can give its output.
}

// examplesOf returns the functions that `go test` takes for examples.
func examplesOf(file *loader.File) (examples []Example) {
	if !file.IsTest() {
		return nil
	}

	byName := map[string]*doc.Example{}
	for _, found := range doc.Examples(file.Syntax) {
		byName["Example"+found.Name] = found
	}

	for _, declaration := range file.Syntax.Decls {
		function, ok := declaration.(*ast.FuncDecl)
		if !ok || function.Recv != nil || byName[function.Name.Name] == nil {
			continue
		}

		found := byName[function.Name.Name]
		example := Example{Name: function.Name}
		if found.Output != "" || found.EmptyOutput {
			example.Output = &found.Output
		}
		if end := commentsBefore(file.Syntax, function.End()); end > commentsBefore(file.Syntax, function.Pos()) {
			example.lastComment = file.Syntax.Comments[end-1]
		}
		examples = append(examples, example)
	}
	return examples
}

var outputStart = regexp.MustCompile(`(?i)^/[/*][[:space:]]*(unordered )?output:`)

func startsOutput(comment string) bool { return outputStart.MatchString(comment) }

var exampleName = regexp.MustCompile(`^Example(\p{Lu}[^_]*)(?:_(\p{Lu}[^_]*))?(?:_\p{Ll}.*)?$`)

// subjects returns what an example is named after, if all of that exists. It looks in the package
// of the file's folder, which has this path, and then among the external tests' own names.
func (x *Index) subjects(file *loader.File, path string, example Example) []Reference {
	match := exampleName.FindStringSubmatch(example.Name.Name)
	if match == nil {
		return nil
	}

	for _, path := range []string{path, x.settings[file][0].path} {
		if found := x.lookUp(file, query{path, match[1], match[2]}); found.isWhole {
			return found.references(len("Example"))
		}
	}
	return nil
}

var packageExample = regexp.MustCompile(`^Example(_\p{Ll}.*)?$`)

// vet looks an example's name up as `go test` does, in each build that has its file. It returns what
// it finds in imported packages, and whether it accepts the name in all of those builds.
func (x *Index) vet(file *loader.File, example Example) (imported []Reference, isAccepted bool) {
	match := exampleName.FindStringSubmatch(example.Name.Name)
	if match == nil {
		return nil, packageExample.MatchString(example.Name.Name)
	}

	isAccepted = true
	for _, here := range x.settings[file] {
		var own answer
		own.add(here.pkg.Scope().Lookup(match[1]), match[2], here.pkg)
		if own.names != nil {
			isAccepted = isAccepted && own.isWhole
			continue
		}

		found := importedSubjects(here.pkg, match[1], match[2])
		imported, isAccepted = append(imported, found...), isAccepted && found != nil
	}
	return imported, isAccepted
}

func importedSubjects(home *types.Package, name, member string) (subjects []Reference) {
	for _, pkg := range home.Imports() {
		var found answer
		if found.add(pkg.Scope().Lookup(name), member, home); found.isWhole {
			subjects = append(subjects, found.references(len("Example"))...)
		}
	}
	return subjects
}
