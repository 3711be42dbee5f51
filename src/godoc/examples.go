package godoc

import (
	"go/ast"
	"go/doc"
	"go/types"
	"regexp"
	"slices"

	"saferename/src/loader"
)

type Example struct {
	Name        *ast.Ident
	LastComment *ast.CommentGroup // Only this one can give its output.
	Output      *string           // It's nil if the example is only compiled, and not run.
}

// Examples returns the functions that `go test` takes for examples.
func Examples(file *loader.File) (examples []Example) {
	if !file.IsTest() {
		return nil
	}

	byName := map[string]*doc.Example{}
	for _, found := range doc.Examples(file.Syntax) {
		byName["Example"+found.Name] = found
	}

	for _, declaration := range file.Syntax.Decls {
		function, ok := declaration.(*ast.FuncDecl)
		if !ok || function.Recv != nil || byName[function.Name.Name] == nil {
			continue
		}

		found := byName[function.Name.Name]
		example := Example{Name: function.Name}
		if found.Output != "" || found.EmptyOutput {
			example.Output = &found.Output
		}
		if end := commentsBefore(file.Syntax, function.End()); end > commentsBefore(file.Syntax, function.Pos()) {
			example.LastComment = file.Syntax.Comments[end-1]
		}
		examples = append(examples, example)
	}
	return examples
}

var outputStart = regexp.MustCompile(`(?i)^/[/*][[:space:]]*(unordered )?output:`)

func StartsOutput(comment string) bool { return outputStart.MatchString(comment) }

var exampleName = regexp.MustCompile(`^Example(\p{Lu}[^_]*)(?:_(\p{Lu}[^_]*))?(?:_\p{Ll}.*)?$`)

// Subjects returns what an example is named after, if all of that exists. It looks in the package
// of the file's folder, which has this path, and then among the external tests' own names.
func (x *Index) Subjects(file *loader.File, path string, example Example) []Reference {
	match := exampleName.FindStringSubmatch(example.Name.Name)
	if match == nil {
		return nil
	}

	for _, path := range []string{path, x.settings[file][0].path} {
		if found := x.lookUp(file, query{path, match[1], match[2]}); found.isWhole {
			return found.references(len("Example"))
		}
	}
	return nil
}

var packageExample = regexp.MustCompile(`^Example(_\p{Ll}.*)?$`)

// NeedsNoSubject reports whether `go test` accepts an example's name with no subject in its folder.
// It does if that's a whole package's example, or is named after something in an imported package.
func (x *Index) NeedsNoSubject(file *loader.File, example Example) bool {
	match := exampleName.FindStringSubmatch(example.Name.Name)
	if match == nil {
		return packageExample.MatchString(example.Name.Name)
	}

	home := x.settings[file][0].pkg
	return home.Scope().Lookup(match[1]) == nil && slices.ContainsFunc(home.Imports(), func(pkg *types.Package) bool {
		return x.lookUp(file, query{pkg.Path(), match[1], match[2]}).isWhole
	})
}
