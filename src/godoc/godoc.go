// Package godoc reads a file's comments and examples as Go's own tools do.
package godoc

import (
	"cmp"
	"go/ast"

	"saferename/src/loader"
)

// A Comment is some lines with no code or blank line between them.
type Comment struct {
	Lines       []Line
	Owners      []*ast.Ident
	Links       []Link
	EndsExample bool
}

type Line struct {
	Offset  int
	Text    string
	Purpose Purpose
}

// A Purpose is spelled as in survey.stet.
type Purpose string

const (
	forProse     Purpose = "prose"
	forDirective Purpose = "directive"
	forPreamble  Purpose = "preamble"
	forOutput    Purpose = "output"
)

// IsProse reports whether a comment's line would be neither a directive nor start an output.
func IsProse(line string, endsExample bool) bool {
	return !isDirective(line) && !(endsExample && startsOutput(line))
}

// Read returns all the documentation in a file of the index, whose folder has this import path.
func (x *Index) Read(file *loader.File, path string) (comments []Comment, examples []Example) {
	purposes, endsExample := map[*ast.CommentGroup]Purpose{}, map[*ast.CommentGroup]bool{}
	for group := range preamblesOf(file.Syntax) {
		purposes[group] = forPreamble
	}

	for _, example := range examplesOf(file) {
		endsExample[example.lastComment] = true
		if example.Output != nil {
			purposes[example.lastComment] = forOutput
		}
		example.Subjects = x.subjects(file, path, example)
		example.Imported, example.IsAccepted = x.vet(file, example)
		examples = append(examples, example)
	}

	owners := ownersOf(file)
	for _, group := range file.Syntax.Comments {
		lines := linesOf(file, group, cmp.Or(purposes[group], forProse))
		comments = append(comments, Comment{lines, owners[group], x.links(file, group), endsExample[group]})
	}
	return comments, examples
}

// A directive is one wherever it is, and the other lines have their group's purpose.
func linesOf(file *loader.File, group *ast.CommentGroup, purpose Purpose) (lines []Line) {
	for _, comment := range group.List {
		line := Line{file.Tokens.Offset(comment.Pos()), sourceOf(file, comment), purpose}
		if isDirective(comment.Text) {
			line.Purpose = forDirective
		}
		lines = append(lines, line)
	}
	return lines
}
