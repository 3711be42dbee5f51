package godoc

import (
	"fmt"
	"go/ast"
	"go/doc/comment"
	"go/types"
	"regexp"
	"slices"
	"strings"

	"saferename/src/loader"
)

// A Link is what's between the brackets of one such as [*pkg.Type.Member], without the star. Its
// offsets are in its file.
type Link struct {
	Start, End int
	Parts      []Reference
}

func (x *Index) links(file *loader.File, group *ast.CommentGroup) (links []Link) {
	for _, link := range writtenAsLinks(file, group) {
		readings := x.readings(file, link)
		if len(readings) > 0 {
			whole := slices.IndexFunc(readings, func(r reading) bool { return r.isWhole })
			link.Parts = readings[max(whole, 0)].parts
			links = append(links, link)
		} else if linkByPath.Match(file.Bytes[link.Start:link.End]) {
			links = append(links, link) // It leads to another module.
		}
	}
	return links
}

const identifier = `([\pL_][\pL\p{Nd}_]*)`

var (
	bracketed  = regexp.MustCompile(`\[\*?([\pL\p{Nd}_./~+-]+)\]`)
	linkByPath = regexp.MustCompile(`/.+\.` + identifier + `$`)

	// Their groups are the package, the name and the member.
	forms = []*regexp.Regexp{
		regexp.MustCompile(`^(?:(.+)\.)?` + identifier + `()$`),
		regexp.MustCompile(`^(?:(.+)\.)?` + identifier + `\.` + identifier + `$`),
	}
)

// go/doc/comment knows where a link can be, but gives no positions and only takes exported names.
// So it's shown a copy of the comment, with a name such as L7 in place of each candidate.
func writtenAsLinks(file *loader.File, group *ast.CommentGroup) (links []Link) {
	if !slices.ContainsFunc(group.List, func(line *ast.Comment) bool { return bracketed.MatchString(line.Text) }) {
		return nil
	}

	hasURL := map[string]bool{}
	for _, definition := range new(comment.Parser).Parse(group.Text()).Links {
		hasURL["["+definition.Text+"]"] = true
	}

	candidates, numbered := map[string]Link{}, &ast.CommentGroup{}
	for _, line := range group.List {
		source, offset := sourceOf(file, line), file.Tokens.Offset(line.Pos())
		var text strings.Builder
		done := 0
		for _, match := range bracketed.FindAllStringSubmatchIndex(source, -1) {
			if !hasURL[source[match[0]:match[1]]] {
				name := fmt.Sprint("L", len(candidates))
				candidates[name] = Link{Start: offset + match[2], End: offset + match[3]}
				fmt.Fprintf(&text, "%s[%s]", source[done:match[0]], name)
				done = match[1]
			}
		}
		numbered.List = append(numbered.List, &ast.Comment{Text: unhang(text.String() + source[done:])})
	}

	parser := comment.Parser{LookupSym: func(_, name string) bool {
		link, ok := candidates[name]
		if ok {
			links = append(links, link)
		}
		return ok
	}}
	parser.Parse(numbered.Text())
	return links
}

var (
	hangingStart = regexp.MustCompile(`^/\*[ \t]*\S`)
	indentation  = regexp.MustCompile(`(^/\*|\n)[ \t]+`)
)

// If text begins right after a /*, the next lines are indented to line up with it, and aren't code.
func unhang(source string) string {
	if hangingStart.MatchString(source) {
		return indentation.ReplaceAllString(source, "$1")
	}
	return source
}

// One way to take a link. There can be two, as [a.b] may begin with a package or a type.
type reading struct {
	parts   []Reference
	isWhole bool
}

func (x *Index) readings(file *loader.File, link Link) (readings []reading) {
	for _, form := range forms {
		match := form.FindStringSubmatch(string(file.Bytes[link.Start:link.End]))
		if match == nil {
			continue
		}

		qualifier, name, member := match[1], match[2], match[3]
		if qualifier == "" {
			if found := onlyOfTypes(x.lookUpUnqualified(file, name, member), member); found.names != nil {
				readings = append(readings, reading{found.references(link.Start), found.isWhole})
			}
		} else if path, imported := x.packageCalled(file, qualifier); path != "" {
			found := onlyOfTypes(x.lookUp(file, query{path, name, member}), member)
			parts := found.references(link.Start + len(qualifier) + 1)
			if imported != nil {
				parts = append(parts, Reference{link.Start, imported})
			}
			readings = append(readings, reading{parts, found.isWhole})
		}
	}
	return readings
}

// A link can't name a member of a variable.
func onlyOfTypes(found answer, member string) answer {
	isType := func(object types.Object) bool { _, ok := object.(*types.TypeName); return ok }
	if member != "" && !slices.ContainsFunc(found.names, isType) {
		return answer{}
	}
	return found
}

// A name with no package comes from a dot import, or else from the file's own package.
func (x *Index) lookUpUnqualified(file *loader.File, name, member string) (found answer) {
	for _, here := range x.settings[file] {
		if object := here.imports.Lookup(name); object != nil && object.Pkg() != here.pkg {
			found.add(object, member, here.pkg)
		}
	}
	if found.names != nil {
		return found
	}
	return x.lookUp(file, query{x.settings[file][0].path, name, member})
}

// The path is empty if no such package is known. The import is nil unless the qualifier is its name.
func (x *Index) packageCalled(file *loader.File, qualifier string) (path string, imported *types.PkgName) {
	here := x.settings[file][0]
	if name, ok := here.imports.Lookup(qualifier).(*types.PkgName); ok {
		return name.Imported().Path(), name
	}
	if qualifier == here.pkg.Name() {
		return here.path, nil
	}
	if x.packages[qualifier] != nil {
		return qualifier, nil
	}
	path, _ = comment.DefaultLookupPackage(qualifier)
	return path, nil
}
