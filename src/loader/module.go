// Package loader parses and type-checks a module that's held in memory. It does the job of the go
// command, which can't be run from the sandbox. It isn't safe for concurrent use.
package loader

import (
	"go/ast"
	"go/parser"
	"go/scanner"
	"go/token"
	"path"
	"regexp"
	"strings"
	"sync"
)

// Files has the positions of everything that was parsed, including the standard library.
var Files = token.NewFileSet()

type Module struct {
	Path        string
	Files       []*File
	goVersion   string
	goroot      string
	compiled    map[fingerprint]*summary
	failed      map[fileInBuild]bool
	byTokens    map[*token.File]*File // only the Go files that are compiled
	optional    map[*File]bool
	importGraph func() importGraph // It's made on the first call, so add all of the files before that.
	reachesC    map[string]bool    // "C", and the packages that import it, directly or not

	families    []*family // in the order that they were found
	familyByKey map[string]*family
}

type File struct {
	Path   string
	Bytes  []byte
	Syntax *ast.File // It's nil if this is skipped or isn't a Go file, and partial if it doesn't parse.
	Tokens *token.File
	broken *Error

	IsLeftOut bool
	isSkipped bool
	isInBuild map[Build]bool
	ownBuilds []Build
}

func (f *File) IsTest() bool { return strings.HasSuffix(f.Path, "_test.go") }

// A vendored file is a copy of another module's, so it's read but never renamed.
func (f *File) IsVendored() bool { return strings.HasPrefix(f.Path, "vendor/") }

type Error struct {
	Pos     token.Pos
	Message string
}

var (
	moduleLine  = regexp.MustCompile(`(?m)^\s*module\b(?:\s|\(|//.*)*"?([\w.~/+-]+)`)
	versionLine = regexp.MustCompile(`(?m)^\s*go\s+(\d[\w.]*)`)
)

// NewModule starts a module whose only file is go.mod.
func NewModule(goMod []byte, goroot string) (*Module, *Error) {
	// The go command assumes this version too, if go.mod gives none.
	m := &Module{goVersion: "go1.16", goroot: goroot}
	m.compiled, m.failed = map[fingerprint]*summary{}, map[fileInBuild]bool{}
	m.byTokens, m.optional, m.familyByKey = map[*token.File]*File{}, map[*File]bool{}, map[string]*family{}
	m.importGraph = sync.OnceValue(m.findImportGraph)
	file := m.Add("go.mod", goMod, false)
	if match := versionLine.FindSubmatch(goMod); match != nil {
		m.goVersion = "go" + string(match[1])
	}

	match := moduleLine.FindSubmatch(goMod)
	if match == nil {
		return m, &Error{file.Tokens.Pos(0), "missing module declaration"}
	}
	m.Path = string(match[1])
	return m, nil
}

func (m *Module) Add(name string, bytes []byte, isSkipped bool) *File {
	file := &File{Path: name, Bytes: bytes, isSkipped: isSkipped, isInBuild: map[Build]bool{}}
	m.Files = append(m.Files, file)
	if isSkipped || !strings.HasSuffix(name, ".go") {
		file.Tokens = Files.AddFile(name, -1, len(bytes))
		return file
	}

	base := token.Pos(Files.Base())
	syntax, err := parser.ParseFile(Files, name, bytes, parser.ParseComments|parser.SkipObjectResolution)
	file.Syntax, file.Tokens = syntax, Files.File(base)
	if errors, ok := err.(scanner.ErrorList); ok {
		file.broken = &Error{file.Tokens.Pos(errors[0].Pos.Offset), errors[0].Msg}
	}
	m.byTokens[file.Tokens] = file
	if file.isOptional() {
		m.optional[file] = true
	}
	return file
}

func (m *Module) ImportPath(file *File) string {
	if file.IsVendored() {
		return path.Dir(strings.TrimPrefix(file.Path, "vendor/"))
	}
	return path.Join(m.Path, path.Dir(file.Path))
}
