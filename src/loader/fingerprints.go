package loader

import (
	"crypto/sha256"
	"fmt"
	"go/ast"
	"slices"
)

// A fingerprint stands for the files of a package, and of the module's packages that it imports.
// Most packages have the same one in every build, so they only need to be checked once.
type fingerprint [sha256.Size]byte

// What has to be remembered about a package that has compiled, since later builds skip its bodies.
type summary struct{ assertsArguments bool }

func (c *checker) isNew(files []*File) bool { return c.module.compiled[c.fingerprint(files)] == nil }

func (c *checker) fingerprint(files []*File) fingerprint {
	hash := sha256.New()
	for _, file := range files {
		fmt.Fprintf(hash, "%q", file.Path)
		if file.takesNamesFromSyscall() {
			fmt.Fprintf(hash, "%s/%s", c.build.OS, c.build.Arch)
		}
		for _, path := range file.imports() {
			if _, ok := c.fingerprints[path]; !ok {
				c.fingerprints[path] = fingerprint{} // This ends an import cycle.
				c.fingerprints[path] = c.fingerprint(c.filesOf(path))
			}
			fmt.Fprintf(hash, "%x", c.fingerprints[path])
		}
	}
	return fingerprint(hash.Sum(nil))
}

// Unlike the rest of the standard library, syscall has different names on each platform. They can
// meet the module's own through a dot import, or a type that embeds one of its types or stands for one.
func (f *File) takesNamesFromSyscall() bool {
	for i, path := range f.imports() {
		if path != "syscall" {
			continue
		}

		name := "syscall"
		if given := f.Syntax.Imports[i].Name; given != nil {
			name = given.Name
		}
		if name == "." || slices.ContainsFunc(f.baseTypes(), func(t ast.Expr) bool { return isQualifiedBy(name, t) }) {
			return true
		}
	}
	return false
}

// The types that a file's structs embed, and those that its own are declared as.
func (f *File) baseTypes() (bases []ast.Expr) {
	for node := range ast.Preorder(f.Syntax) {
		switch node := node.(type) {
		case *ast.TypeSpec:
			bases = append(bases, node.Type)
		case *ast.StructType:
			for _, field := range node.Fields.List {
				if field.Names == nil {
					bases = append(bases, field.Type)
				}
			}
		}
	}
	return bases
}
