package loader

import (
	"crypto/sha256"
	"fmt"
)

// A fingerprint stands for the files of a package, and of the module's packages that it imports.
// Most packages have the same one in every build, so they only need to be checked once.
type fingerprint [sha256.Size]byte

// What has to be remembered about a package that has compiled, since later builds skip its bodies.
type summary struct{ assertsArguments bool }

func (c *checker) isNew(files []*File) bool { return c.module.compiled[c.fingerprint(files)] == nil }

func (c *checker) fingerprint(files []*File) fingerprint {
	hash := sha256.New()
	for _, file := range files {
		fmt.Fprintf(hash, "%q", file.Path)
		for _, path := range file.imports() {
			// The rest of the standard library has the same names wherever it compiles.
			if path == "syscall" {
				fmt.Fprintf(hash, "%s/%s", c.build.OS, c.build.Arch)
			}

			if _, ok := c.fingerprints[path]; !ok {
				c.fingerprints[path] = fingerprint{} // This ends an import cycle.
				c.fingerprints[path] = c.fingerprint(c.filesOf(path))
			}
			fmt.Fprintf(hash, "%x", c.fingerprints[path])
		}
	}
	return fingerprint(hash.Sum(nil))
}
