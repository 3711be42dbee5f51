package loader

import (
	"bytes"
	"go/build"
	"io"
	"path"
	"runtime"
)

// A Build chooses which of a module's files are compiled.
type Build struct{ OS, Arch string }

var Host = Build{OS: runtime.GOOS, Arch: runtime.GOARCH}

func (b Build) Includes(file *File) bool {
	if file.Syntax == nil {
		return false
	}

	context := build.Default
	context.GOOS, context.GOARCH, context.CgoEnabled = b.OS, b.Arch, true
	context.OpenFile = func(string) (io.ReadCloser, error) {
		return io.NopCloser(bytes.NewReader(file.Bytes)), nil
	}

	// A file whose header can't be read is included, so that its error is reported.
	matches, err := context.MatchFile(".", path.Base(file.Path))
	return matches || err != nil
}
