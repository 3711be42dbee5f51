package loader

import (
	"bytes"
	"go/build"
	"go/build/constraint"
	"io"
	"path"
	"runtime"
	"slices"
	"strings"
)

// A Build chooses which of a module's files are compiled.
type Build struct {
	OS, Arch string
	Flipped  []string // The tags that are the opposite of their defaults.
}

var Host = Build{OS: runtime.GOOS, Arch: runtime.GOARCH}

var platforms = strings.Fields(`
	linux/amd64 windows/amd64 darwin/arm64 linux/arm64 linux/386 linux/arm js/wasm wasip1/wasm
	freebsd/amd64 netbsd/amd64 openbsd/amd64 dragonfly/amd64 solaris/amd64 illumos/amd64
	plan9/amd64 aix/ppc64 android/arm64 ios/arm64 darwin/amd64 windows/arm64 windows/386
	freebsd/arm64 freebsd/386 freebsd/arm netbsd/arm64 netbsd/386 netbsd/arm openbsd/arm64
	openbsd/386 openbsd/arm linux/riscv64 linux/loong64 linux/s390x linux/ppc64 linux/ppc64le
	linux/mips linux/mipsle linux/mips64 linux/mips64le`)

// Builds returns the host's build, and then one more for each file that isn't in an earlier one.
func (m *Module) Builds() []Build {
	builds := []Build{Host}
	for _, file := range m.Files {
		includesFile := func(b Build) bool { return b.includes(file) }
		if file.Syntax != nil && !file.IsVendored() && !slices.ContainsFunc(builds, includesFile) {
			if b, ok := buildFor(file); ok {
				builds = append(builds, b)
			}
		}
	}
	return builds
}

// The search is exponential in a file's tags, so it only flips the first few. A file that it finds
// no build for is left unchecked.
const maxFlippedTags = 8

func buildFor(file *File) (Build, bool) {
	tags := slices.DeleteFunc(file.tags(), isPlatformTag)
	tags = tags[:min(len(tags), maxFlippedTags)]
	for subset := range 1 << len(tags) {
		var b Build
		for i, tag := range tags {
			if subset>>i&1 == 1 {
				b.Flipped = append(b.Flipped, tag)
			}
		}

		for _, platform := range slices.Concat([]string{Host.String()}, platforms) {
			if b.OS, b.Arch, _ = strings.Cut(platform, "/"); b.includes(file) {
				return b, true
			}
		}
	}
	return Build{}, false
}

func isPlatformTag(tag string) bool {
	return tag == "unix" || slices.ContainsFunc(platforms, func(platform string) bool {
		return slices.Contains(strings.Split(platform, "/"), tag)
	})
}

// The tags in a file's build constraints.
func (f *File) tags() (tags []string) {
	for _, group := range f.Syntax.Comments {
		for _, comment := range group.List {
			if expr, err := constraint.Parse(comment.Text); err == nil && comment.Pos() < f.Syntax.Package {
				expr.Eval(func(tag string) bool { tags = append(tags, tag); return false })
			}
		}
	}
	slices.Sort(tags)
	return slices.Compact(tags)
}

// By convention, a file with the tag `ignore` is a program by itself, as for `go run gen.go`.
func (f *File) standsAlone() bool { return slices.Contains(f.tags(), "ignore") && !Host.includes(f) }

func (b Build) String() string {
	return strings.Join(slices.Concat([]string{b.OS + "/" + b.Arch}, b.Flipped), ", ")
}

func (b Build) includes(file *File) bool {
	if file.Syntax == nil || (file.usesCgo() && slices.Contains(b.Flipped, "cgo")) {
		return false
	}

	context := build.Default
	context.GOOS, context.GOARCH, context.CgoEnabled = b.OS, b.Arch, true
	for _, tag := range b.Flipped {
		if tag == "cgo" {
			context.CgoEnabled = false
		} else if release := slices.Index(context.ReleaseTags, tag); release >= 0 {
			context.ReleaseTags = context.ReleaseTags[:release]
		} else {
			context.BuildTags = append(context.BuildTags, tag)
		}
	}
	context.OpenFile = func(string) (io.ReadCloser, error) {
		return io.NopCloser(bytes.NewReader(file.Bytes)), nil
	}

	// A file whose header can't be read is included, so that its error is reported.
	matches, err := context.MatchFile(".", path.Base(file.Path))
	return matches || err != nil
}
