package loader

import (
	"bytes"
	"go/build"
	"go/build/constraint"
	"io"
	"iter"
	"path"
	"runtime"
	"slices"
	"strings"
)

// A Build chooses which of a module's files are compiled.
type Build struct {
	OS, Arch string
	Flipped  string // The tags that are the opposite of their defaults, with tagSeparator between them.
}

const tagSeparator = ", "

var Host = Build{OS: runtime.GOOS, Arch: runtime.GOARCH}

var platforms = strings.Fields(`
	linux/amd64 windows/amd64 darwin/arm64 linux/arm64 linux/386 linux/arm freebsd/amd64 js/wasm
	wasip1/wasm netbsd/amd64 openbsd/amd64 dragonfly/amd64 solaris/amd64 illumos/amd64
	plan9/amd64 aix/ppc64 android/arm64 ios/arm64 darwin/amd64 windows/arm64 windows/386
	freebsd/arm64 freebsd/386 freebsd/arm netbsd/arm64 netbsd/386 netbsd/arm openbsd/arm64
	openbsd/386 openbsd/arm linux/riscv64 linux/loong64 linux/s390x linux/ppc64 linux/ppc64le
	linux/mips linux/mipsle linux/mips64 linux/mips64le`)

func (b Build) isOnHost() bool { return b.OS == Host.OS && b.Arch == Host.Arch }

func (b Build) String() string {
	return strings.Join(slices.Concat([]string{b.OS + "/" + b.Arch}, b.flippedTags()), tagSeparator)
}

func (b Build) flippedTags() []string {
	if b.Flipped == "" {
		return nil
	}
	return strings.Split(b.Flipped, tagSeparator)
}

func (b Build) includesAll(files []*File) bool {
	return !slices.ContainsFunc(files, func(file *File) bool { return !b.includes(file) })
}

// This is asked for each pair of files, so it remembers its answers.
func (b Build) includes(file *File) bool {
	answer, ok := file.isInBuild[b]
	if !ok {
		answer = b.matches(file)
		file.isInBuild[b] = answer
	}
	return answer
}

func (b Build) matches(file *File) bool {
	if file.Syntax == nil || (file.UsesCgo() && slices.Contains(b.flippedTags(), "cgo")) {
		return false
	}

	context := build.Default
	context.GOOS, context.GOARCH, context.CgoEnabled = b.OS, b.Arch, true
	for _, tag := range b.flippedTags() {
		if tag == "cgo" {
			context.CgoEnabled = false
		} else if release := slices.Index(context.ReleaseTags, tag); release >= 0 {
			context.ReleaseTags = context.ReleaseTags[:release]
		} else {
			context.BuildTags = append(context.BuildTags, tag)
		}
	}
	context.OpenFile = func(string) (io.ReadCloser, error) {
		return io.NopCloser(bytes.NewReader(file.Bytes)), nil
	}

	// A file whose header can't be read is included, so that its error is reported.
	matches, err := context.MatchFile(".", path.Base(file.Path))
	return matches || err != nil
}

// The search is exponential in a file's tags, so it only flips the first few. A file that it finds
// no build for is left unchecked.
const maxFlippedTags = 8

// The builds that include a file and flip no tags but its own.
func (f *File) builds() []Build {
	if f.ownBuilds != nil {
		return f.ownBuilds
	}

	f.ownBuilds = []Build{}
	for b := range f.variants() {
		if b.includes(f) {
			f.ownBuilds = append(f.ownBuilds, b)
		}
	}
	return f.ownBuilds
}

// The builds that flip no tags but a file's own, whether or not they include it.
func (f *File) variants() iter.Seq[Build] {
	tags := slices.DeleteFunc(f.tags(), isPlatformTag)
	if f.UsesCgo() && !slices.Contains(tags, "cgo") {
		tags = append(tags, "cgo")
	}
	tags = tags[:min(len(tags), maxFlippedTags)]

	return func(yield func(Build) bool) {
		for subset := range 1 << len(tags) {
			var flipped []string
			for i, tag := range tags {
				if subset>>i&1 == 1 {
					flipped = append(flipped, tag)
				}
			}

			b := Build{Flipped: strings.Join(flipped, tagSeparator)}
			for _, platform := range slices.Concat([]string{Host.String()}, platforms) {
				if b.OS, b.Arch, _ = strings.Cut(platform, "/"); !yield(b) {
					return
				}
			}
		}
	}
}

// Whether it's one of the module's own Go files, and has a build constraint in its header or its name.
func (f *File) hasConstraint() bool {
	nowhere := Build{OS: "none", Arch: "none"}
	return f.Syntax != nil && !f.IsVendored() && (len(f.tags()) > 0 || !nowhere.includes(f))
}

// Whether some builds lack one of the module's own files, for a constraint or because it needs cgo.
func (f *File) isOptional() bool { return f.hasConstraint() || !f.IsVendored() && f.UsesCgo() }

func isPlatformTag(tag string) bool {
	return tag == "unix" || slices.ContainsFunc(platforms, func(platform string) bool {
		return slices.Contains(strings.Split(platform, "/"), tag)
	})
}

// The tags in a file's build constraints.
func (f *File) tags() (tags []string) {
	for _, group := range f.Syntax.Comments {
		for _, comment := range group.List {
			if expr, err := constraint.Parse(comment.Text); err == nil && comment.Pos() < f.Syntax.Package {
				expr.Eval(func(tag string) bool { tags = append(tags, tag); return false })
			}
		}
	}
	slices.Sort(tags)
	return slices.Compact(tags)
}

// By convention, a file with the tag `ignore` is a program by itself, as for `go run gen.go`.
func (f *File) standsAlone() bool { return slices.Contains(f.tags(), "ignore") && !Host.includes(f) }
