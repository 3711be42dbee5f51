# Reviews

## 2027-01-07, at a92b35c, with Go 1.26.8

### What I tried
- About 90 small modules, compared with `go build`, `go run` or `go test` before and after: cgo, many ways to be broken, examples in other folders, symbolic links, a nested module, CRLF and a byte order mark.
- 3,810 random renames in the programs of Go's own test folder, some with `--docs`. None crashed. The 1,612 patches all applied, and left the program's build or exit code as it was, apart from one that reads a panic's message, which depends on a type's name.
- 2,500 of those programs, most of them cut short or damaged, beside a sound package with `--docs --skip-broken`. Every rename went through.
- Size. 60,000 uses in one file took 2 s, 6,000 tied methods 5 s, and a byte table of 29 MB 27 s. A package with 300 different tags took 40 s, or 64 s when broken.

### Bugs, worst first
Each module has a go.mod with `module m` and `go 1.25`. Bugs 2, 5 and 6 also have this a/a.go:

    package a

    func Sum() int { return 1 }

**1. In a cgo file, a local can be renamed to `C`, which silently changes the program.** main.go:

    package main

    // int x = 7;
    import "C"

    type point struct{ x int }

    func show(p point) { println(p.x) }

    func main() { show(point{1}) }

- Command: `saferename . main.go:8:11 C`
- Right: a refusal. cgo takes every `C.x` for C's own, so the use is captured (SPEC.md, and rule 1 of NOTES.md).
- Seen: exit 0 with no warning. The program printed 1 before the patch, and prints 7 after it. If C has no `x`, it no longer builds.

**2. A module that uses a type declared as a C type is called broken, although it builds.** c/c.go:

    package c

    import "C"

    type Mode C.int

    func Number(m Mode) int { return int(m) }

- Command: `saferename . a/a.go:3:6 Total`, with and without `--skip-broken`
- Right: the same patch and summary both times, since `go build ./...` passes (rule 12, and the ticket's second "must hold").
- Seen: exit 1, "the module doesn't compile: c/c.go:7:38: cannot convert m (variable of invalid type type Mode) to type int". So every rename in the module is refused. With the option it exits 0, and leaves out folder c and whatever imports it.
- The same happens for `m + 1`, `var m Mode = 0`, and `p.x` where p is a pointer to a `type P C.struct_p`. This is ordinary cgo, so users are likelier to meet this bug than the others.

**3. Such a type can lose a method that it needs, so the patch breaks the build.** main.go:

    package main

    import "C"
    import "net/http"

    type db C.int

    func (d db) ServeHTTP(http.ResponseWriter, *http.Request) {}

    func main() { var d db; http.Handle("/", d) }

- Command: `saferename . main.go:8:13 Serve`
- Right: a refusal, since the method is tied to http.Handler's (rules 3 and 7).
- Seen: exit 0, with only the usual line about reflection. Then `go build` says "db does not implement http.Handler (missing method ServeHTTP)".

**4. `--docs` can stop a package's tests from running, if an example is named after the standard library.** a/a.go is `package a`, a blank line and `type Buf struct{}`. a/a_test.go:

    package a

    import ("bytes"; "fmt")

    func ExampleBuffer_Len() {
    	fmt.Println(bytes.NewBufferString("x").Len())
    	// Output: 1
    }

- Command: `saferename --docs . a/a.go:3:6 Buffer`
- Right: a refusal, since every example that ran has to run still (rule 10).
- Seen: exit 0 with no warning. `go test` passed before, and now fails with "ExampleBuffer_Len refers to unknown field or method: Buffer.Len".

**5. Some packages that don't compile are neither refused nor left out.** w/w.go:

    package w

    import "m/a"

    func Todo() int

    var X = a.Sum()

- Command: `saferename . a/a.go:3:6 Total`, with and without `--skip-broken`
- Right: `go build` says "missing function body", so the module is refused without the option. With it, w is left out and never patched (the ticket), which here means a refusal too, since w uses Sum.
- Seen: exit 0 both times. The patch changes w/w.go, and no line mentions the error. The rename itself is correct.
- `--skip-broken` also gives no line for an import of golang.org/x/net/idna that the module doesn't have, an import of a main package or of another's internal one, a missing `//go:embed` file, a malformed `//go:build` line, a test with the wrong signature, or an external test with the wrong package name.

**6. The "first error" of a left-out folder isn't always its first.** w/w.go:

    package w

    func f() { one() }

    var x two

- Command: `saferename --skip-broken . a/a.go:3:6 Total`
- Right: w/w.go:3:12, which comes first in the file and in `go build`'s list (the ticket).
- Seen: "because of w/w.go:5:7: undefined: two".

### Gaps for the owner to decide
README.md or NOTES.md names each of these, at least in part. I tried them, and they could hurt a user.

- **`--skip-broken` loses the refusals that come from a left-out package's imports.** Say a.T has MarshalJSON, and only package main imports encoding/json. Renaming the method to Encode is refused. But if main also imports a broken package, it's accepted, with the usual lines about reflection and what's left out. Once that package is mended, the program builds, and writes `{}` where it wrote `1`. String and fmt go the same way. Limits only names a left-out file's own assertions.
- **A left-out file can be broken without spelling the name.** Renaming Len is accepted although it has `sort.Sort(a.T{})`, and so is making a field private although it has `a.T{1}`.
- **`--skip-broken` can break a module that builds,** if it imports a package from a folder that's a symbolic link, or whose name begins with `.` or `_`. The importer is left out as if it were broken, and that package's own `a.Sum()` is left behind. Only the `_` folder gets a warning about that use. A broken folder in go.mod's `ignore` lines also counts against a module that builds.
- **Clashes that need two tags are missed.** With `func a` under the tag x and `func b` under y, renaming a to b gives no warning, and `go build -tags x,y` fails.
- **An assertion can change its answer with no warning.** `any([]interface{ x() }{}).([]interface{ y() })` goes from false to true when x is renamed to y.
- **Renaming a fuzz test drops its saved inputs.** testdata/fuzz/FuzzA stays where it is, with no warning, so a failing `go test` passed after FuzzA became FuzzB. Neither file mentions this one.
- **`--docs` can make a comment wrong.** "Open files are kept" became "Load files are kept", and `[Box.Kind]` became a link to Box's other field, Sort.
- **Both open questions in NOTES.md are as it describes them.** One stale test that calls Sum still blocks renaming Sum, even with `--skip-broken`.

## 2027-01-07, a second look, at 9ededbe, with Go 1.26.8
The code hasn't changed since the review above, and I don't repeat its findings.

### What I tried
- 14,500 renames in 580 generated modules of three packages, with embedding, aliases, generics, assertions and a build tag. None crashed. I ran 2,892 of the patched programs, with and without the tag, and two changed their output. Both are bug 1.
- 409 random renames in real code, some with `--docs`: x/mod, pprof, x/sys/cpu on 11 platforms, and a dozen standard packages with their tests. None crashed. Of the 276 patches, the only ones that I saw do harm were four that renamed an example without `--docs`, as the gaps describe. My check passed over those that came with a warning about an example.
- About 80 small cases: builds, structs that match, assembly, interfaces of the standard library, forms of go.mod and GOROOT, names that aren't UTF-8, a named pipe, a file cut short and a full disk.
- Size. 10,000 files took 9 s, 2,000 matching structs 1 s, and 1,000 examples that follow under 1 s. The slowest were 150 packages whose tests all import the top one (63 s), a tiny module with net/http and files for 24 platforms (67 s), and an interface of 1,000 methods that 100 types embed (42 s).

### Bugs, worst first
Each module has a go.mod with `module m` and `go 1.25`.

**1. A method that overrides an embedded one in only some builds is renamed without it, so the other builds break or call something else.** main.go:

    package main

    type base struct{}
    type file struct{ base }

    func (base) sync() { println("sync") }
    func (base) wipe() { println("wipe") }
    func main()        { file{}.sync() }

fast.go:

    //go:build !purego

    package main

    func (file) sync() { println("fast") }

- Command: `saferename . fast.go:5:13 wipe`
- Right: a refusal. The two methods called sync share a use, so they change together (NOTES.md), and base has a wipe already. The program says just that if the module also has an empty file with the tag `purego`.
- Seen: exit 0 with no warning. `go run -tags purego .` printed "sync" before the patch, and prints "wipe" after it, against rule 1. Limits only excuses what takes the tags of two files.
- Users are likelier to meet it with a harmless name. Call the file fast_linux.go, drop its first two lines, and run `saferename . fast_linux.go:3:13 flush`. That's accepted, and the module no longer builds for Windows or macOS. Renaming base's sync does the same, and an override in a cgo file breaks `CGO_ENABLED=0`.

**2. If `$GOROOT/src` is a symbolic link to a folder outside GOROOT, a module that builds is called broken.** As far as I know, Debian's and Ubuntu's packages install Go that way. I made such a GOROOT by hand, and `go run` works with it. main.go:

    package main

    import ("fmt"; "m/a")

    func main() { fmt.Println(a.T{}) }

a/a.go:

    package a

    type T struct{}

    func (T) String() string { return "t" }

- Command: `saferename . a/a.go:3:6 U`
- Right: a patch, since the module compiles and the library is under `$GOROOT` (README.md).
- Seen: exit 1, "the module doesn't compile: main.go:3:9: could not import fmt". So every rename is refused in any module that uses the standard library.
- With `--skip-broken`, every package that imports the library is left out, against rule 12. `saferename --skip-broken . a/a.go:5:10 Text` then exits 0, and the program prints `{}` where it printed `t`.

**3. Renaming a field can rename a type throughout the module, for a struct that doesn't match.** main.go:

    package main

    type Config struct{}
    type Server struct{ Config Config }

    var test struct{ Config }

    func main() {}

- Command: `saferename . main.go:4:21 Settings`
- Right: a patch of that one identifier (rule 6). An embedded field isn't the same as a named one, and Go won't even convert between these two structs.
- Seen: exit 0, and the type Config becomes Settings too, "because struct{main.Config} has to match main.Server". The result builds. With `Time time.Time` and `struct{ time.Time }`, the safe rename is refused instead.

**4. A constant can be given a name that assembly tests for.** main.go:

    package main

    const size = 4

    func get() int

    func main() { println(get()) }

a_amd64.s:

    #include "go_asm.h"
    TEXT ·get(SB),$0-8
    #ifdef const_fast
    	MOVQ $1, ret+0(FP)
    #else
    	MOVQ $2, ret+0(FP)
    #endif
    	RET

- Command: `saferename . main.go:3:7 fast`
- Right: a refusal, since the new name of a package-level declaration is in assembly (NOTES.md), where a constant is spelled const_fast.
- Seen: exit 0 with no warning. The program printed 2, and now prints 1. Few users will meet this.

**5. A file with `package documentation` makes a module that builds count as broken.** doc.go has just that line. main.go is `package main`, a blank line, and `func f() {}` and `func main() { f() }` on a line each.

- Command: `saferename . main.go:3:6 g`
- Right: a patch. The go command ignores such a file, and `go vet ./...` passes.
- Seen: exit 1, "the module doesn't compile: main.go:1:1: package main; expected package documentation". This is rare too.

### Gaps for the owner to decide
I tried each of these, and they could hurt a user.

- **Renaming a type gets no warning about reflection.** After Person became User, encoding/xml wrote `<User>` where it wrote `<Person>`.
- **Nor does making a method exported.** After wipe became Wipe, net/rpc let a client call it. A field gets "will now see" for the same risk.
- **Structs that differ in their tags are tied.** Renaming the field in ``type Tag struct{ Name string `json:"name"` }`` is safe by itself. But it also renamed that of an unrelated `var r struct{ Name string }` in another package, which then read nothing from its JSON. The summary does list it, with the usual line about reflection.
- **Without `--docs`, an example can be renamed to a name that `go test` rejects,** as from ExampleSum to ExampleTotal. There's no warning, and none of that package's tests run. With `--docs` it's refused.
- **`--docs` leaves a link in doc.go behind, with no warning.** `go doc` takes `[s.Open]` for a link if any file of the package imports s. The rule only counts that file's own imports, and a doc.go seldom has any.
- **A vendored file for another build isn't read for its assertions.** One with the tag t asked for `interface{ Fd() int }`. Renaming the module's Fd was accepted, and under that tag the answer went from true to false.
- **A file tagged `ignore || debug` is taken for a program by itself.** A name that clashes with one of its own is accepted, and `-tags debug` no longer builds.
- **A test that imports a package under testdata refuses every rename,** although the go command accepts it.
- **A variable that `-ldflags -X` sets is renamed with no warning,** and then keeps its default. Neither README.md nor NOTES.md mentions that.
