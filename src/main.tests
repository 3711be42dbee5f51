// These tests run the real main on a simulated machine.
import server/scenarios { CommandResult, run_command, start_command }
import ./helpers { module_of }
import ./survey { Go }

const source = `
  package m
  type Base struct{}
  type User struct{ Base }

  `

fn with_module(scene: fn()) {
  scenarios.run(
    main,
    autostart: false,
    settings: ["GOROOT=testdata/goroot"],
    files: [("m/go.mod", "module m"), ("m/a.go", source)],
    scene,
  )
}

// Puts a module in the folder m. `module_of` says how the text is split into files.
fn with_files(text: Str, scene: fn()) {
  with_module(() => {
    for file in module_of(text) { scenarios.write_file("m/{file.path}", file.bytes) }
    scene()
  })
}

fn refusal(reason: Str) -> CommandResult {
  CommandResult { exit_code: 1, stderr: "saferename: refused: {reason}\n" }
}

fn cautions_in(result: CommandResult) -> List<Text> {
  result.stderr.lines().filter_map(line => "{try line.strip_prefix("Check by hand: ")}")
}

test "the patch goes to standard output, and a summary to standard error" with scenarios {
  patch = `
    --- a/a.go
    +++ b/a.go
    @@ -1,3 +1,3 @@
     package m
    -type Base struct{}
    -type User struct{ Base }
    +type Core struct{}
    +type User struct{ Core }

    `

  summary = """
    Renames type Base (a.go:2:6) to Core: 2 identifiers in 1 file.
    Also renames field Base (a.go:3:19), because the name at a.go:3:19 stands for both.
    Check by hand: reflection, as in JSON and templates, may know it by its old name.

    """

  with_module(() => {
    expect run_command("m a.go:2:6 Core") == CommandResult { stdout: patch, stderr: summary }
    expect scenarios.read_file("m/a.go") == source
  })
}

test "a refusal prints no patch, and exits with 1" with scenarios {
  with_module(() => {
    stderr = "saferename: refused: nothing that can be renamed is at a.go:1:1\n"
    expect run_command("m a.go:1:1 x") == CommandResult { exit_code: 1, stderr }
    expect scenarios.read_file("m/a.go") == source
  })
}

test "a wrong command line or a missing module exits with 2" with scenarios {
  with_module(() => {
    result = run_command(each("m a.go:3 x", "m a.go:2:6", "elsewhere a.go:2:6 x"))
    expect result.exit_code == 2 and result.stdout.is_empty()
  })
}

test "a patch that can't be written exits with 3" with scenarios {
  with_module(() => {
    process = start_command("m a.go:2:6 Core")
    process.close_output()
    expect process.wait_for_exit(1m) == 3
  })
}

test "a name in a header that assembly includes keeps its spelling" with scenarios {
  with_module(() => {
    scenarios.write_file("m/a_amd64.s", "#include \"textflag.h\"\n#include \"load.h\"\nLOAD\n")
    scenarios.write_file("m/load.h", "#define LOAD MOVQ $User__size, AX\n")
    reason = "User__size at load.h:1:20 is in assembly or a directive, which can't be checked"
    expect run_command("m a.go:3:6 Account")
      == CommandResult { exit_code: 1, stderr: "saferename: refused: {reason}\n" }
  })
}

test "a type checker that doesn't answer exits with 3" with scenarios {
  with_module(() => {
    Go.survey.answer_next(:malformed)
    expect run_command("m a.go:2:6 Core")
      == CommandResult { exit_code: 3, stderr: "saferename: Go's type checker didn't answer\n" }
  })
}

const sum = "\nfunc Sum(a, b int) int \{ return a + b }"
const demo = "package main\n\nimport \"m\"\n\nfunc main() \{ println(m.Sum(1, 2)) }"

fn patch_of_sum(name: Str) -> Text {
  header = "--- a/a.go\n+++ b/a.go\n@@ -1,3 +1,3 @@\n package m\n \n"
  rest = "(a, b int) int \{ return a + b }\n"
  "{header}-func Sum{rest}+func {name}{rest}"
}

test "a name that a demo uses isn't made private" with scenarios {
  with_files("{sum}\n-- _examples/demo/main.go --\n{demo}", () => {
    expect run_command("m a.go:3:6 sum") == refusal(
      "function Sum (a.go:3:6) would become private, but a skipped file mentions it at _examples/demo/main.go:5:25"
    )
  })
}

test "any other rename leaves a demo as it is, with a warning" with scenarios {
  with_files("{sum}\n-- testdata/demo/main.go --\n{demo}", () => {
    result = run_command("m a.go:3:6 Add")
    expect result.exit_code == 0 and result.stdout == patch_of_sum("Add")
    expect cautions_in(result)
      == ["Sum at testdata/demo/main.go:5:25 is in a skipped file, which doesn't change."]
  })
}

test "a broken file, a comment and a string are no mention" with scenarios {
  skipped = `
    -- testdata/bad.go --
    package bad

    func Sum( {
    -- _examples/demo/main.go --
    package main

    import _ "m"

    // Sum is not called.
    func main() { println("Sum") }
    `

  with_files("{sum}\n{skipped}", () => {
    result = run_command("m a.go:3:6 sum")
    expect result.exit_code == 0 and result.stdout == patch_of_sum("sum")
    expect cautions_in(result).is_empty()
  })
}

// Renames what's at a position in a.go. With a mention, it can't become private, and any other name
// gets one warning more than it would without the other files. The patch is always the same.
fn expect_mention(code: Str, position: Str, others: Str, mention: Str?) {
  with_files(code, () => {
    (to_private, to_exported) = ("m {position} total", "m {position} Total")
    (private_alone, exported_alone) = (run_command(to_private), run_command(to_exported))
    expect private_alone.exit_code == 0
    for file in module_of(others)[2..] { scenarios.write_file("m/{file.path}", file.bytes) }
    (private, exported) = (run_command(to_private), run_command(to_exported))
    if mention is some(place) {
      expect private.exit_code == 1 and private.stderr.ends_with(" at {place}\n")
      expect exported.exit_code == 0 and exported.stdout == exported_alone.stdout
      expect cautions_in(exported)
        == cautions_in(exported_alone)
          + ["Sum at {place} is in a skipped file, which doesn't change."]
    } else {
      expect (private, exported) == (private_alone, exported_alone)
    }
  })
}

test "a skipped file counts unless it's in a nested module or has a dot name" with scenarios {
  folder = each("_x", "testdata", "p/testdata/q", "_x/_y/testdata", "p", ".x", "_x/.y", ".x/_y")
  name = each("_demo.go", "_z/demo_test.go", ".demo.go")
  is_nested = each(false, true)
  others =
    "-- {folder}/{if is_nested { "go.mod" } else { "go.sum" }} --\n-- {folder}/{name} --\n{demo}"
  is_read = not (is_nested or folder.contains(".") or name.starts_with("."))
  place = "{folder}/{name}:5:25"
  expect_mention(sum, "a.go:3:6", others, if is_read { place } else { none })
}

test "a mention needs an import of one of the module's packages, in any form" with scenarios {
  (start, is_importer) = each(
    (`package d; import . "m"`, true),
    (`package d; import other "m/p"`, true),
    ("package d; import `m/_x/util`", true),
    (`package d; import ("fmt"; /* ) */ _ "\x6d")`, true),
    (`import "m"`, true),
    (`package d; import (7; "m"`, true),
    (`package d; func ( {; import "m"`, true),
    (`package m`, false),
    (`package d // import "m"`, false),
    (`package d; import ("m2"; "m/missing"; "m/nested"; "lib")`, false),
    (`package d; import "fmt"; const _ = "m"`, false),
    (`package d; import ("fmt"); const (_ = "m")`, false),
  )

  others = """
    -- p/p_plan9.go --
    package p
    -- _x/util/util.go --
    package util
    -- nested/go.mod --
    -- nested/nested.go --
    package nested
    -- vendor/lib/lib.go --
    package lib
    -- _demo.go --
    {start}
    var _ = Sum
    """

  expect_mention(sum, "a.go:3:6", others, if is_importer { "_demo.go:2:9" } else { none })
}

test "a mention is a whole word in code, for a name that another package could use" with scenarios {
  (code, is_visible) = each(
    ("var (\nSum int)", true),
    ("type T struct\{\nSum int }", true),
    ("type I interface\{\nSum() }", true),
    ("func f(\nSum int) \{}", false),
  )

  (line, column) = each(
    ("var _, _ = x.Sum, Sum", some(14)),
    (`var _ = /* Sum */ '"' + T{Sum: 1}`, some(27)),
    ("/*line other.go:90:1*/ \u{0} } Sum", some(28)),
    ("var _ = Sums + _Sum + éSum + Sum2", none),
    ("var _ = \"\\\" Sum\" + `\nSum` /*\nSum */ // Sum", none),
  )

  place = if is_visible { column.map(at => "_demo.go:2:{at}") } else { none }
  expect_mention(code, "a.go:3:1", "-- _demo.go --\npackage d; import \"m\"\n{line}", place)
}

// The patch's blank lines are written without their space. `summary` leaves out the first line.
fn expect_patch(files: Str, command: Str, patch: Str, summary: [Str]) {
  with_files(files, () => {
    result = run_command(command)
    expect result.exit_code == 0 and result.stdout == patch.replace("\n\n", "\n \n")
    expect result.stderr.lines()[1..] == summary
  })
}

test "--docs counts the words that it changes in comments" with scenarios {
  patch = `
    --- a/a.go
    +++ b/a.go
    @@ -1,2 +1,2 @@
     package m
    -var size int // size is a size.
    +var length int // length is a size.

    `

  expect_patch("var size int // size is a size.", "--docs m a.go:2:5 length", patch, [
    "Changes 1 word in comments.",
    "Check by hand: size at a.go:2:27 stays as it is in a comment.",
  ])
}

test "--docs follows a type into its comment and the links to it" with scenarios {
  files = `

    // A Store keeps things. Get one from NewStore.
    // The zero Store is empty, as [Store.Len] shows.
    type Store struct{ n int }

    // NewStore returns a [*Store]. Store it, or keep a map[Store]int.
    func NewStore() *Store { return nil }

    // Len counts.
    func (s Store) Len() int { return s.n }
    -- b/b.go --
    package b

    import db "m"

    // Store wraps a [db.Store], also known as [m.Store]. See [Store].
    type Store struct{ inner db.Store }
    `

  patch = `
    --- a/a.go
    +++ b/a.go
    @@ -1,11 +1,11 @@
     package m

    -// A Store keeps things. Get one from NewStore.
    -// The zero Store is empty, as [Store.Len] shows.
    -type Store struct{ n int }
    +// A Vault keeps things. Get one from NewStore.
    +// The zero Vault is empty, as [Vault.Len] shows.
    +type Vault struct{ n int }

    -// NewStore returns a [*Store]. Store it, or keep a map[Store]int.
    -func NewStore() *Store { return nil }
    +// NewStore returns a [*Vault]. Store it, or keep a map[Store]int.
    +func NewStore() *Vault { return nil }

     // Len counts.
    -func (s Store) Len() int { return s.n }
    +func (s Vault) Len() int { return s.n }
    --- a/b/b.go
    +++ b/b/b.go
    @@ -2,5 +2,5 @@

     import db "m"

    -// Store wraps a [db.Store], also known as [m.Store]. See [Store].
    -type Store struct{ inner db.Store }
    +// Store wraps a [db.Vault], also known as [m.Vault]. See [Store].
    +type Store struct{ inner db.Vault }

    `

  expect_patch(files, "--docs m a.go:5:6 Vault", patch, ["Changes 6 words in comments."])
}

test "--docs leaves an English word, with a warning" with scenarios {
  files = `

    type node struct {
    	// list is the list that holds this node.
    	list *int
    }

    // first reads [node.list], the list of a node.
    func first(n node) *int { return n.list }
    `

  patch = `
    --- a/a.go
    +++ b/a.go
    @@ -1,9 +1,9 @@
     package m

     type node struct {
    -	// list is the list that holds this node.
    -	list *int
    +	// owner is the list that holds this node.
    +	owner *int
     }

    -// first reads [node.list], the list of a node.
    -func first(n node) *int { return n.list }
    +// first reads [node.owner], the list of a node.
    +func first(n node) *int { return n.owner }

    `

  expect_patch(files, "--docs m a.go:5:2 owner", patch, [
    "Changes 2 words in comments.",
    "Check by hand: list at a.go:4:17 stays as it is in a comment.",
  ])
}

test "--docs leaves a directive and a skipped file, but not another platform's" with scenarios {
  files = `

    // Color is a paint. The zero Color is black.
    //
    //go:generate stringer -type Color
    type Color int
    -- a_windows.go --
    package m

    // Accent is the desktop's [Color].
    var Accent Color
    -- testdata/old.go --
    package old

    // See [m.Color].
    `

  patch = `
    --- a/a.go
    +++ b/a.go
    @@ -1,6 +1,6 @@
     package m

    -// Color is a paint. The zero Color is black.
    +// Hue is a paint. The zero Hue is black.
     //
     //go:generate stringer -type Color
    -type Color int
    +type Hue int
    --- a/a_windows.go
    +++ b/a_windows.go
    @@ -1,4 +1,4 @@
     package m

    -// Accent is the desktop's [Color].
    -var Accent Color
    +// Accent is the desktop's [Hue].
    +var Accent Hue

    `

  expect_patch(files, "--docs m a.go:6:6 Hue", patch, [
    "Changes 3 words in comments.",
    "Check by hand: Color at a.go:5:30 stays as it is in a comment.",
  ])
}

test "--docs makes a name private despite a link from another package" with scenarios {
  files = `

    // Sum adds. See [Sum].
    func Sum(a, b int) int { return a + b }

    const Zero = 0
    -- b/b.go --
    package b

    import "m"

    // Start is a first value for [m.Sum].
    const Start = m.Zero
    `

  patch = `
    --- a/a.go
    +++ b/a.go
    @@ -1,6 +1,6 @@
     package m

    -// Sum adds. See [Sum].
    -func Sum(a, b int) int { return a + b }
    +// sum adds. See [sum].
    +func sum(a, b int) int { return a + b }

     const Zero = 0

    `

  expect_patch(files, "--docs m a.go:4:6 sum", patch, [
    "Changes 2 words in comments.",
    "Check by hand: Sum at b/b.go:5:34 stays as it is in a link from another package.",
  ])
}

test "--docs follows tied methods and their example, but not its output" with scenarios {
  files = `

    type Shape interface {
    	Area() int // Area is never negative.
    }

    type Square struct{}

    // Area implements [Shape.Area], unlike [Plot.Area].
    func (Square) Area() int { return 1 }

    type Plot struct{}

    // Area names a district.
    func (Plot) Area() string { return "" }
    -- a_test.go --
    package m

    import "fmt"

    // ExampleSquare_Area_unit prints one.
    func ExampleSquare_Area_unit() {
    	fmt.Println("[Square.Area] is", Square{}.Area())
    	// Output: [Square.Area] is 1
    }

    func ExamplePlot_Area() {}
    `

  patch = `
    --- a/a.go
    +++ b/a.go
    @@ -1,13 +1,13 @@
     package m

     type Shape interface {
    -	Area() int // Area is never negative.
    +	Size() int // Size is never negative.
     }

     type Square struct{}

    -// Area implements [Shape.Area], unlike [Plot.Area].
    -func (Square) Area() int { return 1 }
    +// Size implements [Shape.Size], unlike [Plot.Area].
    +func (Square) Size() int { return 1 }

     type Plot struct{}

    --- a/a_test.go
    +++ b/a_test.go
    @@ -2,9 +2,9 @@

     import "fmt"

    -// ExampleSquare_Area_unit prints one.
    -func ExampleSquare_Area_unit() {
    -	fmt.Println("[Square.Area] is", Square{}.Area())
    +// ExampleSquare_Size_unit prints one.
    +func ExampleSquare_Size_unit() {
    +	fmt.Println("[Square.Area] is", Square{}.Size())
     	// Output: [Square.Area] is 1
     }


    `

  expect_patch(files, "--docs m a.go:4:2 Size", patch, [
    "Also renames method Area (a.go:10:15), because m.Square implements m.Shape.",
    "Also renames function ExampleSquare_Area_unit (a_test.go:6:6) to ExampleSquare_Size_unit, because it's named after what's renamed.",
    "Changes 4 words in comments.",
    "Check by hand: reflection, as in JSON and templates, may know it by its old name.",
    "Check by hand: function ExamplePlot_Area (a_test.go:11:6) may be named after it.",
  ])
}

test "--docs follows a promoted method, and leaves the type of the same name" with scenarios {
  files = `

    type Kind int

    type Value struct{}

    // Kind returns v's Kind. See [Kind] and [Box.Kind].
    func (v Value) Kind() Kind { return 0 }

    type Box struct{ Value }
    -- a_test.go --
    package m_test

    import _ "m"

    func ExampleBox_Kind() {}

    func ExampleKind() {}
    `

  patch = `
    --- a/a.go
    +++ b/a.go
    @@ -4,7 +4,7 @@

     type Value struct{}

    -// Kind returns v's Kind. See [Kind] and [Box.Kind].
    -func (v Value) Kind() Kind { return 0 }
    +// Sort returns v's Kind. See [Kind] and [Box.Sort].
    +func (v Value) Sort() Kind { return 0 }

     type Box struct{ Value }
    --- a/a_test.go
    +++ b/a_test.go
    @@ -2,6 +2,6 @@

     import _ "m"

    -func ExampleBox_Kind() {}
    +func ExampleBox_Sort() {}

     func ExampleKind() {}

    `

  expect_patch(files, "--docs m a.go:8:16 Sort", patch, [
    "Also renames function ExampleBox_Kind (a_test.go:5:6) to ExampleBox_Sort, because it's named after what's renamed.",
    "Changes 2 words in comments.",
    "Check by hand: reflection, as in JSON and templates, may know it by its old name.",
    "Check by hand: function ExampleKind (a_test.go:7:6) may be named after it.",
    "Check by hand: Kind at a.go:7:21 stays as it is in a comment.",
  ])
}

test "--docs doesn't make an example's subject private" with scenarios {
  files = `

    // Sum adds.
    func Sum(a, b int) int { return a + b }
    -- a_test.go --
    package m

    import "fmt"

    func ExampleSum() {
    	fmt.Println(Sum(1, 2))
    	// Output: 3
    }
    `

  with_files(files, () => {
    expect run_command("--docs m a.go:4:6 sum") == refusal(
      "function ExampleSum (a_test.go:5:6) can't follow: no example can be named after a private name"
    )
  })
}

test "--docs refuses if an example's new name is taken" with scenarios {
  files = `

    // Sum adds.
    func Sum(a, b int) int { return a + b }

    var ExampleAdd = "1 + 2"
    -- a_test.go --
    package m

    func ExampleSum() { Sum(1, 2) }
    `

  with_files(files, () => {
    expect run_command("--docs m a.go:4:6 Add") == refusal(
      "function ExampleSum (a_test.go:3:6) can't follow: function ExampleSum (a_test.go:3:6) would clash with variable ExampleAdd (a.go:6:5)"
    )
  })
}

test "--docs follows an example in another folder, unless that has its subject" with scenarios {
  files = `

    func Sum(a, b int) int { return a + b }
    -- demo/demo_test.go --
    package demo

    import (
    	"fmt"
    	"m"
    )

    func ExampleSum() {
    	fmt.Println(m.Sum(1, 2))
    	// Output: 3
    }
    -- own/own.go --
    package own

    func Sum() {}
    -- own/own_test.go --
    package own

    import _ "m"

    func ExampleSum() { Sum() }
    `

  patch = `
    --- a/demo/demo_test.go
    +++ b/demo/demo_test.go
    @@ -5,7 +5,7 @@
     	"m"
     )

    -func ExampleSum() {
    -	fmt.Println(m.Sum(1, 2))
    +func ExampleAdd() {
    +	fmt.Println(m.Add(1, 2))
     	// Output: 3
     }

    `

  expect_patch(files, "--docs m a.go:3:6 Add", patch_of_sum("Add") + patch, [
    "Also renames function ExampleSum (demo/demo_test.go:8:6) to ExampleAdd, because it's named after what's renamed.",
    "Changes 0 words in comments.",
    "Check by hand: function ExampleSum (own/own_test.go:5:6) may be named after it.",
  ])
}

const user_of_sum = "-- b/b.go --\npackage b\n\nimport \"m\"\n\nvar Three = m.Sum(1, 2)"
const wip = "-- wip/w.go --\npackage wip\n\nvar Count int = \"many\""

const wip_error =
  `wip/w.go:3:17: cannot use "many" (untyped string constant) as int value in variable declaration`

const patch_of_user = `
  --- a/b/b.go
  +++ b/b/b.go
  @@ -2,4 +2,4 @@

   import "m"

  -var Three = m.Sum(1, 2)
  +var Three = m.Add(1, 2)

  `

test "--skip-broken renames the rest of a module that's refused without it" with scenarios {
  files = "{sum}\n{user_of_sum}\n{wip}"
  expect_patch(files, "--skip-broken m a.go:3:6 Add", patch_of_sum("Add") + patch_of_user, [
    "Check by hand: the package in folder wip is left out, because of {wip_error}.",
  ])
}

test "a broken package is refused without --skip-broken, and so is a position in it"
    with scenarios {
  with_files("{sum}\n{user_of_sum}\n{wip}", () => {
    expect run_command("m a.go:3:6 Add") == refusal("the module doesn't compile: {wip_error}")
    expect run_command("--skip-broken m wip/w.go:3:5 Total")
      == refusal("the package in folder wip is left out, because of {wip_error}")
  })
}

test "--skip-broken leaves out a package that doesn't parse, and its importer" with scenarios {
  files = `
    -- wip/w.go --
    package wip

    func Start( {
    -- cmd/tool/main.go --
    package main

    import "m/wip"

    func main() { wip.Start() }
    `

  expect_patch("{sum}\n{files}", "--skip-broken m a.go:3:6 Add", patch_of_sum("Add"), [
    "Check by hand: the package in folder cmd/tool is left out, because of cmd/tool/main.go:3:8: could not import m/wip (it doesn't compile).",
    "Check by hand: the package in folder wip is left out, because of wip/w.go:3:13: expected ')', found '\{'.",
  ])
}

test "--skip-broken gets past a missing import, and a private namesake there" with scenarios {
  files = `

    var most = 10

    func Fits(n int) bool { return n <= most }
    -- gen/gen.go --
    package gen

    import "missing/dep"

    var most = dep.Size
    `

  patch = `
    --- a/a.go
    +++ b/a.go
    @@ -1,5 +1,5 @@
     package m

    -var most = 10
    +var limit = 10

    -func Fits(n int) bool { return n <= most }
    +func Fits(n int) bool { return n <= limit }

    `

  expect_patch(files, "--skip-broken m a.go:3:5 limit", patch, [
    "Check by hand: the package in folder gen is left out, because of gen/gen.go:3:8: could not import missing/dep (it isn't in this module, its vendor folder or the standard library under GOROOT).",
  ])
}

test "--skip-broken leaves out just the tests of a package that compiles" with scenarios {
  tests =
    "-- a_test.go --\npackage m\n\nimport \"testing\"\n\nfunc TestGone(t *testing.T) \{ gone() }"
  files = "{sum}\n{tests}\n{user_of_sum}"
  expect_patch(files, "--skip-broken m b/b.go:5:15 Add", patch_of_sum("Add") + patch_of_user, [
    "Check by hand: the tests in folder . are left out, because of a_test.go:5:31: undefined: gone.",
  ])
}

test "--skip-broken keeps --docs out of a broken package" with scenarios {
  files = `

    // Sum adds.
    func Sum(a, b int) int { return a + b }
    -- b/b.go --
    package b

    import "m"

    // Three comes from [m.Sum].
    var Three = m.Sum(1, 2)
    -- wip/w.go --
    package wip

    // Count will come from [m.Sum].
    var Count int = "many"
    `

  patch = `
    --- a/a.go
    +++ b/a.go
    @@ -1,4 +1,4 @@
     package m

    -// Sum adds.
    -func Sum(a, b int) int { return a + b }
    +// Add adds.
    +func Add(a, b int) int { return a + b }
    --- a/b/b.go
    +++ b/b/b.go
    @@ -2,5 +2,5 @@

     import "m"

    -// Three comes from [m.Sum].
    -var Three = m.Sum(1, 2)
    +// Three comes from [m.Add].
    +var Three = m.Add(1, 2)

    `

  expect_patch(files, "--skip-broken --docs m a.go:4:6 Add", patch, [
    "Changes 2 words in comments.",
    "Check by hand: the package in folder wip is left out, because of {wip_error.replace(":3:", ":4:")}.",
  ])
}

test "an error of several lines gets one line in the summary" with scenarios {
  with_files("{sum}\n-- wip/w.go --\npackage wip\nfunc f() int \{ return 1, 2 }", () => {
    result = run_command("--skip-broken m a.go:3:6 Add")
    expect result.stderr.lines().size == 2 and result.stderr.contains("want (int)")
  })
}

test "--skip-broken doesn't get past a go.mod with no module" with scenarios {
  with_files("{sum}\n{wip}", () => {
    scenarios.write_file("m/go.mod", "go 1.25")
    expect run_command("--skip-broken m a.go:3:6 Add")
      == refusal("the module doesn't compile: go.mod:1:1: missing module declaration")
  })
}

test "--skip-broken changes nothing on a module that compiles" with scenarios {
  other = each(
    user_of_sum,
    "-- p/p_plan9.go --\npackage p\nvar _ = missing // [m.Sum]",
    "-- p/p_plan9.go --\npackage p\nvar Sum = missing",
    "-- vendor/lib/lib.go --\npackage lib\nvar _ = missing",
    "-- _demo/main.go --\n{demo}",
    "-- a_test.go --\npackage m\nfunc ExampleSum() \{}",
  )

  command = "{each("", "--docs ")}m {each("a.go:3:6 Add", "a.go:3:6 sum", "p/p_plan9.go:2:5 x")}"
  with_files("{sum}\n{other}", () => {
    expect run_command("--skip-broken {command}") == run_command(command)
  })
}
