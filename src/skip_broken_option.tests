// Runs the command with --skip-broken. The finer points are in left_out.tests.
import server/scenarios { run_command }
import ./main { demo, expect_patch, patch_of_sum, refusal, sum, with_files }

const user_of_sum = "-- b/b.go --\npackage b\n\nimport \"m\"\n\nvar Three = m.Sum(1, 2)"
const wip = "-- wip/w.go --\npackage wip\n\nvar Count int = \"many\""

const wip_error =
  `wip/w.go:3:17: cannot use "many" (untyped string constant) as int value in variable declaration`

const patch_of_user = `
  --- a/b/b.go
  +++ b/b/b.go
  @@ -2,4 +2,4 @@

   import "m"

  -var Three = m.Sum(1, 2)
  +var Three = m.Add(1, 2)

  `

test "--skip-broken renames the rest of a module that's refused without it" with scenarios {
  files = "{sum}\n{user_of_sum}\n{wip}"
  expect_patch(files, "--skip-broken m a.go:3:6 Add", patch_of_sum("Add") + patch_of_user, [
    "Check by hand: the package in folder wip is left out, because of {wip_error}.",
  ])
}

test "a broken package is refused without --skip-broken, and so is a position in it"
    with scenarios {
  with_files("{sum}\n{user_of_sum}\n{wip}", () => {
    expect run_command("m a.go:3:6 Add") == refusal("the module doesn't compile: {wip_error}")
    expect run_command("--skip-broken m wip/w.go:3:5 Total")
      == refusal("the package in folder wip is left out, because of {wip_error}")
  })
}

test "--skip-broken leaves out a package that doesn't parse, and its importer" with scenarios {
  files = `
    -- wip/w.go --
    package wip

    func Start( {
    -- cmd/tool/main.go --
    package main

    import "m/wip"

    func main() { wip.Start() }
    `

  expect_patch("{sum}\n{files}", "--skip-broken m a.go:3:6 Add", patch_of_sum("Add"), [
    "Check by hand: the package in folder cmd/tool is left out, because of cmd/tool/main.go:3:8: could not import m/wip (it doesn't compile).",
    "Check by hand: the package in folder wip is left out, because of wip/w.go:3:13: expected ')', found '\{'.",
  ])
}

test "--skip-broken gets past a missing import, and a private namesake there" with scenarios {
  files = `

    var most = 10

    func Fits(n int) bool { return n <= most }
    -- gen/gen.go --
    package gen

    import "missing/dep"

    var most = dep.Size
    `

  patch = `
    --- a/a.go
    +++ b/a.go
    @@ -1,5 +1,5 @@
     package m

    -var most = 10
    +var limit = 10

    -func Fits(n int) bool { return n <= most }
    +func Fits(n int) bool { return n <= limit }

    `

  expect_patch(files, "--skip-broken m a.go:3:5 limit", patch, [
    "Check by hand: the package in folder gen is left out, because of gen/gen.go:3:8: could not import missing/dep (it isn't in this module, its vendor folder or the standard library under GOROOT).",
  ])
}

test "--skip-broken leaves out just the tests of a package that compiles" with scenarios {
  tests =
    "-- a_test.go --\npackage m\n\nimport \"testing\"\n\nfunc TestGone(t *testing.T) \{ gone() }"
  files = "{sum}\n{tests}\n{user_of_sum}"
  expect_patch(files, "--skip-broken m b/b.go:5:15 Add", patch_of_sum("Add") + patch_of_user, [
    "Check by hand: the tests in folder . are left out, because of a_test.go:5:31: undefined: gone.",
  ])
}

test "--skip-broken keeps --docs out of a broken package" with scenarios {
  files = `

    // Sum adds.
    func Sum(a, b int) int { return a + b }
    -- b/b.go --
    package b

    import "m"

    // Three comes from [m.Sum].
    var Three = m.Sum(1, 2)
    -- wip/w.go --
    package wip

    // Count will come from [m.Sum].
    var Count int = "many"
    `

  patch = `
    --- a/a.go
    +++ b/a.go
    @@ -1,4 +1,4 @@
     package m

    -// Sum adds.
    -func Sum(a, b int) int { return a + b }
    +// Add adds.
    +func Add(a, b int) int { return a + b }
    --- a/b/b.go
    +++ b/b/b.go
    @@ -2,5 +2,5 @@

     import "m"

    -// Three comes from [m.Sum].
    -var Three = m.Sum(1, 2)
    +// Three comes from [m.Add].
    +var Three = m.Add(1, 2)

    `

  expect_patch(files, "--skip-broken --docs m a.go:4:6 Add", patch, [
    "Changes 2 words in comments.",
    "Check by hand: the package in folder wip is left out, because of {wip_error.replace(":3:", ":4:")}.",
  ])
}

test "an error of several lines gets one line in the summary" with scenarios {
  with_files("{sum}\n-- wip/w.go --\npackage wip\nfunc f() int \{ return 1, 2 }", () => {
    result = run_command("--skip-broken m a.go:3:6 Add")
    expect result.stderr.lines().size == 2 and result.stderr.contains("want (int)")
  })
}

test "--skip-broken doesn't get past a go.mod with no module" with scenarios {
  with_files("{sum}\n{wip}", () => {
    scenarios.write_file("m/go.mod", "go 1.25")
    expect run_command("--skip-broken m a.go:3:6 Add")
      == refusal("the module doesn't compile: go.mod:1:1: missing module declaration")
  })
}

test "--skip-broken changes nothing on a module that compiles" with scenarios {
  other = each(
    user_of_sum,
    "-- p/p_plan9.go --\npackage p\nvar _ = missing // [m.Sum]",
    "-- p/p_plan9.go --\npackage p\nvar Sum = missing",
    "-- vendor/lib/lib.go --\npackage lib\nvar _ = missing",
    "-- _demo/main.go --\n{demo}",
    "-- a_test.go --\npackage m\nfunc ExampleSum() \{}",
  )

  command = "{each("", "--docs ")}m {each("a.go:3:6 Add", "a.go:3:6 sum", "p/p_plan9.go:2:5 x")}"
  with_files("{sum}\n{other}", () => {
    expect run_command("--skip-broken {command}") == run_command(command)
  })
}
