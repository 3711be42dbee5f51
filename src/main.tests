// These tests run the real main on a simulated machine. So do skipped_files.tests,
// docs_option.tests and skip_broken_option.tests, with the helpers here.
import server/scenarios { CommandResult, run_command, start_command }
import ./helpers { module_of }
import ./survey { Go }

const source = `
  package m
  type Base struct{}
  type User struct{ Base }

  `

fn with_module(scene: fn()) {
  scenarios.run(
    main,
    autostart: false,
    settings: ["GOROOT=testdata/goroot"],
    files: [("m/go.mod", "module m"), ("m/a.go", source)],
    scene,
  )
}

// Puts a module in the folder m. `module_of` says how the text is split into files.
pub fn with_files(text: Str, scene: fn()) {
  with_module(() => {
    for file in module_of(text) { scenarios.write_file("m/{file.path}", file.bytes) }
    scene()
  })
}

pub fn refusal(reason: Str) -> CommandResult {
  CommandResult { exit_code: 1, stderr: "saferename: refused: {reason}\n" }
}

// The patch's blank lines are written without their space. `summary` leaves out the first line.
pub fn expect_patch(files: Str, command: Str, patch: Str, summary: [Str]) {
  with_files(files, () => {
    result = run_command(command)
    expect result.exit_code == 0 and result.stdout == patch.replace("\n\n", "\n \n")
    expect result.stderr.lines()[1..] == summary
  })
}

// An a.go that many of the other files' cases start from, and a program that uses it.
pub const sum = "\nfunc Sum(a, b int) int \{ return a + b }"
pub const demo = "package main\n\nimport \"m\"\n\nfunc main() \{ println(m.Sum(1, 2)) }"

pub fn patch_of_sum(name: Str) -> Text {
  header = "--- a/a.go\n+++ b/a.go\n@@ -1,3 +1,3 @@\n package m\n \n"
  rest = "(a, b int) int \{ return a + b }\n"
  "{header}-func Sum{rest}+func {name}{rest}"
}

test "the patch goes to standard output, and a summary to standard error" with scenarios {
  patch = `
    --- a/a.go
    +++ b/a.go
    @@ -1,3 +1,3 @@
     package m
    -type Base struct{}
    -type User struct{ Base }
    +type Core struct{}
    +type User struct{ Core }

    `

  summary = """
    Renames type Base (a.go:2:6) to Core: 2 identifiers in 1 file.
    Also renames field Base (a.go:3:19), because the name at a.go:3:19 stands for both.
    Check by hand: reflection, as in JSON and templates, may know it by its old name.

    """

  with_module(() => {
    expect run_command("m a.go:2:6 Core") == CommandResult { stdout: patch, stderr: summary }
    expect scenarios.read_file("m/a.go") == source
  })
}

test "a refusal prints no patch, and exits with 1" with scenarios {
  with_module(() => {
    stderr = "saferename: refused: nothing that can be renamed is at a.go:1:1\n"
    expect run_command("m a.go:1:1 x") == CommandResult { exit_code: 1, stderr }
    expect scenarios.read_file("m/a.go") == source
  })
}

test "a refusal names the use that would be captured, and both of its meanings" with scenarios {
  with_files("\nvar limit = 10\n\nfunc Fits(most int) bool \{ return most <= limit }", () => {
    expect run_command("m a.go:3:5 most") == refusal(
      "limit at a.go:5:43 would refer to variable most (a.go:5:11), and not to variable limit (a.go:3:5)"
    )
  })
}

test "a patch quotes a path that has a space, and keeps a missing last newline" with scenarios {
  code = `
    package m

    type Row struct{ id int }
    type Wire struct{ id int }
    type Other struct{ id int }

    var _ = Wire(Row{id: 1}).id
    `

  patch = `
    --- "a/a b.go"
    +++ "b/a b.go"
    @@ -1,7 +1,7 @@
     package m

    -type Row struct{ id int }
    -type Wire struct{ id int }
    +type Row struct{ key int }
    +type Wire struct{ key int }
     type Other struct{ id int }

    -var _ = Wire(Row{id: 1}).id
    \ No newline at end of file
    +var _ = Wire(Row{key: 1}).key
    \ No newline at end of file

    `

  with_module(() => {
    scenarios.write_file("m/a b.go", code)
    result = run_command("m 'a b.go:3:18' key")
    expect result.exit_code == 0 and result.stdout == patch.replace("\n\n", "\n \n")
    expect result.stderr.contains("because m.Row has to match m.Wire")
  })
}

test "a wrong command line or a missing module exits with 2" with scenarios {
  with_module(() => {
    result = run_command(each("m a.go:3 x", "m a.go:2:6", "elsewhere a.go:2:6 x"))
    expect result.exit_code == 2 and result.stdout.is_empty()
  })
}

test "a patch that can't be written exits with 3" with scenarios {
  with_module(() => {
    process = start_command("m a.go:2:6 Core")
    process.close_output()
    expect process.wait_for_exit(1m) == 3
  })
}

test "a type checker that doesn't answer exits with 3" with scenarios {
  with_module(() => {
    Go.survey.answer_next(:malformed)
    expect run_command("m a.go:2:6 Core")
      == CommandResult { exit_code: 3, stderr: "saferename: Go's type checker didn't answer\n" }
  })
}
