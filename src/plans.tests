import ./helpers { module_of, program_of, request_for }
import ./renames { Name }

// Renames the first declaration that has the name, with none of the planner's checks. If there are
// any `doc_places`, that's with --docs.
fn confirm(text: Str, from: Str, to: Str, doc_places: [Place] = []) -> Plan {
  goroot = grants.readable("testdata/goroot")
  with_docs = not doc_places.is_empty()
  program = program_of(module_of(text), with_docs)
  use = program.survey.uses.first_where(
    use => program.survey.declarations[use.declaration].name == from
  ) else panic("the test names a declaration")

  target = use.declaration
  rename = Rename { target, chosen: Set.of([target]), from: Name.of(from), to: Name.of(to) }
  request = Request { ..request_for(program, target, to), with_docs }
  Plan.confirm(request, program, rename, goroot, doc_places)
}

test "a capture that still compiles is refused" {
  expect confirm(`var x = 1; func f(y int) int { return x }`, "x", "y") fails Refusal {
    reason: "x at a.go:2:39 would refer to variable y (a.go:2:19)",
  }
}

test "a rename that breaks the build is refused" {
  expect confirm("var x, y int", "x", "y") fails Refusal {
    reason: "the module would no longer compile: a.go:2:8: y redeclared in this block",
  }
}

test "a broken test doesn't excuse a new error in its package" {
  example = `
    type S struct{ X int }
    -- p/p_plan9.go --
    package p
    import "m"
    var _ = m.S{1}
    -- p/p_plan9_test.go --
    package p
    var _ = missing
    `

  expect confirm(example, "X", "x") fails Refusal {
    reason: "the module would no longer compile: p/p_plan9.go:3:13: implicit assignment to unexported field x in struct literal of type m.S (in the build for plan9/amd64)",
  }
}

test "a name that another package uses isn't made private" {
  expect confirm(
    "var X int\n-- p/p.go --\npackage p\nimport \"m\"\nvar _ = m.X",
    "X",
    "x",
  ) fails Refusal {
    reason: "variable X (a.go:2:5) would become private, but package m/p uses it at p/p.go:3:11",
  }
}

test "code that would start to compile in another build is refused" {
  other = "-- a_plan9.go --\npackage m\nvar _ = y"
  expect confirm("var x int\n{other}", "x", "y") fails Refusal {
    reason: "the name at a.go:2:5 would gain or lose a meaning",
  }
}

test "the patch has only the files that change" {
  expect confirm("var x int\n-- b.go --\npackage m", "x", "y").patch().utf8()
    == "--- a/a.go\n+++ b/a.go\n@@ -1,2 +1,2 @@\n package m\n-var x int\n+var y int\n"
}

test "a change to a comment that does something, or would start to, is refused" {
  (code, place) = each(
    ("//go:generate row", "a_test.go:2:1"),
    ("//row a.go:1", "a_test.go:2:1"),
    ("// int row;\nimport \"C\"", "a_test.go:2:1"),
    ("func Example() \{\n// Output: row\n}", "a_test.go:3:1"),
  )

  file = "package m\n{code}"
  offset = file.find_bytes("row") else panic("each case has the name")
  expect confirm("var row int\n-- a_test.go --\n{file}", "row", "line", [
    Place { file: 2, offset },
  ]) fails Refusal { reason: "the comment at {place} would do something else" }
}
