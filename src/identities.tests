import ./helpers { expect_renamed, module_of, refusal_of, summary_of, survey_of }

test "a struct can't become identical to one that's asserted" {
  example = `

    var v any = struct{ «x» int }{1}

    func main() {
      _, ok := v.(struct{ y int })
      println(ok)
    }
    `

  expect refusal_of(example, "y")
    == "the struct with field x (a.go:3:21) would become identical to the one with field y (a.go:6:23), and code asks for one of them at run time"
}

test "two tables may become identical, with a warning" {
  example = `

    var first = []struct{ «x» int }{{1}}
    var second = []struct{ y int }{{2}}
    `

  expect_renamed(example, "y")
  expect summary_of(example, "y")[1..] == [
    "Check by hand: the struct with field x (a.go:3:23) will be identical to the one with field y (a.go:4:24).",
  ]
}

// Many of these are one struct in two spellings, or two that differ in one detail. # is the name.
const field_lists = `
  # int | # Alias | # Named | # other.Named | # byte | # uint8 | # int "a" | # int "b" | #, z int
  z, # int | #, Z int | #, _ int | # int; z Alias | # int; Named | # int; Named Named | # int; *Named
  # *int | # []int | # [2]int | # [1 + 1]Alias | # [3]int | # chan int | # <-chan int | # error
  # map[int]byte | # map[byte]int | # Box[int] | # Box[Alias] | # Box[byte] | # func(int)
  # func(n Alias) | # func() int | # func([]int) | # func(...int) | # any | # interface{}
  # struct{ z int } | # struct{ z int "a" } | # other.Private | # interface{ error }
  # interface{ Error() string } | # interface{ Error() int } | f struct{ # bool }
  f interface{ #(); xx() } | f interface{ xx(); #() } | f interface{ #(int); xx() }
  `

// Declares A on line 2 of a.go, and B0, B1 and so on from line 3.
fn with_structs(first: Str, others: [Text]) -> Text {
  var text = "import \"m/other\"; var A struct\{ {first} }\n"
  for i, fields in others { text.add("var B{i} struct\{ {fields} }\n") }
  text + `
    type ( Alias = int; Named other.Named; Box[T any] int )
    -- other/other.go --
    package other
    type ( Named int; Private = struct{ z int } )

    `
}

test "there's a warning for just the structs that Go finds identical after the rename" {
  set_time_limit(120s)
  spellings = field_lists.replace("\n", " | ").split_text(" | ").map(fields => "{fields}")
  (first, others) = (each(spellings), spellings.map(fields => fields.replace("#", "y")))

  // Two pointers can only be compared if they point to identical types.
  questions = List.filled_by(others.size, i => {
    "-- q{i}/q.go --\npackage q\nimport \"m\"\nvar _ = &m.A == &m.B{i}\n"
  })

  survey = survey_of(module_of(with_structs(first.replace("#", "y"), others) + questions.join("")))
  warnings = summary_of(with_structs(first.replace("#", "«x»"), others), "y")[1..]
  for i, fields in others {
    is_identical = not survey.problems.any(problem => problem.compilation.package == "m/q{i}")
    count = warnings.count(line => line.contains("(a.go:{i + 3}:"))
    expect (fields, count) == (fields, if is_identical { 1 } else { 0 })
  }
}

type Verdict = silent | warned | refused

fn verdict_on(example: Str, name: Str) -> Verdict {
  if refusal_of(example, name) is some(reason) {
    expect reason.contains("identical")
    return :refused
  }

  if summary_of(example, name).any(line => line.contains("identical")) { :warned } else { :silent }
}

test "structs meet across packages and builds, unless their fields are private to two packages" {
  (file, is_same_package) = each(
    ("-- b_test.go --\npackage m", true),
    ("-- b.go --\n//go:build integration\n\npackage m", true),
    ("-- b_test.go --\npackage m_test", false),
    ("-- p/p_windows.go --\npackage p", false),
  )

  name = each("y", "Y")
  example = """
    -- fast.go --
    //go:build fast

    package m
    import "m/q"
    var _ struct\{ «x» q.T }
    -- q/q.go --
    package q
    type T int
    {file}
    import "m/q"
    var _ = any(0).(struct\{ {name} q.T })
    """

  expect verdict_on(example, name)
    == if is_same_package or name == "Y" { :refused } else { :silent }
}

test "named types stay distinct" {
  example = each(
    `type A struct{ «x» int }; type B struct{ y int }; var _ = any(A{}).(B)`,
    `type A (struct{ «x» int }); type B (struct{ y int })`,
    `type A struct{ «x» int }; var _ = any(A{}).(struct{ y int })`,
    `func f() { type L int; var _ struct{ «x» L } }; func g() { type L int; var _ struct{ y L } }`,
  )

  expect verdict_on(example, "y") == :silent
}

test "structs that were identical already get no word" {
  example =
    `var _ = any(struct{ «x» int; f struct{ y bool } }{}).(struct{ x int; f struct{ y bool } })`
  expect verdict_on(example, "y") == :silent
}

test "an embedded field that follows its type can make two structs identical" {
  other = "-- p/p.go --\npackage p\ntype Y = int\nvar _ = any(0).(struct\{ Y })"
  expect verdict_on("type «X» = int; var _ struct\{ X }\n{other}", "Y") == :refused
  expect verdict_on("type «X» int; var _ struct\{ X }\n{other}", "Y") == :silent
}

test "a field may have a type from C, or an interface that leads back to itself" {
  (start, field_type) =
    each((`import "C"`, "C.int"), (`type I interface{ M() interface{ I } }`, `interface{ I }`))

  example = "{start}\nvar a struct\{ «x» {field_type} }\nvar _ = any(a).(struct\{ y {field_type} })"
  expect verdict_on(example, "y") == :refused
}
