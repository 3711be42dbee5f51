// Tests of declarations that have a version for each of several builds.
import ./constraints { tagged }
import ./helpers { expect_renamed, refusal_of, summary_of }

fn fast_and_slow(fast: Str, slow: Str) -> Text {
  tagged("fast.go", "fast", fast) + tagged("slow.go", "!fast", slow)
}

test "both versions of a function are renamed, though only a file with another tag uses it" {
  example = fast_and_slow(`func ‹step›() int { return 1 }`, `func «step»() int { return 2 }`)
    + tagged("use.go", "integration", "var N = ‹step›()")

  expect_renamed(example, "next")
  expect summary_of(example, "next")[1..]
    == ["Also renames function step (fast.go:5:6), because it's another build's version of m.step."]
}

test "an obstacle to one version refuses the whole rename" {
  example = fast_and_slow(
    "type T struct\{ next int }\n\nfunc (T) step() \{}",
    "type T struct\{}\n\nfunc (T) «step»() \{}",
  )

  expect refusal_of(example, "next")
    == "method step (fast.go:7:10) would clash with field next (fast.go:5:16) in m.T"
}

test "package-level declarations of one name are renamed together, whatever their kinds" {
  kinds = ["func # () \{}", "var # int", "const # = 1", "type # int"]
  (path, constraint) =
    each(("b.go", "fast"), ("b_windows.go", "go1.1"), ("b_test.go", "fast && darwin"))

  example = tagged("c.go", "linux && !fast", each(kinds).replace("#", "«x»"))
    + tagged(path, constraint, each(kinds).replace("#", "‹x›"))

  expect_renamed(example, "y")
}

test "members of one name are renamed together, however each version of their type declares them" {
  types = [
    `type T struct{ # int }`,
    `type T[P any] struct{ other, # P }`,
    `type T int; func (*T) #(int) {}`,
    `type T interface{ #() }`,
    `type T = struct{ # string }`,
    `type T = base; type base int; func (T) #() {}`,
    `type T base; type base struct{ # bool }`,
    `type T struct{ *# }; type # int`,
  ]

  expect_renamed(
    fast_and_slow(each(types).replace("#", "‹x›"), each(types).replace("#", "«x»")),
    "y",
  )
}

test "a namesake in another package, type or function is no version" {
  both = `var x bool; type T struct{ x bool }`
  other = each(
    tagged("p/b.go", "fast", both),
    tagged("gen.go", "ignore", both),
    "-- b_test.go --\n//go:build fast\n\npackage m_test\n{both}",
    tagged("b.go", "fast", "func f() \{ {both}; _ = x }"),
    tagged("b.go", "fast", `type U struct{ x bool }; type T struct{ U }`),
    tagged("b.go", "fast", `type U interface{ x() }; type T interface{ U }`),
    tagged("b.go", "fast", `type T struct{ inner struct{ x bool } }`),
    tagged("b.go", "fast", `var T struct{ x bool }`),
  )

  code = each(`var «x» int; type T struct{ x int }`, `var x int; type T struct{ «x» int }`)
  expect_renamed(tagged("slow.go", "!fast", code) + other, "y")
}

test "programs by themselves, and packages that only share a path, have no versions in common" {
  expect_renamed(
    tagged("b.go", "ignore", "var «x» int") + tagged("c.go", "ignore", "var x int"),
    "y",
  )
  expect_renamed(
    "-- p/p_test.go --\npackage p_test\nvar «x» int\n-- p_test/p.go --\npackage p_test\nvar x int",
    "y",
  )
}

test "an alias of another package's type declares none of its members" {
  example = fast_and_slow(`import "io"; type T = io.Info`, `type T struct{ «Size» int }`)
  expect_renamed(example, "Length")
}

test "a version brings along whatever is linked to it" {
  example = fast_and_slow(
    `type T int; func (T) ‹step›(int) {}; type Stepper interface{ ‹step›(int) }`,
    `type T int; func (T) «step»() {}`,
  )

  expect_renamed(example, "next")
}

test "a version that compiles in no build refuses the rename" {
  expect refusal_of(fast_and_slow("var step = missing", "var «step» int"), "next")
    == "step at fast.go:5:5 can't be checked, because no build was found in which its file compiles"
}
