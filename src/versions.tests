// Tests of declarations that have a version for each of several builds.
import ./examples { expect_renamed, refusal_of, summary_of }

fn tagged(path: Str, constraint: Str, code: Str) -> Text {
  "-- {path} --\n//go:build {constraint}\n\npackage m\n\n{code}\n"
}

fn fast_and_slow(fast: Str, slow: Str) -> Text {
  tagged("fast.go", "fast", fast) + tagged("slow.go", "!fast", slow)
}

test "both versions of a function are renamed, though only a file with another tag uses it" {
  example = fast_and_slow(`func ‹step›() int { return 1 }`, `func «step»() int { return 2 }`)
    + tagged("use.go", "integration", "var N = ‹step›()")

  expect_renamed(example, "next")
  expect summary_of(example, "next")[1..]
    == ["Also renames function step (fast.go:5:6), because it's another build's version of m.step."]
}

test "an obstacle to one version refuses the whole rename" {
  example = fast_and_slow(
    "type T struct\{ next int }\n\nfunc (T) step() \{}",
    "type T struct\{}\n\nfunc (T) «step»() \{}",
  )

  expect refusal_of(example, "next")
    == "method step (fast.go:7:10) would clash with field next (fast.go:5:16) in m.T"
}
