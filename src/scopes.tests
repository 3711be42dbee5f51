import ./helpers { expect_renamed, refusal_of }

test "two names in one scope clash" {
  expect refusal_of("var «x», y int", "y")
    == "variable x (a.go:2:5) would clash with variable y (a.go:2:8)"

  expect refusal_of(`func f(y int) { «x», z := 1, 2; _, _ = x, z }`, "y")
    == "variable x (a.go:2:17) would clash with variable y (a.go:2:8)"

  expect refusal_of(`func f() { «x»: goto y; y: goto x }`, "y")
    == "label x (a.go:2:12) would clash with label y (a.go:2:23)"

  expect refusal_of("var «x» int\n-- a_test.go --\npackage m\ntype y int", "y")
    == "variable x (a.go:2:5) would clash with type y (a_test.go:2:6)"
}

test "a package's name clashes with an import in any of its files" {
  other_file = "-- b.go --\npackage m\nimport \"fmt\"\nvar s = fmt.Sprint(1)"
  expect refusal_of("var «x» int\n{other_file}", "fmt")
    == "variable x (a.go:2:5) would clash with the import of fmt"

  dot_import = "-- p/p.go --\npackage p\nconst «X» = 1"
  expect refusal_of("import . \"m/p\"\nvar Y = X\n{dot_import}", "Y")
    == "constant X (p/p.go:2:7) would clash with variable Y (a.go:3:5)"
}

test "a renamed use can't be captured by an inner name" {
  expect refusal_of(`var «x» int; func f(y int) int { return x }`, "y")
    == "x at a.go:2:39 would refer to variable y (a.go:2:19), and not to variable x (a.go:2:5)"
}

test "a new name can't capture the uses of an outer one" {
  expect refusal_of(`var y int; func f(«x» int) int { return y }`, "y")
    == "y at a.go:2:39 would refer to variable x (a.go:2:19), and not to variable y (a.go:2:5)"

  expect refusal_of("const «x» = false\nvar ok = true", "true")
    == "true at a.go:3:10 would refer to constant x (a.go:2:7), and not to the built-in constant true"
}

test "shadowing that captures nothing is allowed" {
  example = each(
    `var y int; func f() { «x» := y; _ = ‹x› }`,
    `var «x» int; func f() { _ = ‹x›; y := 1; _ = y }`,
    `var y []int; func f() { for «x» := range y { _ = ‹x› } }`,
    `type y int; func f(«x» y) y { return ‹x› }`,
    `func f(«x» int) { y: for range ‹x› { break y } }`,
    `func f() { «x»: for { func() { y: goto y }(); break ‹x› } }`,
    `type S struct{ y int }; func f(«x» int) S { return S{y: ‹x›} }`,
  )

  expect_renamed(example, "y")
}

test "a repeated constant expression keeps each of its meanings" {
  expect_renamed(`const x = 1; func f() { const «x» = 2; { const (‹x› = ‹x› + 1; next) } }`, "y")
  expect_renamed(`const ‹x› = 1; func f() { const («x» = ‹x› + 1; next) }`, "y")
  expect refusal_of(`const x = 1; func f() { const (first = x; «second»; third) }`, "x")
    == "the name at a.go:2:40 would gain or lose a meaning"
}

test "a name that becomes private leaves the files that dot-import its package" {
  expect_renamed("import . \"m/p\"\nvar x = Y\n-- p/p.go --\npackage p\nconst «X», Y = 1, 2", "x")
}
