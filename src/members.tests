import ./helpers { expect_renamed, refusal_of }

test "a type's fields and methods clash with each other" {
  expect refusal_of(`type S struct{ «x», y int }`, "y")
    == "field x (a.go:2:16) would clash with field y (a.go:2:19) in m.S"

  expect refusal_of(`type S struct{ y int }; func (*S) «x»() {}`, "y")
    == "method x (a.go:2:35) would clash with field y (a.go:2:16) in m.S"

  expect refusal_of(`type «x» int; var v struct{ x; y int }`, "y")
    == "field x (a.go:2:27) would clash with field y (a.go:2:30) in struct\{m.x; y int}"
}

test "two methods of an interface aren't merged, although Go would allow it" {
  expect refusal_of(`type A interface{ «x»() }; type B interface{ A; interface{ y() } }`, "y")
    == "method x (a.go:2:19) would clash with method y (a.go:2:58) in m.B"
}

test "an outer member can't hide an embedded one that's used" {
  expect refusal_of(`type A struct{ y int }; type B struct{ *A; «x» int }; var n = B{}.y`, "y")
    == "y at a.go:2:65 would refer to field x (a.go:2:44), and not to field y (a.go:2:16)"

  expect refusal_of(`type A struct{ «x» int }; type B struct{ *A; y int }; var n = B{}.x`, "y")
    == "x at a.go:2:65 would refer to field y (a.go:2:44), and not to field x (a.go:2:16)"
}

test "members at the same depth can't become ambiguous" {
  example = `
    type A struct{ «x» int }
    type B int
    func (B) y() {}
    type C struct{ A; B }
    var f = C.y
    `

  expect refusal_of(example, "y")
    == "y at a.go:6:11 would be ambiguous between field x (a.go:2:16) and method y (a.go:4:10)"
}

test "hiding that no selector notices is allowed" {
  example = each(
    `type A struct{ y int }; type B struct{ A; «x» int }; var n = B{}.‹x› + B{}.A.y`,
    `type A struct{ *A; «x» int }; type P *A; var n = P(nil).A.‹x›`,
  )

  expect_renamed(example, "y")
}

test "a private member of another package isn't in the way" {
  example = `
    import "m/p"
    type A struct{ «x» int }
    type B struct{ A; p.C }
    var n = B{}.‹x›
    -- p/p.go --
    package p
    type C struct{ y int }
    `

  expect_renamed(example, "y")
}
