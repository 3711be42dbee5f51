import ./helpers { expect_renamed, refusal_of }

test "a name that another package uses stays exported" {
  user = each("-- p/p.go --\npackage p", "-- p/p.go --\npackage main")
  expect refusal_of("const «N» = 1\n{user}\nimport \"m\"\nconst _ = m.N", "n")
    == "constant N (a.go:2:7) would become private, but package m/p uses it at p/p.go:3:13"
}

test "an external test is another package" {
  expect refusal_of(
    "const «N» = 1\n-- a_test.go --\npackage m_test\nimport . \"m\"\nconst _ = N",
    "n",
  ) == "constant N (a.go:2:7) would become private, but package m_test uses it at a_test.go:3:11"
}

test "a type stays exported if another package uses a field that embeds it" {
  example = `
    type «T» int
    var S struct{ T }
    -- p/p.go --
    package p
    import "m"
    var _ = m.S.T
    `

  expect refusal_of(example, "t")
    == "field T (a.go:3:15) would become private, but package m/p uses it at p/p.go:3:13"
}

test "a method stays exported if another package implements it" {
  example = `
    type I interface{ «M»() }
    -- p/p.go --
    package p
    type T int
    func (T) M() {}
    `

  expect refusal_of(example, "m")
    == "method M (a.go:2:19) would become private, but it's tied to method M (p/p.go:3:10) in another package"
}

test "a field stays exported if another package sets it without naming it" {
  example = `
    type S struct{ «X» int }
    -- p/p.go --
    package p
    import "m"
    var _ = m.S{1}
    `

  expect refusal_of(example, "x")
    == "the module would no longer compile: p/p.go:3:13: implicit assignment to unexported field x in struct literal of type m.S"
}

test "a field with a tag stays exported" {
  example = `type S struct{ «X» int "json:\"x\"" }`
  expect refusal_of(example, "x")
    == "field X (a.go:2:16) would become private, but it has a tag for another package to read"

  expect_renamed(example, "Y")
}

test "a name that only its own package uses may become private" {
  expect_renamed("const «N» = 1\n-- a_test.go --\npackage m\nconst _ = ‹N›", each("n", "数"))
}

test "a name that a vendored package uses stays exported" {
  example = `
    type Base struct{ N int }
    var V struct{ Base; «N» int }
    -- p/p.go --
    package p
    import _ "example.com/lib"
    -- vendor/example.com/lib/lib.go --
    package lib
    import "m"
    var _ = m.V.N
    `

  expect refusal_of(example, "n")
    == "N at vendor/example.com/lib/lib.go:3:13 can't be checked, because it's in vendored code that depends on this module"
}
