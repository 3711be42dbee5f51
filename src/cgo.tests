// Tests of files that import "C", and of types that are declared as C's.
import ./examples { expect_renamed, refusal_of, skipping_broken, summary_of }

test "a parameter can't be called C where cgo would take its fields for C's" {
  example = `
    // int x = 7;
    import "C"
    type point struct{ x int }
    func show(«p» point) { println(p.x) }
    `

  expect refusal_of(example, "C")
    == "variable p (a.go:5:11) can't be called C, because cgo takes every C.x in its file for C's own"
}

test "C is refused for just what a function or a signature declares, in just cgo's files" {
  (code, is_refused) = each(
    (`func f() { «x» := 1; _ = ‹x› }`, true),
    (`func f() { const «x» = 1 }`, true),
    (`func f() { type ‹x› int; _ = struct{ «x» }{} }`, true),
    (`func f() { type T[«x» any] int }`, true),
    (`func f(y any) { switch «x» := y.(type) { default: _ = ‹x› } }`, true),
    (`func f() («x» int) { return }`, true),
    (`func f[«x» any]() {}`, true),
    (`type T int; func («x» T) f() {}`, true),
    (`type T[P any] int; func (T[«x»]) f() {}`, true),
    (`var f = func() { var «x» int; _ = ‹x› }`, true),
    (`type F func(«x» int)`, true),
    (`type I interface{ f(«x» int) }`, true),
    (`type T[«x» any] []‹x›`, false),
    (`type T int; func (T) «x»() {}`, false),
    (`func f(interface{ «x»() }) {}`, false),
    (`func f(s struct{ «x» int }) { _ = s.‹x› }`, false),
    (`func f() { «x»: for { break ‹x› } }`, false),
  )

  refusal = refusal_of("import \"C\"\n{code}", "C")
  expect (refusal is not none) == is_refused
  expect not is_refused or refusal?.contains("can't be called C") == true
  expect_renamed("{code}\n-- c.go --\npackage m\nimport \"C\"", "C")
}

test "no rename changes which selectors cgo takes for its own" {
  example = each(
    `type point struct{ x int }; func show(«C» point) { println(C.x) }`,
    `type point struct{ «x» int }; func show(C point) { println(C.x) }`,
  )

  expect refusal_of("import \"C\"\n{example}", "y") is not none
  expect_renamed("import \"C\"\nfunc show(«C» int) \{ println(‹C›) }", "y")
}

test "a module that uses a type declared as C's isn't called broken" {
  example = `
    -- a/a.go --
    package a
    func «Sum»() int { return 1 }
    -- c/c.go --
    package c
    // struct p { int x; };
    import "C"
    import "m/a"
    type Mode C.int
    type P C.struct_p
    var first Mode = 0
    func Number(m Mode) int { return int(m + 1) }
    func X(p *P) int { return int(p.x) }
    var One = a.‹Sum›()
    `

  expect_renamed(example, "Total")
  expect skipping_broken(example, "Total").is_empty()
  expect summary_of(example, "Total")
    == ["Renames function Sum (a/a.go:2:6) to Total: 2 identifiers in 2 files."]
}
