import ./examples { expect_renamed, refusal_of }

test "an interface's method and its implementations change together" {
  example = `
    type Shape interface{ ‹Area›() float64 }
    type Square struct{}
    func (*Square) «Area»() float64 { return 1 }
    func total(s Shape) float64 { return s.‹Area›() + (*Square).‹Area›(nil) }

    type Room struct{}
    func (Room) Area() int { return 1 }
    -- p/p.go --
    package p
    type Number = float64
    type Circle struct{}
    func (Circle) ‹Area›() (area Number) { return 3 }
    `

  expect_renamed(example, "Size")
}

test "links are followed from one interface to the next, and through embedded fields" {
  example = `
    type A interface{ «Run»(); a() }
    type B interface{ ‹Run›(); b() }
    type Engine struct{}
    func (Engine) ‹Run›() {}
    type Both struct{ Engine }
    func (Both) a() {}
    func (Both) b() {}
    type OnlyB int
    func (OnlyB) ‹Run›() {}
    func (OnlyB) b() {}

    type Neither int
    func (Neither) Run() {}
    `

  expect_renamed(example, "Start")
}

test "interfaces with no name, constraints and generic types are linked too" {
  example = each(
    `type T int; func (T) «m»() {}; func f(x any) { x.(interface{ ‹m›() }).‹m›() }`,
    `type T int; func (T) «m»() {}; func f[P interface{ ‹m›() }](x P) { x.‹m›() }`,
    `type B[T any] []T; func (B[T]) «m»([]T) {}; type I interface{ ‹m›([]byte) }; type J interface{ m(int) }`,
    `type I[T any] interface{ «m»() T }; type T int; func (T) ‹m›() uint8 { return 0 }`,
    `type A interface{ «m»() }; type B interface{ ‹m›() }; type C interface{ A; B }`,
  )

  expect_renamed(example, "n")
}

test "methods that only look alike are left alone" {
  example = each(
    `type I interface{ «m»(...int) }; type T int; func (T) m([]int) {}`,
    `type I interface{ «m»(int) }; type T int; func (T) m() int { return 0 }`,
    `type I interface{ «m»() }; type T struct{ m func() }`,
    "type I interface\{ «m»() }\n-- p/p.go --\npackage p\ntype T int\nfunc (T) m() \{}",
  )

  expect_renamed(example, "n")
}

test "a clash in a linked type stops the whole rename" {
  example = `type I interface{ «m»() }; type T struct{ n int }; func (T) m() {}`
  expect refusal_of(example, "n")
    == "method m (a.go:2:59) would clash with field n (a.go:2:41) in m.T"
}

test "a method that an interface needs can't be hidden" {
  types = `type I interface{ n() }; type A int; func (A) n() {}`
  expect refusal_of("{types}\ntype B struct\{ A; «m» int }", "n")
    == "m.B would no longer implement m.I"

  expect refusal_of("{types}\ntype B struct\{ A }; func (B) «m»() \{}", "n")
    == "as m.I, m.B would use method m (a.go:3:30), and not method n (a.go:2:47)"
}

test "a method that another package asks for at run time keeps its name" {
  expect refusal_of(`import _ "fmt"; type T int; func (T) «String»() string { return "" }`, "Text")
    == "it would have to reach outside the module, to method String of package fmt, because m.T implements fmt.Stringer"

  expect refusal_of(
    `import _ "encoding"; type T int; func (T) «Marshal»() string { return "" }`,
    "M",
  )
    == "it would have to reach outside the module, to method Marshal of package encoding, because m.T implements encoding.marshaler"
}

test "a type can't start to implement an interface that's asked for at run time" {
  expect refusal_of(`import _ "fmt"; type T int; func (T) «Text»() string { return "" }`, "String")
    == "m.T would start to implement fmt.Stringer, which code asks for at run time"

  types = `type I interface{ n() }; type T int; func (T) «m»() {}`
  asker = each(
    `func f(x any) { _ = x.(I) }`,
    `func f(x any) { switch x.(type) { case nil, I: } }`,
    `func as(any) {}; func f(i I) { as(&i) }`,
    `var _ = g[I]; func g[P any]() { is[P](1) }; func is[P any](x any) { _ = x.(P) }`,
  )

  expect refusal_of("{types}\n{asker}", "n")
    == "m.T would start to implement m.I, which code asks for at run time"
}

test "a type may start to implement an interface that nothing asks for" {
  expect_renamed(
    `type I interface{ n() }; type T int; func (T) «m»() {}; type L[P any] []P; var _ L[I]`,
    "n",
  )
}

test "an outside type or interface that only happens to fit isn't in the way" {
  expect_renamed(`import _ "io"; type T int; func (T) «Write»([]byte) {}`, "Put")
  expect_renamed(`import _ "io"; type I interface{ «Name»() string }`, "Title")
}

test "an outside type or interface that's really used is in the way" {
  refusal = refusal_of(
    `import "io"; type T int; func (T) «Write»([]byte) {}; var _ io.Writer = T(0)`,
    "Put",
  )
  expect refusal?.contains("T does not implement io.Writer (missing method Write)") == true

  expect refusal_of(
    `import "io"; type I interface{ «Name»() string }; var _ = any(io.File{}).(I)`,
    "Title",
  )
    == "it would have to reach outside the module, to method Name of package io, because io.File implements m.I"
}

test "calls can't fall through to an embedded method" {
  example = `
    import "io"
    type Counter struct{ io.Writer }
    func (Counter) «Write»([]byte) {}
    func f() { io.Copy(Counter{}) }
    `

  expect refusal_of(example, "Count")
    == "as io.Writer, m.Counter would use method Write of package io, and not method Write (a.go:4:16)"
}
