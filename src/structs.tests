import ./helpers { expect_renamed, refusal_of }

test "a struct with no name keeps the same fields as those that match it" {
  example = `
    type Point struct{ ‹X›, Y int }
    func origin() any { return struct{ «X», Y int }{‹X›: 0} }
    var p Point = origin().(struct{ ‹X›, Y int })

    var other struct{ X, Z int }
    var wider struct{ X, Y int64 }
    `

  expect_renamed(example, "Left")
}

test "named structs are tied only by a conversion" {
  example = `
    type A struct{ «X» int }
    type B struct{ ‹X› int "json" }
    type C struct{ X int }
    func (A) M() {}
    var b = (*B)(&A{})
    `

  expect_renamed(example, "Y")
}

test "a conversion to a struct from outside pins its fields" {
  expect refusal_of(`import "io"; type A struct{ «Size» int }; var _ = io.Info(A{})`, "Length")
    == "it would have to reach outside the module, to field Size of package io, because m.A has to match io.Info"
}

test "structs that only look alike are left alone" {
  other = each(
    `var b struct{ x int }`,
    `var b struct{ x, y, z int }`,
    `var b struct{ y, x int }`,
    "-- p/p.go --\npackage p\nvar b struct\{ x, y int }",
  )

  expect_renamed("var a struct\{ «x», y int }\n{other}", "left")
}
