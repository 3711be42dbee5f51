// Tests of files that import "C", and of types that are declared as C's.
import ./examples { expect_renamed, refusal_of }

test "a parameter can't be called C where cgo would take its fields for C's" {
  example = `
    // int x = 7;
    import "C"
    type point struct{ x int }
    func show(«p» point) { println(p.x) }
    `

  expect refusal_of(example, "C")
    == "variable p (a.go:5:11) can't be called C, because cgo takes every C.x in its file for C's own"
}
