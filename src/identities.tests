import ./examples { expect_renamed, refusal_of, summary_of }

test "a struct can't become identical to one that's asserted" {
  example = `

    var v any = struct{ «x» int }{1}

    func main() {
      _, ok := v.(struct{ y int })
      println(ok)
    }
    `

  expect refusal_of(example, "y")
    == "the struct with field x (a.go:3:21) would become identical to the one with field y (a.go:6:23), and code asks for one of them at run time"
}

test "two tables may become identical, with a warning" {
  example = `

    var first = []struct{ «x» int }{{1}}
    var second = []struct{ y int }{{2}}
    `

  expect_renamed(example, "y")
  expect summary_of(example, "y")[1..] == [
    "Check by hand: the struct with field x (a.go:3:23) will be identical to the one with field y (a.go:4:24).",
  ]
}
