import ./examples { summary_of }

test "an exported member may be known to reflection" {
  expect summary_of(`type S struct{ «Size» int }`, "Length")[1..]
    == ["Check by hand: reflection, as in JSON and templates, may know it by its old name."]

  expect summary_of(each(`type S struct{ «size» int }`, "var «Size» int"), "length").size == 1
}

test "an example may be named after what's renamed" {
  example = `
    func «Sum»() {}
    -- a_test.go --
    package m
    func ExampleSum_twice() {}
    func ExampleSummary() {}
    `

  expect summary_of(example, "Add")[1..]
    == ["Check by hand: function ExampleSum_twice (a_test.go:2:6) may be named after it."]
}
