import ./helpers { expect_renamed, summary_of }

test "an exported member may be known to reflection" {
  expect summary_of(`type S struct{ «Size» int }`, "Length")[1..]
    == ["Check by hand: reflection, as in JSON and templates, may know it by its old name."]

  expect summary_of(each(`type S struct{ «size» int }`, "var «Size» int"), "length").size == 1
}

test "an example may be named after what's renamed" {
  example = `
    func «Sum»() {}
    -- a_test.go --
    package m
    func ExampleSum_twice() {}
    func ExampleSummary() {}
    `

  expect summary_of(example, "Add")[1..]
    == ["Check by hand: function ExampleSum_twice (a_test.go:2:6) may be named after it."]
}

test "a field that becomes exported or private is still renamed, with a warning" {
  secret = `type User struct{ Name, «password» string }`
  expect_renamed(secret, "Password")
  expect summary_of(secret, "Password")[1..]
    == ["Check by hand: reflection, as in JSON and templates, will now see the field Password."]

  public = `type User struct{ «Name», password string }`
  expect_renamed(public, "name")
  expect summary_of(public, "name")[1..]
    == ["Check by hand: reflection, as in JSON and templates, will no longer see the field Name."]
}
