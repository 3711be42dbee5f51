import ./helpers { expect_documented, expect_renamed, refusal_of, summary_of }

const types = `
  type T struct{ Base; Field int }
  type Base interface{ M() }
  func (T) suffix() {}
  func F() {}
  var V T
  `

// Points at the declaration of one of those names, and adds a test file.
fn pointing_at(declaration: Str, package: Str, functions: Str) -> Text {
  code = types.replace(declaration.replace("«", "").replace("»", ""), declaration)
  tests = functions.words().map(name => "func {name}() \{}\n").join("")
  "{code}\n-- a_test.go --\npackage {package}\n{tests}"
}

test "the part of an example's name that's renamed follows" {
  (declaration, functions) = each(
    ("func «F»", "Example‹F› Example‹F›_two Example‹F›_é_F ExampleFF Example_F ExampleT_F"),
    ("func «F»", "ExampleF_Two ExampleF_2 ExampleF_ ExampleF__x TestF"),
    ("«M»()", "ExampleBase_‹M› ExampleT_‹M› ExampleT_‹M›_x_M ExampleV_‹M› ExampleM ExampleT_M_X"),
    ("«Field»", "ExampleT_‹Field› ExampleT_M ExampleBase_Field"),
    ("«V»", "Example‹V› Example‹V›_M Example‹V›_Field_x Example‹V›_suffix ExampleV_Gone"),
    ("«suffix»", "ExampleT_suffix"),
  )

  expect_documented(pointing_at(declaration, each("m", "m_test"), functions), "New")
}

test "both parts of an example's name may follow" {
  example = `
    type «Node» struct{ *‹Node› }
    -- a_test.go --
    package m
    // Example‹Node›_‹Node› walks.
    func Example‹Node›_‹Node›() {}
    `

  expect_documented(example, "Cell")
  expect summary_of(example, "Cell", with_docs: true).has("Changes 1 word in comments.")
}

test "an example brings its uses, versions, own comments and links" {
  example = `
    func «Sum»() {} // See [Example‹Sum›], but not ExampleSum.
    -- a_linux_test.go --
    package m
    // Example‹Sum› calls Sum, or [‹Sum›]. Run Example‹Sum› by -run=†ExampleSum.
    func Example‹Sum›() {
      // Output: [ExampleSum]
    }
    -- a_windows_test.go --
    package m
    func Example‹Sum›() {} // Example‹Sum›
    var _ = Example‹Sum›
    -- b_test.go --
    package m_test
    func Example‹Sum›() {}
    -- _demo.go --
    import "m"; var _ = ExampleSum
    `

  expect_documented(example, "Add")
  expect summary_of(example, "Add", with_docs: true)[1..] == [
    "Also renames function ExampleSum (a_linux_test.go:3:6) to ExampleAdd, because it's named after what's renamed.",
    "Also renames function ExampleSum (a_windows_test.go:2:6), because it's another build's version of m.ExampleSum.",
    "Also renames function ExampleSum (b_test.go:2:6) to ExampleAdd, because it's named after what's renamed.",
    "Changes 5 words in comments.",
    "Check by hand: ExampleSum at _demo.go:1:21 is in a skipped file, which doesn't change.",
    "Check by hand: ExampleSum at a_linux_test.go:2:59 stays as it is in a comment.",
  ]
}

test "a call of an example follows it" {
  example = `
    func «Sum»() {}
    -- a_test.go --
    package m
    func Example‹Sum›() {}
    func again() { Example‹Sum›() }
    `

  expect_documented(example, "Add")
  expect summary_of(example, "Add", with_docs: true)[1].contains("to ExampleAdd")
}

test "a function that isn't an example of it stays, with the usual warning" {
  example = `
    func «Sum»() {}
    func ExampleSum_code() {}
    -- a_test.go --
    package m
    func ExampleSum(int) {}
    type T int
    func (T) ExampleSum() {}
    -- p/p_test.go --
    package p
    func Sum() {}
    func ExampleSum() {}
    `

  expect_documented(example, "add")
  expect summary_of(example, "add", with_docs: true)[2..] == summary_of(example, "add")[1..]
  expect summary_of(example, "add").size == 3
}

test "an external example is named after the package that it tests, before its own" {
  tests = "-- a_test.go --\npackage m_test"
  expect_documented("func «F»() \{}\n{tests}\nfunc F() \{}\nfunc Example‹F›() \{}", "G")
  expect_documented("func F() \{}\n{tests}\nfunc «F»() \{}\nfunc ExampleF() \{}", "G")
  expect_documented("{tests}\nfunc «F»() \{}\nfunc Example‹F›() \{}", "G")
}

test "an example that can't follow refuses the rename, but only with --docs" {
  (name, more, reason) = each(
    ("add", "", "a private name"),
    ("Add_up", "", "an underscore"),
    ("Add", "func ExampleAdd() \{}", "would clash"),
    ("Add", "-- a_plan9.go --\npackage m\nvar ExampleAdd int", "would clash"),
    ("Add", "func f(ExampleAdd func()) \{ ExampleSum() }", "would refer to"),
    ("Add", "-- a_plan9_test.go --\npackage m\nvar _ = ExampleSum + 1", "can't be checked"),
    ("Add", "//go:linkname x m.ExampleSum", "can't be checked"),
  )

  example = "func «Sum»() \{}\n-- a_test.go --\npackage m\nfunc ExampleSum() \{}\n{more}"
  refusal = refusal_of(example, name, with_docs: true) else panic("it's refused")
  expect refusal.starts_with("function ExampleSum (a_test.go:2:6) can't follow: ")
  expect refusal.contains(reason)
  expect_renamed(example, name)
}

test "an example's subject can't become ambiguous" {
  name = each("ExampleBox_Kind", "ExampleBox_Sort")
  example = """
    type A struct\{ «Kind» int }
    type B struct\{ Sort int }
    type Box struct\{ A; B }
    -- a_test.go --
    package m
    func {name}() \{}
    """

  expect refusal_of(example, "Sort", with_docs: true)
    == "function {name} (a_test.go:2:6) would be named after nothing, which makes `go test` fail"

  expect_renamed(example, "Sort")
}

test "an example itself can get any name that go test accepts" {
  example = `
    import "io"
    func Sum(io.Writer) {}
    type File struct{}
    -- a_test.go --
    package m
    // ‹ExampleSum› adds.
    func «ExampleSum»() {}
    `

  accepted = each("Example", "Example_sum", "ExampleSum_two", "ExampleFile", "ExampleWriter_Write")
  expect_documented(example, accepted)

  // The package's own File hides io's, which has a Name.
  rejected = each("ExampleAdd", "Example_Sum", "ExampleWriter_Gone", "ExampleFile_Name")
  expect refusal_of(example, rejected, with_docs: true)
    == "function ExampleSum (a_test.go:3:6) would be named after nothing, which makes `go test` fail"
}

// An example in a folder whose only file is a test, with these imports.
fn elsewhere(imports: Str, function: Str) -> Text {
  package = each("demo", "demo_test")
  "-- demo/demo_test.go --\npackage {package}\nimport ({imports})\nfunc {function}() \{}"
}

test "an example in another folder follows what it imports" {
  (declaration, function) = each(
    ("func «F»", "Example‹F›_two"),
    ("«V»", "Example‹V›_Field"),
    ("«M»()", "ExampleT_‹M›"),
    ("«Field»", "ExampleT_‹Field›_x"),
    ("«Field»", "ExampleBase_Field"),
  )

  expect_documented("{pointing_at(declaration, "m", "")}{elsewhere(`_ "m"`, function)}", "New")
}

test "the import may be in any file of the example's package, and in any build" {
  (file, function) = each(
    ("p.go --\npackage p", "Example‹Sum›"),
    ("b_test.go --\npackage p", "Example‹Sum›"),
    ("p_plan9.go --\npackage p", "Example‹Sum›"),
    ("b_test.go --\npackage p_test", "ExampleSum"),
  )

  example = """
    func «Sum»() \{}
    -- p/{file}
    import _ "m"
    -- p/a_test.go --
    package p
    func {function}() \{}
    """

  expect_documented(example, "Add")
}

test "an example in another folder stays just if go test still accepts its name" {
  (code, other, function) = each(
    ("func «Sum»() \{}", "func Sum() \{}", "ExampleSum"),
    ("type «Writer» int", "", "ExampleWriter"),
    ("type «T» struct\{ M int }", "type T struct\{ M int }", "ExampleT_M"),
    ("type «T» struct\{ M int }", "type T struct\{}", "Example‹T›_M"),
    ("type T struct\{ «M» int; U }; type U struct\{ M int }", "", "ExampleT_M"),
    ("type T interface\{ «M»() }", "type T int; func (T) ‹M›() \{}", "ExampleT_‹M›"),
  )

  tests = elsewhere(`_ "io"; _ "m"; _ "m/q"`, function)
  example = "{code}\n-- q/q.go --\npackage q\n{other}\n{tests}"
  expect_documented(example, "New")
  has_warning = summary_of(example, "New", with_docs: true)
    .any(line => line.ends_with("may be named after it."))

  expect has_warning == not function.contains("‹")
}

test "an example in another folder has the same refusals" {
  (name, more, reason) = each(
    ("sum", "", "can't follow: no example can be named after a private name"),
    ("Add_up", "", "can't follow: no example can be named after a name with an underscore"),
    ("Add", "func ExampleAdd_N() \{}", "would clash with function ExampleAdd_N"),
    ("Add", "type Add int", "would be named after nothing"),
  )

  example = "type «Sum» struct\{ N int }\n{elsewhere(`_ "m"`, "ExampleSum_N")}\n{more}"
  refusal = refusal_of(example, name, with_docs: true) else panic("it's refused")
  expect refusal.starts_with("function ExampleSum_N (demo/demo_test.go:3:6) ")
  expect refusal.contains(reason)
  expect_renamed(example, name)
}

test "an example stays with its own folder's subject, unless go test only finds the imported one" {
  example = """
    func «Sum»() \{}
    -- p/p.go --
    package p
    func Sum() \{}
    -- p/p_test.go --
    package p_test
    import _ "m"
    func ExampleSum() \{}
    """

  expect_documented("{example}\n-- p/b_test.go --\npackage p_test\nimport _ \"m/p\"", "Add")
  expect refusal_of(example, "Add", with_docs: true)
    == "function ExampleSum (p/p_test.go:3:6) would be named after nothing, which makes `go test` fail"
}
