import ./helpers { refusal_of, skipping_broken, sortable }

const broken = "-- wip/w.go --\npackage wip\nvar _ = missing"
const wip = "the package in folder wip is left out, because of wip/w.go:2:9: undefined: missing"

test "a package is left out for any kind of error, with the first of them" {
  (code, error) = each(
    ("package wip\nvar _ = missing\nvar _ = other", "2:9: undefined: missing"),
    ("package wip\nvar = 1", "2:5: expected 'IDENT', found '='"),
    ("package wip\nimport \"fmt\"", "2:8: \"fmt\" imported and not used"),
    ("package wip\nimport _ \"lost\"", "2:10: could not import lost"),
    ("package wip\nimport _ \"m/wip\"", "2:10: could not import m/wip (import cycle)"),
    ("package other", "1:1: package other; expected package wip"),
    ("wip", "1:1: expected 'package'"),
  )

  lines = skipping_broken("var «x» int\n-- wip/a.go --\npackage wip\n-- wip/w.go --\n{code}", "y")
  expect lines.size == 1
  expect lines[0].starts_with("the package in folder wip is left out, because of wip/w.go:{error}")
}

test "whatever imports a package that's left out is left out too" {
  example = """
    var «x» int
    -- a_test.go --
    package m
    import _ "m/far"
    -- far/far.go --
    package far
    import _ "m/near"
    -- near/near.go --
    package near
    import _ "m/wip"
    {broken}
    """

  expect skipping_broken(example, "y") == [
    "the tests in folder . are left out, because of a_test.go:2:10: could not import m/far (it doesn't compile).",
    "the package in folder far is left out, because of far/far.go:2:10: could not import m/near (it doesn't compile).",
    "the package in folder near is left out, because of near/near.go:2:10: could not import m/wip (it doesn't compile).",
    "{wip}.",
  ]
}

test "a broken vendored package is left out with its importer" {
  vendor = "-- vendor/lib/lib.go --\npackage lib\nvar _ = missing"
  expect skipping_broken("var «x» int\n-- p/p.go --\npackage p\nimport _ \"lib\"\n{vendor}", "y")
    == [
      "the package in folder p is left out, because of p/p.go:2:10: could not import lib (it doesn't compile).",
      "the package in folder vendor/lib is left out, because of vendor/lib/lib.go:2:9: undefined: missing.",
    ]
}

test "none of a broken package's files changes, even one that compiles somewhere" {
  start = each("a_plan9.go --\npackage wip", "a_test.go --\npackage wip_test")
  example = """
    func «Sum»() \{}
    -- wip/w_linux.go --
    package wip
    var _ = missing
    -- wip/{start}
    import _ "m" // See [m.Sum].
    -- wip/gen.go --
    //go:build ignore

    package main
    import "m" // See [m.‹Sum›].
    func main() \{ m.‹Sum›() }
    """

  expect skipping_broken(example, "Add", with_docs: true)
    == ["{wip.replace("w.go", "w_linux.go")}."]
}

test "one broken test takes all of its folder's tests, and nothing else" {
  (inside, outside) = each(("missing", "1"), ("1", "missing"), ("missing", "missing"))
  example = """
    func «Sum»() \{} // [‹Sum›]
    -- a_test.go --
    package m
    var _ = {inside} // [Sum]
    func ExampleSum() \{}
    -- b_test.go --
    package m_test
    import _ "m/p" // [m.Sum]
    var _ = {outside}
    -- p/p.go --
    package p
    import "m"
    var _ = m.‹Sum›
    -- p/p_test.go --
    package p
    func Example‹Sum›() \{} // [m.‹Sum›]
    """

  place = if inside == "missing" { "a_test.go:2:9" } else { "b_test.go:3:9" }
  expect skipping_broken(example, "Add", with_docs: true)
    == ["the tests in folder . are left out, because of {place}: undefined: missing."]
}

test "a test that makes an import cycle doesn't take the other package along" {
  example = """
    var «X» int
    -- a_test.go --
    package m
    import _ "m/p"
    -- p/p.go --
    package p
    import "m"
    var _ = m.‹X›
    """

  expect skipping_broken(example, "Y") == [
    "the tests in folder . are left out, because of p/p.go:2:8: could not import m (import cycle).",
  ]
}

test "a folder that's named like another's external tests is told apart from them" {
  (tests, folder, left) =
    each(("missing", "1", "tests in folder p "), ("1", "missing", "package in folder p_test "))
  files = "-- p/p_test.go --\npackage p_test\nvar _ = {tests}\n-- p_test/a.go --\npackage p_test\nvar _ = {folder}"
  lines = skipping_broken("var «x» int\n{files}", "y")
  expect lines.size == 1 and lines[0].contains(left)
}

test "only this machine's build decides what's left out" {
  example = "var «x» int\n-- a_plan9.go --\npackage m\nimport _ \"m/wip\"\n{broken}"
  expect skipping_broken(example, "y") == ["{wip}."]
}

test "a position in a file that's left out is refused with the cause" {
  (start, reason) = each(
    ("wip/b.go --\npackage wip", wip),
    ("wip/b_plan9.go --\npackage wip", wip),
    ("wip/b_test.go --\npackage wip_test", wip),
    (
      "p/p.go --\npackage p; import _ \"m/wip\"",
      "the package in folder p is left out, because of p/p.go:1:21: could not import m/wip (it doesn't compile)",
    ),
  )

  expect refusal_of("{broken}\n-- {start}\nvar «x» int", "y", skips_broken: true) == reason
}

test "a name that a left-out file could use keeps its spelling, and stays exported" {
  (declaration, code, name) = each(
    ("func «Sum»() \{}", "import \"m\"; var _ = m.Sum", each("Add", "sum")),
    ("type I interface\{ «Sum»() }", "type T int; func (T) Sum() \{}", "Add"),
    ("func «Add»() \{}", "import . \"m\"; func Sum() \{}", "Sum"),
  )

  start = each("b.go --\npackage wip", "b_test.go --\npackage wip_test")
  refusal = refusal_of("{declaration}\n{broken}\n-- wip/{start}\n{code}", name, skips_broken: true)
    else panic("it's refused")

  expect refusal.starts_with("Sum at wip/b") and refusal.ends_with(" can't be checked, since {wip}")
}

test "another folder's word is only in a package-level name's way if it could be imported" {
  (code, is_in_the_way) = each(
    ("var _ = m.Sum", true),
    ("var _ = m. /* */\nSum", true),
    (`import other "m"; var _ = other.Sum`, true),
    ("import (_ \"io\"; other `m`); var _ = other.Sum", true),
    (`func ( {; import other "m"; var _ = other.Sum`, true),
    (`import . "m"; var _ = Sum`, true),
    (`import "m"; func Sum( {`, false),
    (`import "m"; var _ = Sum + total.Sum + f(m).Sum`, false),
    (`import . "m"; var _ = total.Sum`, false),
    (`import "m"; var _ = "m.Sum" // m.Sum`, false),
  )

  (from, to) = each(("Sum", "Add"), ("Sum", "sum"), ("Add", "Sum"))
  example = "func «{from}»() \{}\n{broken}\n-- wip/b.go --\npackage wip\n{code}"
  expect (refusal_of(example, to, skips_broken: true) is not none) == is_in_the_way
}

test "any word counts in the declaration's own folder, and for a field that embeds the type" {
  example = each(
    "func «sum»() \{}\n-- a_test.go --\npackage m\nvar _ = missing + sum",
    "func «Sum»() \{}\n-- a_test.go --\npackage m\nvar _ = missing\nfunc add() \{}",
    "type «Sum» int; var V struct\{ Sum }\n{broken} + m.V.Sum",
  )

  expect refusal_of(example, "add", skips_broken: true)?.contains("can't be checked") == true
}

test "a left-out test that compiled still has to" {
  example = """
    type S struct\{ «X» int }
    -- p/a_test.go --
    package p
    import "m"
    var _ = m.S\{1}
    -- p/b_test.go --
    package p_test
    var _ = missing
    """

  expect refusal_of(example, "x", skips_broken: true)
      ?.starts_with("the module would no longer compile: p/a_test.go:3:13: ")
    == true
}

test "the other refusals stay" {
  expect refusal_of("var «x», y int\n{broken}", "y", skips_broken: true)
    == "variable x (a.go:2:5) would clash with variable y (a.go:2:8)"
}

const marshaler = `
  -- a/a.go --
  package a
  type T struct{}
  func (T) MarshalJSON() ([]byte, error) { return []byte("1"), nil }
  func (T) Weight() int { return 1 }
  -- main/main.go --
  package main
  import ("encoding/json"; "m/a"; "m/wip")
  func main() { b, _ := json.Marshal(a.T{}); println(string(b), wip.Count) }
  `

test "a method keeps its name if only a left-out file imports the package that asks for it" {
  example = "{marshaler}\n{broken}"
  expect refusal_of(example.replace("MarshalJSON", "«MarshalJSON»"), "Encode", skips_broken: true)
    == "it would have to reach outside the module, to method MarshalJSON of package encoding/json, because a.T implements json.Marshaler"

  expect skipping_broken(example.replace("Weight", "«Weight»"), "Volume").has("{wip}.")
}

test "a method keeps its name if a left-out test could need it for an interface" {
  tests = `
    -- a_test.go --
    package m_test
    import ("m"; "sort")
    func sorted() { sort.Sort(m.T{}); gone() }
    `

  expect refusal_of("type T struct\{}\n{sortable("T")}\n{tests}", "Size", skips_broken: true)
    == "it would have to reach outside the module, to method Len of package sort, because m.T implements sort.Interface, which code that can't be checked may rely on"
}

const vendored = `
  -- vendor/lib/lib.go --
  package lib
  import ("deep"; "io")
  type Writer = io.Writer
  func Ask(x any) { _ = x.(interface{ Start() }); deep.Ask(x) }
  func Run(interface{ Run() }) {}
  -- vendor/deep/deep.go --
  package deep
  func Ask(x any) { _ = x.(interface{ Stop() }) }
  `

test "what's refused because of an import still is when the importer is left out" {
  set_time_limit(120s)
  (path, code, methods, name) = each(
    ("fmt", "fmt.Sprint(m.T\{})", `func (T) «String»() string { return "" }`, "Text"),
    ("fmt", "fmt.Sprint(m.T\{})", `func (T) «Text»() string { return "" }`, "String"),
    ("io", "io.Copy(m.T\{})", `func (T) «Write»([]byte) {}`, "Put"),
    ("io", "io.Copy(m.T\{}.I)", `type I interface{ «Write»([]byte) }`, "Put"),
    ("io", "io.Copy(m.T\{})", `func (Inner) Write([]byte) {}; func (T) «Put»() {}`, "Write"),
    ("lib", "lib.Ask(m.T\{})", each(`func (T) «Start»() {}`, `func (*Inner) «Stop»() {}`), "Go"),
    ("lib", "lib.Run(m.T\{})", `func (Inner) «Run»() {}`, "Go"),
    ("lib", "_ = lib.Writer(m.T\{})", `func (T) «Write»([]byte) {}`, "Put"),
  )

  // Each file has a # where it can be broken, and what breaks it.
  imports = "import (\"m\"; \"{path}\")"
  (start, fault) = each(
    ("p/p.go --\npackage p\n#\n{imports}", `import _ "lost"`),
    ("p/p.go --\npackage p\n#\n{imports}", "func early( \{"),
    ("p/p_plan9.go --\npackage p\n{imports}", ""),
    ("p/p_test.go --\npackage p_test\n{imports}", ""),
    ("a_test.go --\npackage m_test\n{imports}\n#", "var _ = missing"),
  )

  fields = if methods.starts_with("type I") { "I I" } else { "Inner" }
  example = """
    type T struct\{ {fields} }; type Inner int
    {methods}
    -- {start}
    func use() \{ {code} }
    -- p/other.go --
    package p
    @
    {vendored}
    """

  mended = example.replace("#", "").replace("@", "")
  expect refusal_of(mended, name)?.contains("doesn't compile") == false

  left_out = example.replace("#", fault).replace("@", if fault == "" { "var _ = gone" } else { "" })
  expect refusal_of(left_out, name, skips_broken: true) is not none
}

test "a vendored package's interfaces count even if it's broken" {
  package = each("lib", "deep")
  library = "{vendored}\n-- vendor/{package}/wip.go --\npackage {package}\nvar _ = missing"
  example = "type T int\nfunc (T) «{each("Start", "Stop", "Run")}»() \{}\n{library}"
  refusal =
    refusal_of("{example}\n-- p/p.go --\npackage p\nimport _ \"lib\"", "Go", skips_broken: true)
  expect refusal?.starts_with("it would have to reach outside the module") == true
}

test "a left-out file's imports are in the way of no other method" {
  (path, methods) = each(
    ("sort", `func (T) «Len»() int { return 0 }`),
    ("sort", "{sortable("T").replace("«Len»", "Len")}\nfunc (T) «Weight»() \{}"),
    ("io", `func (T) «Write»(string) {}`),
    ("io", `type I interface{ «Name»() string }`),
    ("fmt", `func (T) «Write»([]byte) {}`),
    ("near", `func (T) «Write»([]byte) {}`),
  )

  near = "-- vendor/near/near.go --\npackage near\nimport _ \"io\""
  importer = "-- wip/b.go --\npackage wip\nimport _ \"{path}\""
  expect skipping_broken("type T int\n{methods}\n{broken}\n{importer}\n{near}", "Other")
    == ["reflection, as in JSON and templates, may know it by its old name.", "{wip}."]
}
