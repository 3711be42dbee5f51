import ./helpers { expect_renamed, module_of, program_of, refusal_of, request_for, survey_of }

test "a declaration and its uses change, and nothing else that's spelled like them" {
  expect_renamed(
    `
      // Total is the total.
      func ‹Total›() string { return "Total" }
      func f(Total int) int { return Total }
      var Totals = «Total»()
      -- p/p.go --
      package p
      import "m"
      var Total = m.‹Total›()
      `,
    "Größe",
  )
}

test "each kind of local name can be renamed" {
  expect_renamed(
    each(
      `func f(«x» int) (y int) { ‹x›, y = ‹x›, 1; { x := ‹x›; _ = x }; return }`,
      `func f(y any) { switch «x» := y.(type) { case int: _ = ‹x›; default: _ = ‹x› } }`,
      `func f() { «x»: for x := range 3 { _ = x; continue ‹x› } }`,
      `type L[T any] []T; func (l L[«T»]) First() ‹T› { return l[0] }`,
      `import «f» "fmt"; var s = ‹f›.Sprint(1)`,
    ),
    "z",
  )
}

test "a generic type's field is renamed in its instances and literals" {
  expect_renamed(`type B[T any] struct{ ‹v› T }; var n = B[int]{‹v›: 1}.«v»`, "value")
}

test "a type and the fields that embed it change together" {
  expect_renamed(
    `
      type ‹Base› struct{}
      type A struct{ *‹Base› }
      type B struct{ ‹Base› }
      var a = A{‹Base›: &new(B).«Base»}
      `,
    "Core",
  )
}

test "a //line comment doesn't move anything" {
  expect_renamed("//line other.y:90\nvar «x» = 1\nvar y = ‹x›", "z")
}

test "what the module doesn't declare can't be renamed" {
  expect refusal_of(`var n = «len»("")`, "size")
    == "the built-in function len is outside the module"
  expect refusal_of(`import "fmt"; var s = fmt.«Sprint»(1)`, "Show")
    == "function Sprint of package fmt is outside the module"

  expect refusal_of(`import "fmt"; var s = «fmt».Sprint(1)`, "f")
    == "the import of fmt has no name of its own to change, so give it one first"

  expect refusal_of(`type S struct{ error }; var e = S{}.«error»`, "err")
    == "it would have to reach outside the module, to the built-in type error, because the name at a.go:2:16 stands for both"
}

test "the new name has to be a new identifier" {
  name = each("", "_", "1x", "a b", "func", "a.b")
  expect refusal_of("var «x» = 1", name) == "\"{name}\" isn't a name that Go code can refer to"
  expect refusal_of("var «x» = 1", "x") == "variable x (a.go:2:5) already has that name"
}

test "the position has to be on a name" {
  expect refusal_of(each("var «_» = 1", "//  «x»", "    «var» x = 1"), "y")
    == "nothing that can be renamed is at a.go:2:5"

  program = program_of(module_of(""))
  expect target_at(program, Position { path: "a.go", line: 9, column: 1 }) fails Refusal {
    reason: "there's no a.go:9:1",
  }

  expect target_at(program, Position { path: "b.go", line: 1, column: 1 }) fails Refusal {
    reason: "b.go isn't the path of a source file, from the module's folder",
  }
}

test "the position can't be in a skipped file" {
  expect refusal_of("-- _b.go --\npackage m\nvar «x» int", "y")
    == "_b.go isn't the path of a source file, from the module's folder"
}

test "a module that doesn't compile is refused" {
  expect refusal_of("var «x» = y", "z") == "the module doesn't compile: a.go:2:9: undefined: y"
}

test "uses in tests are renamed, even through a package that imports the one under test" {
  example = `
    type Box[T any] struct{ «Item» T }
    -- export_test.go --
    package m
    func (b Box[T]) Peek() T { return b.‹Item› }
    -- a_test.go --
    package m_test
    import ("m"; "m/makers")
    var box m.Box[int] = makers.New()
    var same = box.‹Item› == box.Peek()
    -- makers/makers.go --
    package makers
    import "m"
    func New() m.Box[int] { return m.Box[int]{‹Item›: 1} }
    `

  expect_renamed(example, "Value")
}

test "two packages' tests may import each other's package" {
  example = `
    -- p/p.go --
    package p
    const «P» = 1
    -- p/p_test.go --
    package p
    import "m/q"
    const sum = ‹P› + q.Q
    -- q/q.go --
    package q
    const Q = 1
    -- q/q_test.go --
    package q
    import "m/p"
    const sum = p.‹P› + Q
    `

  expect_renamed(example, "R")
}

test "each platform's declaration is renamed along with the uses that they share" {
  example = `
    var _ = «limit»
    -- a_windows.go --
    package m
    const ‹limit› = 1
    -- b.go --
    //go:build !windows && cgo && go1.21

    package m
    const ‹limit› = 2
    -- c.go --
    //go:build !windows && !cgo && go1.21

    package m
    const ‹limit› = 3
    -- d.go --
    //go:build !windows && !go1.21

    package m
    const ‹limit› = 4
    -- e_test.go --
    //go:build integration && darwin

    package m
    var _ = ‹limit›
    `

  expect_renamed(example, "most")
}

test "programs that are run by themselves are renamed" {
  script = "//go:build ignore\n\npackage main\nimport \"m\"\nfunc main() \{ _ = m.‹N› }"
  expect_renamed("const «N» = 1\n-- gen1.go --\n{script}\n-- gen2.go --\n{script}", "Count")
}

test "a clash on another platform is refused" {
  expect refusal_of("var «x» int\n-- a_plan9.go --\npackage m\nvar y int", "y")
    == "variable x (a.go:2:5) would clash with variable y (a_plan9.go:2:5)"

  user = "-- p/p_plan9.go --\npackage p\nimport \"m\"\nvar _ = m.S\{1}"
  expect refusal_of("type S struct\{ «X» int }\n{user}", "x")
      ?.ends_with("(in the build for plan9/amd64)")
    == true
}

test "a package that doesn't compile on another platform isn't in the way" {
  expect_renamed("var «x» int\n-- a_plan9.go --\npackage m\nvar z = missing", "y")
}

test "a vendored package can be used, and is outside the module" {
  vendor = `
    -- vendor/example.com/lib/lib.go --
    package lib
    func Run(x any) { x.(interface{ Start() }).Start() }
    -- vendor/example.com/unused/unused.go --
    package unused
    var _ = missing + Go
    `

  user = "import \"example.com/lib\"\ntype T int\n"
  expect_renamed("{user}func «Go»() \{ lib.Run(T(0)) }\n{vendor}", "Launch")
  expect refusal_of("{user}func Go() \{ lib.«Run»(T(0)) }\n{vendor}", "Launch")
    == "function Run of package example.com/lib is outside the module"

  refusal = refusal_of("{user}func (t T) «Start»() \{ lib.Run(t) }\n{vendor}", "Launch")
  expect refusal?.contains("to method Start of package example.com/lib") == true
}

test "a package that would have to be fetched is reported" {
  expect refusal_of("import _ \"example.com/lib\"\nvar «x» int", "y")
    == "the module doesn't compile: a.go:2:10: could not import example.com/lib (it isn't in this module, its vendor folder or the standard library under GOROOT)"
}

test "a package is checked again in a build where something that it imports differs" {
  example = `
    import "m/p"
    var _ = p.Handle.«Size»
    -- p/p.go --
    package p
    import "m/q"
    var Handle q.Handle
    -- q/q.go --
    //go:build !windows

    package q
    type Handle struct{ ‹Size› int32 }
    -- q/q_windows.go --
    package q
    type Handle struct{ ‹Size› int64 }
    `

  expect_renamed(example, "Length")
}

// The planner's checks and Go's own second look are independent, so each tests the other. This
// tries every declaration that's named a, b or c with each of the other names.
fn expect_agreement_with_go(text: Str) {
  program = program_of(module_of(text))
  expect program.survey.problems.is_empty()
  for id, declaration in program.survey.declarations {
    if Letter.from_name(declaration.name) is none { continue }
    for letter in Letter.all.filter(other => other.name != declaration.name) {
      rename = propose(program, id, Name.of(letter.name)).rename
      expect (obstacle(program, rename) is none) == is_confirmed(program, rename)
    }
  }
}

fn is_confirmed(program: Program, rename: Rename) -> Bool {
  request = request_for(program, rename.target, rename.to.text)
  _ = Plan.confirm(request, program, rename, grants.readable("testdata/goroot")) catch Refusal(_) {
    return false
  }

  true
}

test "across a dot import, a rename is refused just when Go would see a change" {
  user =
    each("", "var x int", "var Y int", "var _ = len(\"\")", "var _ = X", "func f(Y int) \{ _ = X }")
  text = "import . \"m/p\"\nvar _ = Z\n{user}\n-- p/p.go --\npackage p\nconst X, Z = 1, 2"
  program = program_of(module_of(text))
  target = target_at(program, Position { path: "p/p.go", line: 2, column: 7 })
  rename = propose(program, target, Name.of(each("x", "Y", "len"))).rename
  expect (obstacle(program, rename) is none) == is_confirmed(program, rename)
}

type Letter = a | b | c
type Block = bare | function | loop_over | if_with | type_switch
type Statement = declare(Letter, Letter) | refer(Letter) | open(Block, Letter, Letter) | close
type Statements = List<Statement> where it.size <= 12

fn opening(block: Block, name: Str, value: Str) -> (Text, Text) {
  match block {
    :bare => ("\{ var {name} any = {value}", "}")
    :function => ("func({name} any) \{", "}({value})")
    :loop_over => ("for _, {name} := range []any\{{value}} \{", "}")
    :if_with => ("if {name} := {value}; true \{", "}")
    :type_switch => ("switch {name} := {value}.(type) \{ default:", "}")
  }
}

test "in nested scopes, a rename is refused just when Go would see a change" (body: Statements) {
  set_time_limit(120s)
  var lines: List<Text> = ["var a, b any", "func f(c any) \{"], closers: List<Text> = ["}"]
  for statement in body {
    match statement {
      // With a second variable that's new, := also accepts a name that this scope has already.
      :declare(name, value) =>
        lines.push("{name}, v{lines.size} := {value}, 0; _, _ = {name}, v{lines.size}")
      :refer(name) => lines.push("_ = {name}")
      :open(block, name, value) => {
        (opener, closer) = opening(block, name.name, value.name)
        lines.push("{opener}\n_ = {name}")
        closers.push(closer)
      }
      :close => if closers.size > 1 { lines.push(closers.remove(closers.size - 1)) }
    }
  }

  expect_agreement_with_go((lines + closers.reversed()).join("\n"))
}

type TypeNumber = Int where 0 <= it < 4
data Struct { field: Letter?, method: Letter?, embeds: [Bool; 4] }
type Selectors = List<(TypeNumber, Letter)> where it.size <= 6

test "among embedded fields, a rename is refused just when Go would see a change" (
  types: [Struct; 4],
  selectors: Selectors,
) {
  set_time_limit(120s)
  var text = ""
  for i, shape in types {
    text.add("type T{i} struct \{\n")
    for j, is_embedded in shape.embeds {
      if is_embedded { text.add("*T{j}\n") }
    }

    if shape.field is some(name) { text.add("{name} int\n") }
    text.add("}\n")
    if shape.method is some(name) and shape.field != name { text.add("func (T{i}) {name}() \{}\n") }
  }

  // A selector is only kept if it finds a member.
  for (i, name) in selectors {
    longer = "{text}var _ = T{i}\{}.{name}\n"
    if survey_of(module_of(longer)).problems.is_empty() { text = longer }
  }

  expect_agreement_with_go(text)
}
