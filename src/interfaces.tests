import ./helpers { accepted_plans, expect_renamed, module_of, refusal_of, survey_of }
import ./sources { Source }

test "an interface's method and its implementations change together" {
  example = `
    type Shape interface{ ‹Area›() float64 }
    type Square struct{}
    func (*Square) «Area»() float64 { return 1 }
    func total(s Shape) float64 { return s.‹Area›() + (*Square).‹Area›(nil) }

    type Room struct{}
    func (Room) Area() int { return 1 }
    -- p/p.go --
    package p
    type Number = float64
    type Circle struct{}
    func (Circle) ‹Area›() (area Number) { return 3 }
    `

  expect_renamed(example, "Size")
}

test "links are followed from one interface to the next, and through embedded fields" {
  example = `
    type A interface{ «Run»(); a() }
    type B interface{ ‹Run›(); b() }
    type Engine struct{}
    func (Engine) ‹Run›() {}
    type Both struct{ Engine }
    func (Both) a() {}
    func (Both) b() {}
    type OnlyB int
    func (OnlyB) ‹Run›() {}
    func (OnlyB) b() {}

    type Neither int
    func (Neither) Run() {}
    `

  expect_renamed(example, "Start")
}

test "interfaces with no name, constraints and generic types are linked too" {
  example = each(
    `type T int; func (T) «m»() {}; func f(x any) { x.(interface{ ‹m›() }).‹m›() }`,
    `type T int; func (T) «m»() {}; func f[P interface{ ‹m›() }](x P) { x.‹m›() }`,
    `type B[T any] []T; func (B[T]) «m»([]T) {}; type I interface{ ‹m›([]byte) }; type J interface{ m(int) }`,
    `type I[T any] interface{ «m»() T }; type T int; func (T) ‹m›() uint8 { return 0 }`,
    `type A interface{ «m»() }; type B interface{ ‹m›() }; type C interface{ A; B }`,
  )

  expect_renamed(example, "n")
}

test "methods that only look alike are left alone" {
  example = each(
    `type I interface{ «m»(...int) }; type T int; func (T) m([]int) {}`,
    `type I interface{ «m»(int) }; type T int; func (T) m() int { return 0 }`,
    `type I interface{ «m»() }; type T struct{ m func() }`,
    "type I interface\{ «m»() }\n-- p/p.go --\npackage p\ntype T int\nfunc (T) m() \{}",
  )

  expect_renamed(example, "n")
}

test "a clash in a linked type stops the whole rename" {
  example = `type I interface{ «m»() }; type T struct{ n int }; func (T) m() {}`
  expect refusal_of(example, "n")
    == "method m (a.go:2:59) would clash with field n (a.go:2:41) in m.T"
}

test "a method that an interface needs can't be hidden" {
  types = `type I interface{ n() }; type A int; func (A) n() {}`
  expect refusal_of("{types}\ntype B struct\{ A; «m» int }", "n")
    == "m.B would no longer implement m.I"

  expect refusal_of("{types}\ntype B struct\{ A }; func (B) «m»() \{}", "n")
    == "as m.I, m.B would use method m (a.go:3:30), and not method n (a.go:2:47)"
}

test "a method that another package asks for at run time keeps its name" {
  expect refusal_of(`import _ "fmt"; type T int; func (T) «String»() string { return "" }`, "Text")
    == "it would have to reach outside the module, to method String of package fmt, because m.T implements fmt.Stringer"

  expect refusal_of(
    `import _ "encoding"; type T int; func (T) «Marshal»() string { return "" }`,
    "M",
  )
    == "it would have to reach outside the module, to method Marshal of package encoding, because m.T implements encoding.marshaler"
}

test "a type can't start to implement an interface that's asked for at run time" {
  expect refusal_of(`import _ "fmt"; type T int; func (T) «Text»() string { return "" }`, "String")
    == "m.T would start to implement fmt.Stringer, which code asks for at run time"

  types = `type I interface{ n() }; type T int; func (T) «m»() {}`
  asker = each(
    `func f(x any) { _ = x.(I) }`,
    `func f(x any) { switch x.(type) { case nil, I: } }`,
    `func as(any) {}; func f(i I) { as(&i) }`,
    `var _ = g[I]; func g[P any]() { is[P](1) }; func is[P any](x any) { _ = x.(P) }`,
  )

  expect refusal_of("{types}\n{asker}", "n")
    == "m.T would start to implement m.I, which code asks for at run time"
}

test "reflection can ask for an interface through a variable that holds a pointer to it" {
  example = `
    import "reflect"
    type I interface{ n() }
    type T int
    func (T) «m»() {}
    var target any = new(I)
    var wanted = reflect.TypeOf(target)
    `

  expect refusal_of(example, "n")
    == "m.T would start to implement m.I, which code asks for at run time"
}

test "a pointer to an interface is asked for just if it's passed or stored as an `any`" {
  statement = each(
    "func(D) \{}(new(P))",
    "func(D) \{}((new(P)))",
    "func(int, ...D) \{}(0, nil, new(P))",
    "type F func(D); F(nil)(new(P))",
    "_ = append([]D\{}, new(P))",
    "_ = D(new(P))",
    "var _, _ D = nil, new(P)",
    "var d D; _, d = d, new(P)",
    "_ = func() (int, D) \{ return 0, new(P) }",
    "_ = []D\{new(P)}",
    "_ = map[int]D\{0: new(P)}",
    "_ = map[D]int\{new(P): 0}",
    "_ = struct\{ n int; d D }\{0, new(P)}",
    "_ = []*struct\{ n int; d D }\{\{d: new(P)}}",
    "make(chan D) <- new(P)",
  )

  user = each("type P = I; func f()", "var _ = f[I]; func f[P any]()")
  types = "type I interface\{ n() }; type T int; func (T) «m»() \{}"
  expect refusal_of("{types}\n{user} \{ type D = any; {statement} }", "n")
    == "m.T would start to implement m.I, which code asks for at run time"

  expect refusal_of("{types}\n{user} \{ type D = *P; {statement} }", "n") == none
}

test "a type may start to implement an interface that nothing asks for" {
  expect_renamed(
    `type I interface{ n() }; type T int; func (T) «m»() {}; type L[P any] []P; var _ L[I]`,
    "n",
  )
}

test "an outside type or interface that only happens to fit isn't in the way" {
  expect_renamed(`import _ "io"; type T int; func (T) «Write»([]byte) {}`, "Put")
  expect_renamed(`import _ "io"; type I interface{ «Name»() string }`, "Title")
}

test "an outside type or interface that's really used is in the way" {
  refusal = refusal_of(
    `import "io"; type T int; func (T) «Write»([]byte) {}; var _ io.Writer = T(0)`,
    "Put",
  )
  expect refusal?.contains("T does not implement io.Writer (missing method Write)") == true

  expect refusal_of(
    `import "io"; type I interface{ «Name»() string }; var _ = any(io.File{}).(I)`,
    "Title",
  )
    == "it would have to reach outside the module, to method Name of package io, because io.File implements m.I"
}

test "calls can't fall through to an embedded method" {
  example = `
    import "io"
    type Counter struct{ io.Writer }
    func (Counter) «Write»([]byte) {}
    func f() { io.Copy(Counter{}) }
    `

  expect refusal_of(example, "Count")
    == "as io.Writer, m.Counter would use method Write of package io, and not method Write (a.go:4:16)"
}

test "a method keeps its name if its interface also gets it from one outside" {
  example = `
    import "io"
    type Sink interface{ io.Writer; «Write»([]byte); flush() }
    type T int
    func (T) Write([]byte) {}
    func (T) flush() {}
    var _ = any(T(0)).(Sink)
    `

  expect refusal_of(example, "Put")
    == "it would have to reach outside the module, to method Write of package io, because m.Sink implements io.Writer"
}

test "an error keeps its message, in a module that imports nothing" {
  example = `
    type Base struct{}
    func (Base) Error() string { return "base" }
    type Timeout struct{ Base }
    func (Timeout) «Error»() string { return "timeout" }
    func Wait() error { return Timeout{} }
    `

  expect refusal_of(example, "Describe")
    == "it would have to reach outside the module, to the built-in method Error, because m.Timeout implements error"
}

test "wherever an interface is declared, a call through it reaches the same method afterward" {
  (header, interface, method) = each(
    ("", "error", "Error() string"),
    ("", "interface\{ Name() string }", "Name() string"),
    ("type I interface\{ Name() string }", "I", "Name() string"),
    ("type I[T any] interface\{ Name() T }", "I[string]", "Name() string"),
    (`import "io"`, "io.Writer", "Write([]byte)"),
    (`import "example.com/lib"`, "lib.Namer", "Name() string"),
  )

  text = """
    {header}
    type Inner struct\{}
    func (Inner) {method} \{ panic(0) }
    type Outer struct\{ Inner }
    func (Outer) {method} \{ panic(1) }
    var _ {interface} = Outer\{}
    -- vendor/example.com/lib/lib.go --
    package lib
    type Namer interface\{ Name() string }
    """

  for plan in accepted_plans(text, method.cut('(').0, "Fresh") {
    after = plan.after.files[1].bytes
    expect after.contains("(Outer) Fresh") == after.contains("interface\{ Fresh")
  }
}

// The claims on a plan rest on `implementation`, so the tests below compare it with Go's compiler.
// Each question for Go is a package of its own, which compiles just if the answer is yes.
fn question(package: Str, type_name: Str, interface: Str, methods: [Text]) -> Text {
  selectors = methods.map(method => "var _ = (*m.{type_name}).{method}\n").join("")
  assignment = "var _ m.{interface} = (*m.{type_name})(nil)"
  "-- {package}/q.go --\npackage {package}\nimport \"m\"\n{assignment}\n{selectors}"
}

// The methods that the question's selectors found, or none if it doesn't compile.
fn go_answer(survey: Survey, package: Str) -> List<DeclarationId>? {
  if survey.problems.any(problem => problem.compilation.package == "m/{package}") { return none }
  file = survey.packages.find_where(found => found?.name == package) else panic("it was checked")
  survey.uses
    .filter(use => survey.identifiers[use.identifier].file == file)
    .map(use => use.declaration)
    .filter(id => survey.declarations[id].kind == :method)
}

fn our_answer(survey: Survey, type_name: Str, interface: Str) -> List<DeclarationId>? {
  pair = Pair { type_id: shape_named(survey, type_name), interface: shape_named(survey, interface) }
  implementation(View.before(survey), pair)
}

fn shape_named(survey: Survey, name: Str) -> ShapeId {
  survey.shapes.find_where(shape => shape.name.cut('[').0 == "m.{name}")
    else panic("the module declares it")
}

type Holding = nothing | field | method | pointer_method | other_signature
data Struct { a: Holding, b: Holding, embeds: [Bool; 4], embeds_interface: Bool }

fn declaration_of(owner: Str, shape: Struct) -> Text {
  var fields = "", methods = ""
  for i, is_embedded in shape.embeds {
    if is_embedded { fields.add("*T{i}\n") }
  }

  if shape.embeds_interface { fields.add("IA\n") }
  for (name, holding) in [("A", shape.a), ("B", shape.b)] {
    match holding {
      :nothing => {}
      :field => fields.add("{name} func()\n")
      :method => methods.add("func ({owner}) {name}() \{}\n")
      :pointer_method => methods.add("func (*{owner}) {name}() \{}\n")
      :other_signature => methods.add("func ({owner}) {name}(int) \{}\n")
    }
  }

  "type {owner} struct \{\n{fields}}\n{methods}"
}

test "among embedded fields, a type implements an interface with the methods that Go finds" (
  types: [Struct; 4],
) {
  set_time_limit(120s)
  interfaces: List<(Text, List<Text>)> = [("IA", ["A"]), ("IB", ["B"]), ("IAB", ["A", "B"])]
  var text = "type IA interface\{ A() }; type IB interface\{ B() }; type IAB interface\{ IA; IB }\n"
  for i, shape in types { text.add(declaration_of("T{i}", shape)) }
  for i in 0..types.size {
    for (name, methods) in interfaces { text.add(question("q{i}{name}", "T{i}", name, methods)) }
  }

  survey = survey_of(module_of(text))
  expect survey.problems.first_where(problem => problem.compilation.package == "m") == none
  for i in 0..types.size {
    for (name, _) in interfaces {
      expect our_answer(survey, "T{i}", name) == go_answer(survey, "q{i}{name}")
    }
  }
}

// Many of these are one type in two spellings, or two types that differ in one detail.
const spellings = """
  int | Alias | (int) | Named | other.Named | int32 | rune | byte | uint8 | error | Error
  *int | *Alias | **int | []int | [2]int | [1 + 1]Alias | [3]int | chan int | <-chan int
  chan<- int | map[int]byte | map[Alias]uint8 | map[byte]int | Box[int] | Box[Alias] | Box[byte]
  Slice[int] | func(int) | func(x Alias) | func() int | func() (x int) | func([]int) | func(...int)
  func(int, int) | func(x, y int) | func(int) int | struct\{ x int } | struct\{ x Alias }
  struct\{ y int } | struct\{} | any | interface\{} | interface\{ Error() string }
  interface\{ error } | interface\{ a(); b() } | interface\{ b(); a() } | interface\{ a() }
  """

test "signatures match just when Go says so, and a type parameter can stand for any part" {
  set_time_limit(120s)
  types = spellings.replace("\n", " | ").split_text(" | ").list()
  var text = `
    import "m/other"
    type ( Alias = int; Named int; Error = error; Box[T any] struct{}; Slice[T any] = []T )

    `

  for i, spelling in types {
    generic = spelling.replace("(int", "(P").replace("]int", "]P").replace("[int", "[P")
    text.add("type I{i} interface\{ M({spelling}) }\n")
    text.add("type T{i} int; func (T{i}) M({spelling}) \{}\n")
    text.add("type G{i}[P comparable] int; func (G{i}[P]) M({generic}) \{}\n")
  }

  text.add("-- other/other.go --\npackage other\ntype Named int\n")
  for i in 0..types.size {
    for j in 0..types.size { text.add(question("q{i}_{j}", "T{i}", "I{j}", [])) }
  }

  survey = survey_of(module_of(text))
  expect survey.problems.first_where(problem => problem.compilation.package == "m") == none
  for i, has in types {
    for j, needs in types {
      is_same = go_answer(survey, "q{i}_{j}") is not none
      expect (has, needs, our_answer(survey, "T{i}", "I{j}") is not none) == (has, needs, is_same)
      if is_same { expect our_answer(survey, "G{i}", "I{j}") is not none }
    }
  }
}

type Element = own_method | from_outside | earlier_interface
type Elements = List<Element> where it.size <= 3

// Whether Go says that T implements each of the interfaces I0, I1 and so on.
fn go_answers(files: [Source], count: Int) -> List<Bool> {
  questions = module_of(List.filled_by(count, i => question("q{i}", "T", "I{i}", [])).join(""))
  survey = survey_of(files + questions[2..])
  List.filled_by(count, i => go_answer(survey, "q{i}") is not none)
}

test "however interfaces get a method, renaming it changes no type assertion's answer" (
  interfaces: [Elements; 3],
) {
  set_time_limit(120s)
  var text = "import \"io\"\nvar _ io.Writer\ntype T int\nfunc (T) Write([]byte) \{}\n"
  for i, elements in interfaces {
    var lines = Set<Text>()
    for element in elements {
      lines.add(match element {
        :own_method => "Write([]byte)"
        :from_outside => "io.Writer"
        :earlier_interface => if i == 0 { "any" } else { "I{i - 1}" }
      })
    }

    text.add("type I{i} interface\{ m{i}(); {lines.keys().join("; ")} }\n")
    text.add("func (T) m{i}() \{}\nvar _ = any(T(0)).(I{i})\n")
  }

  for plan in accepted_plans(text, "Write", "Put") {
    expect go_answers(plan.after.files, interfaces.size) == [true, true, true]
  }
}
