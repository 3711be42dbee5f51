import ./helpers { module_of, survey_of }

// Says where each use at this line and column of a.go is declared.
fn declared_at(text: Str, line: Int, column: Int) -> List<Text> {
  files = module_of(text)
  survey = survey_of(files)
  expect survey.problems.is_empty()
  offset = files[1].offset_of(line, column) else panic("the test names a real position")
  survey.uses_at(Place { file: 1, offset }).map(use => {
    declaration = survey.declarations[use.declaration]
    :identifier(id) = declaration.origin else return "{declaration.kind} of {declaration.package}"
    place = survey.identifiers[id]
    "{declaration.kind} at {files[place.file].position_of(place.offset)}"
  })
}

fn first_problem(files: [Source]) -> Text? {
  survey = survey_of(files)
  problem = try survey.problems.first()
  "{files[problem.place.file].position_of(problem.place.offset)}: {problem.message}"
}

test "a use leads to its declaration, in any package" {
  text = `
    import ("fmt"; "m/p")
    var text = fmt.Sprint(p.Limit)
    -- p/p.go --
    package p
    const Limit = 1
    `

  expect declared_at(text, 3, each(25..=29)) == ["constant at p/p.go:2:7"]
  expect declared_at(text, 3, 16) == ["function of fmt"]
  expect declared_at(text, 3, 12) == ["import_name of m"]
  expect declared_at(text, 3, 30).is_empty()
}

test "an embedded field is also a use of its type" {
  expect declared_at(`type T int; type S struct{ *T }`, 2, 29)
    == ["field at a.go:2:29", "type_name at a.go:2:6"]
}

test "a type switch declares one variable for all of its clauses" {
  text = `
    func f(y any) {
      switch x := y.(type) {
      case int: _ = x
      case bool: _ = x
      }
    }
    `

  (line, column) = each((3, 10), (4, 17), (5, 18))
  expect declared_at(text, line, column) == ["variable at a.go:3:10"]
}

test "errors are reported with their places" {
  expect first_problem(module_of("var x = y")) == "a.go:2:9: undefined: y"
  expect first_problem(module_of("var = 1")) == "a.go:2:5: expected 'IDENT', found '='"
  expect first_problem(module_of(`import _ "m"`)) == "a.go:2:10: could not import m (import cycle)"
  expect first_problem(module_of("-- b.go --")) == "b.go:1:1: expected 'package', found 'EOF'"
  expect first_problem([Source { path: "go.mod", bytes: [] }])
    == "go.mod:1:1: missing module declaration"
}

test "a skipped file isn't compiled, and only its exported names are reported" {
  skipped = "package d\nimport \"m\"\n//go:linkname x m.x\nvar x = m.A + m.A + B +"
  survey = survey_of(module_of("-- _d.go --\n{skipped}"))
  expect survey.mentions.map(word => word.text) == ["A", "B"]
  expect survey.identifiers.all(place => place.file == 1) and survey.problems.is_empty()
  expect survey.unchecked_words.is_empty() and survey.linker_words.is_empty()
}

test "each unnamed struct is reported once, with whether it's asserted" {
  text = `
    type Named struct{ a int }
    var _ struct{ b struct{} }
    func is[T any](v any) { _ = v.([]T) }
    var _ = is[struct{ c int }]
    -- a_windows.go --
    package m
    `

  survey = survey_of(module_of(text))
  found = survey.unnamed_structs.map(unnamed => {
    field = survey.types[unnamed.type_id].parts[0].member else panic("a struct's parts are fields")
    "{survey.declarations[field].name} {unnamed.is_asserted}"
  })

  expect found == ["b false", "c true"]
}

test "a comment is reported with the declarations that it belongs to" {
  // Each comment lists its owners.
  text = `
    import "io" //
    // A B
    var A, B int // A B
    //
    const (
      // C
      C = 1 // C
    ) //
    // T
    type T[P any] struct { //
      // x y
      x, y int // x y
      *io.File // File
      *T[io.Info] // T
    } // T
    type I interface {
      // M
      M() // M
      io.Writer //
    }
    //

    // f
    func f(
      //
      p int, //
    ) { //
      //
      type local struct {
        z int // z
      }
    } // f
    func g() {}; func (T[P]) h() {} /* h */
    //
    `

  survey = survey_of(module_of(text), with_docs: true)
  expect survey.comments.size == 27 and survey_of(module_of(text)).comments.is_empty()
  for comment in survey.comments {
    expect comment.owners.map(id => survey.declarations[id].name).join(" ")
      == comment.lines[0].text.trim_chars(ascii_set("/* "))
  }
}

test "each line of a comment is reported with what it does" {
  // Each line names its purpose.
  text = `
    // prose
    import "io"
    // int preamble;
    import "C"
    // go:generate prose
    //go:generate directive
    //Note:prose
    //lint:ignore directive
    //line directive.go:1
    var _ /*line directive.go:1:1*/ io.File
    func Example() {
      // Output: prose
    }
    -- b.go --
    package m
    // prose
    import (
      /* int preamble; */
      "C"
    )
    -- a_test.go --
    // +build !directive

    package m
    func Example_one() {
      // Output: prose

      // unordered output:
      // more output
    } // prose
    func Example_two() { /* prose */ }
    func helper() { /* Output: prose */ }
    `

  lines = survey_of(module_of(text), with_docs: true).comments.flat_map(comment => comment.lines)
  expect lines.size == 18
  for line in lines { expect line.text.contains(line.purpose.name) }
}

test "a link is reported with what each of its parts refers to in the module" {
  text = `
    import q "m/p"
    // [*q.T.x] [m/p.T] [m.f] [io.Reader] [example.com/x.Y] [missing] map[f]int
    func f(q.T) {}
    -- p/p.go --
    package p
    type T struct{ x int }
    `

  survey = survey_of(module_of(text), with_docs: true)
  source = module_of(text)[1].bytes
  found = survey.comments[0].links.map(link => {
    parts = link.parts.map(
      part => "{part.offset - link.start} {survey.declarations[part.declaration].kind}"
    )
    "{source[link.start..link.end].utf8_lossy()}: {parts.sorted().join(", ")}"
  })

  expect found == [
    "q.T.x: 0 import_name, 2 type_name, 4 field",
    "m/p.T: 4 type_name",
    "m.f: 2 function",
    "io.Reader: ",
    "example.com/x.Y: ",
  ]
}
