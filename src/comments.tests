import ./examples { expect_documented, expect_renamed }

test "each kind of declaration brings its own comments along, but only with --docs" {
  example = each(
    "// #\nvar «old» int // #",
    "// #\nconst other, «old» = 1, 2 /* # */",
    "// old\nconst (\n// #\n«old» = 1 // #\n) // old",
    "// old\n\n// #\ntype «old» struct \{ // old\n} // #",
    "// #\nfunc «old»() \{ /* old */ } // #\n// old",
    "type T int\n// #\nfunc (T) «old»() \{} // #",
    "// old\ntype T interface \{\n// #\n«old»() // #\n}",
    "func f() \{ var _ struct \{\n// #\n«old» int // #\n} }",
    "type «old» int\ntype T struct \{\n// #\n*‹old› // #\n}",
    "func f() \{\n// old\nconst «old» = 1 // old\n}",
    "// old\nfunc f(\n// old\n«old» int, // old\n) \{}",
  )

  expect_documented(example.replace("#", "‹old›"), "fresh")
  expect_renamed(example.replace("#", "old"), "fresh")
}

test "a name in lower case only changes as a comment's subject" {
  comment = each(
    "// ‹list› is a †list, or a list.",
    "//‹list›'s items",
    "/*\n * ‹list›\r\n * †list */",
    "// A ‹list›",
    "// An\n// ‹list›",
    "/* The\t‹list› */",
    "//go:generate x\n// The ‹list›",
    "// the †list",
    "// A. †list",
    "// A long †list",
    "// The A †list",
    "// -†list",
    "// lists list_ list2 élist listé",
  )

  expect_documented("{comment}\nvar «list» int", "queue")
}

test "a name with a capital also changes after any white space" {
  comment = each(
    "// See ‹toDo›, ‹toDo›'s and\t‹toDo›.x",
    "/* Größe\r\n‹toDo›\r\n\r\n‹toDo›*/",
    "// See\r\n// ‹toDo›\u{a0}‹toDo›",
    "// See x.†toDo, *toDo, (toDo) and ‹toDo›",
    "// See toDos _toDo toDo2 étoDo toDoé",
    "// See\n//†toDo",
  )

  expect_documented("{comment}\nvar «toDo» int", "x")
}

test "a name may be an article itself" {
  expect_documented("type A int\ntype T struct \{\n«A» A // ‹A› is an †A\n}", "B")
}

test "a name that its own package keeps only changes as a comment's subject" {
  example = `
    type Kinded interface {
      // ‹Kind› returns a †Kind.
      «Kind»() // The ‹Kind› of a †Kind.
    }
    -- a_windows.go --
    package m
    // Kind is a Kind.
    type Kind int
    -- a_test.go --
    package m_test
    type T int
    // ‹Kind› is T's ‹Kind›.
    func (T) ‹Kind›() {}
    `

  expect_documented(example, "Sort")
}

test "a directive stays with a warning, and the rest of its comment follows" {
  directive = each("//go:generate x", "//go:embed", "//nolint:all //", "//extern")
  expect_documented("// ‹Old›\n{directive} †Old Old\n// See ‹Old›.\nvar «Old» int", "New")
  expect_documented("//line †Old.go:1\nvar «Old» int /*line †Old.go:1:1*/", "New")
}

test "any other directive gets a warning if it could be about the name" {
  exported =
    "//go:generate x -type=†Old\n\ntype «Old» int\n-- p/p.go --\n//go:generate x †Old\npackage p"
  expect_documented(exported, "New")
  private = "//go:generate x †generate\n\ntype «generate» int\n-- p/p.go --\n//go:generate x generate\npackage p"
  expect_documented(private, "fresh")
  expect_documented("//go:generate x\nfunc f(«x» int) \{}", "y")
}

test "another build's version follows, unless its file never compiles" {
  example = `
    -- a_linux.go --
    package m
    // ‹Open› is for Linux.
    func «Open»() {}
    -- a_windows.go --
    package m
    // ‹Open› is for Windows.
    func ‹Open›() {}
    -- a_plan9.go --
    package m
    // Open is missing.
    //go:generate x Open
    var _ = missing
    `

  expect_documented(example, "Start")
}
