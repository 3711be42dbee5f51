import ./helpers { expect_documented, expect_renamed, summary_of }

test "each kind of declaration brings its own comments along, but only with --docs" {
  example = each(
    "// #\nvar «old» int // #",
    "// #\nconst other, «old» = 1, 2 /* # */",
    "// old\nconst (\n// #\n«old» = 1 // #\n) // old",
    "// old\n\n// #\ntype «old» struct \{ // old\n} // #",
    "// #\nfunc «old»() \{ /* old */ } // #\n// old",
    "type T int\n// #\nfunc (T) «old»() \{} // #",
    "// old\ntype T interface \{\n// #\n«old»() // #\n}",
    "func f() \{ var _ struct \{\n// #\n«old» int // #\n} }",
    "type «old» int\ntype T struct \{\n// #\n*‹old› // #\n}",
    "func f() \{\n// old\nconst «old» = 1 // old\n}",
    "// old\nfunc f(\n// old\n«old» int, // old\n) \{}",
  )

  expect_documented(example.replace("#", "‹old›"), "fresh")
  expect_renamed(example.replace("#", "old"), "fresh")
}

test "a name in lower case only changes as a comment's subject" {
  comment = each(
    "// ‹list› is a †list, or a list.",
    "//‹list›'s items",
    "/*\n * ‹list›\r\n * †list */",
    "// A ‹list›",
    "// An\n// ‹list›",
    "/* The\t‹list› */",
    "//go:generate x\n// The ‹list›",
    "// the †list",
    "// A. †list",
    "// A long †list",
    "// The A †list",
    "// -†list",
    "// lists list_ list2 élist listé",
  )

  expect_documented("{comment}\nvar «list» int", "queue")
}

test "a name with a capital also changes after any white space" {
  comment = each(
    "// See ‹toDo›, ‹toDo›'s and\t‹toDo›.x",
    "/* Größe\r\n‹toDo›\r\n\r\n‹toDo›*/",
    "// See\r\n// ‹toDo›\u{a0}‹toDo›",
    "// See x.†toDo, *toDo, (toDo) and ‹toDo›",
    "// See toDos _toDo toDo2 étoDo toDoé",
    "// See\n//†toDo",
  )

  expect_documented("{comment}\nvar «toDo» int", "x")
}

test "a name may be an article itself" {
  expect_documented("type A int\ntype T struct \{\n«A» A // ‹A› is an †A\n}", "B")
}

test "a name that its own package keeps only changes as a comment's subject" {
  example = `
    type Kinded interface {
      // ‹Kind› returns a †Kind.
      «Kind»() // The ‹Kind› of a †Kind.
    }
    -- a_windows.go --
    package m
    // Kind is a Kind.
    type Kind int
    -- a_test.go --
    package m_test
    type T int
    // ‹Kind› is T's ‹Kind›.
    func (T) ‹Kind›() {}
    `

  expect_documented(example, "Sort")
}

test "a directive stays with a warning, and the rest of its comment follows" {
  directive = each("//go:generate x", "//go:embed", "//nolint:all //", "//extern")
  expect_documented("// ‹Old›\n{directive} †Old Old\n// See ‹Old›.\nvar «Old» int", "New")
  expect_documented("//line †Old.go:1\nvar «Old» int /*line †Old.go:1:1*/", "New")
}

test "any other directive gets a warning if it could be about the name" {
  exported =
    "//go:generate x -type=†Old\n\ntype «Old» int\n-- p/p.go --\n//go:generate x †Old\npackage p"
  expect_documented(exported, "New")
  private = "//go:generate x †generate\n\ntype «generate» int\n-- p/p.go --\n//go:generate x generate\npackage p"
  expect_documented(private, "fresh")
  expect_documented("//go:generate x\nfunc f(«x» int) \{}", "y")
}

test "another build's version follows, unless its file never compiles" {
  example = `
    -- a_linux.go --
    package m
    // ‹Open› is for Linux.
    func «Open»() {}
    -- a_windows.go --
    package m
    // ‹Open› is for Windows.
    func ‹Open›() {}
    -- a_plan9.go --
    package m
    // Open is missing.
    //go:generate x Open
    var _ = missing
    `

  expect_documented(example, "Start")
}

test "a link follows only where go doc would see one" {
  comment = each(
    "// [‹Key›], ([*‹Key›]), [m.‹Key›]'s and [*m.‹Key›.n].",
    "//[‹Key›]\r\n// “[‹Key›.n]”\r\n/*[‹Key›]*/",
    "/*\r\né\r\n[‹Key›]\r\n*/",
    "/* See [‹Key›],\n   and [‹Key›.gone]. */",
    "// These:\n//   - [‹Key›]\n//     and [‹Key›]",
    "// Key map[Key]int [Key]int x[Key] [Key]+1 `[Key]` [**Key] [ Key ] [Key.] [.Key] [Key.n.n.n]",
    "// Usage:\n//\n//\tcommand [Key]\n//\n// # A [Key]\n//\n// [‹Key›]",
    "// [Key] isn't [m.‹Key›].\n//\n// [Key]: https://example.com/Key",
    "// [‹Key›]\n//go:generate x [†Key]\n// [‹Key›]",
    "_ = \"// [Key]\"",
  )

  expect_documented("type «Key» struct\{ n int }\nfunc f() \{\n{comment}\n}", "Name")
}

test "a link's package is an import of its file, its own, or a full path" {
  example = `
    // [store.Open] [m/p.v2.‹Open›] [m.Open] [Open] [x.com/m/p.v2.Open]
    -- p.v2/p.go --
    // [‹Open›] [store.‹Open›] [m/p.v2.‹Open›] [v2.Open]
    package store
    // [os.Open] [x.com/Open.Open] [m/q.Open]
    func «Open»() {}
    -- p.v2/p_test.go --
    package store_test
    import "m/p.v2"
    var _ = store.‹Open› // [store.‹Open›] [Open] [store_test.Open]
    -- q/alias.go --
    package store
    import db "m/p.v2"
    func Open() { db.‹Open›() } // [db.‹Open›] [store.Open] [Open]
    -- q/other.go --
    package store // [db.Open]
    -- r/dot.go --
    package r
    import . "m/p.v2"
    var _ = ‹Open› // [‹Open›] [r.Open]
    -- _skipped.go --
    package m // [m/p.v2.Open]
    -- vendor/lib/lib.go --
    package lib // [m/p.v2.Open]
    `

  expect_documented(example, "Start")
}

test "an import's name follows in the links of its file" {
  example = `
    import «in» "io"
    var _ ‹in›.File // [‹in›.File.Name] [*‹in›.Writer] [in]
    -- b.go --
    package m
    import in "io"
    var _ in.File // [in.File]
    `

  expect_documented(example, "stream")
}

test "a link finds a member as a selector does" {
  example = `
    type Base[T any] struct{ «size» T }
    type Outer struct{ *Base[int] }
    type Alias = Outer
    type Copy Base[int]
    type Hiding struct{ Outer; size int }
    type Other struct{ size bool }
    type Torn struct{ Copy; Other }
    var size, value Outer
    // [Base.‹size›] [Outer.‹size›] [m.Alias.‹size›] [Copy.‹size›]
    // [Hiding.size] [Other.size] [Torn.size] [value.size] [size] [m.size]
    -- p/p.go --
    package p // [m.Outer.‹size›]
    `

  expect_documented(example, "length")
  expect_documented("type «T» struct\{ *‹T› }\ntype U struct\{ T int }\n// [‹T›.‹T›] [U.T]", "V")
  expect_documented("type T struct \{\n«Size» int // [T.‹Size›], not [†Size]\n}", "Length")
  expect_documented("// [n]\nfunc f(«n» int) \{ /* [n] */ }", "count")
}

test "a link can begin with a type that's spelled like a package" {
  example = `
    type «m» struct{ next, Len int }
    func New() {}
    func Len() {}
    // [‹m›.next] [m.New] [m.Len] [m.‹m›.Len] [m.‹m›]
    `

  expect_documented(example, "node")
}

test "a link means what it does in its file's builds, or else in any" {
  example = `
    type A struct{ «Size» int }
    type B struct{ Size int }
    // [Box.‹Size›]
    -- a_linux.go --
    package m
    type Box struct{ B } // [Box.Size] [Window.‹Size›]
    -- a_windows.go --
    package m
    type Box struct{ A } // [Box.‹Size›]
    type Window struct{ A }
    `

  expect_documented(example, "Length")
}

test "each link from another package stays when its name becomes private" {
  example = `
    type «T» struct{ N int } // [‹T›.N]
    -- a_test.go --
    package m_test // [m.†T] and [m.†T.N]
    `

  expect_documented(example, "t")
}

test "cgo's preamble and an example's output keep their links" {
  example = `
    // [‹Max›]

    // enum { Max = 1 }; int table [Max];
    import "C"
    const «Max» = 1
    -- a_test.go --
    package m
    func Example() {
      // [‹Max›]

      // Output:
      // [Max]
    }
    `

  expect_documented(example, "Limit")
}

test "a word stays if the new name would make its comment do something" {
  (comment, name) = each(
    ("//# is next", each("line", "export", "extern")),
    ("/*# a.go:7*/", "line"),
    ("//#:ignore", "lint"),
  )

  expect_documented("{comment.replace("#", "†Row")}\nfunc «Row»() \{}", name)
  expect_documented("{comment.replace("#", "‹Row›")}\nfunc «Row»() \{}", "Line")
}

test "a word stays if the new name would make an example start to run" {
  start = "-- a_test.go --\npackage m\nfunc Example() \{ var _ struct \{\n«Result» int"
  expect_documented("{start} // †Result: the ‹Result›\n} }", "Output")
  expect_documented("{start} // ‹Result› is last\n} }", "Output")
  expect_documented("{start} // ‹Result›: the ‹Result›\n} /* The end. */ }", "Output")
}

test "a group's comment, a code block and a link with a URL keep an embedded type's name" {
  example = `
    // Base and its kin.
    type (
      // ‹Base› is embedded in [Top.‹Base›].
      «Base» struct{}
    )

    // Top has a [‹Base›]:
    //
    //	print [Base]
    type Top struct{ ‹Base› }

    // See [Base].
    //
    // [Base]: https://example.com/Base
    var Zero Top
    `

  expect_documented(example, "Core")
  expect summary_of(example, "Core", with_docs: true).has("Changes 3 words in comments.")
}

test "a name stays in C, and where it would make a directive, in one cgo file" {
  example = `
    // int row = 1;
    import "C"

    //†row is next
    func «row»() int { return int(C.row) }
    `

  expect_documented(example, "line")
}
