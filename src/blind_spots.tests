import server/scenarios { run_command }
import ./helpers { accepted_plans, expect_renamed, refusal_of }
import ./main { refusal, with_files }

test "a file that never compiles can't have the old name or the new one" {
  (broken, word) =
    each(("var _ = missing + x", "x"), ("var _ = missing + y", "y"), ("} } not Go at all x", "x"))
  expect refusal_of("var «x» int\n-- b_plan9.go --\npackage m\n{broken}", "y")
    == "{word} at b_plan9.go:2:19 can't be checked, because no build was found in which its file compiles"
}

test "such a file is only in the way of names that it could reach" {
  broken = "-- p/p_plan9.go --\npackage p\nvar _ = missing + x + m.X"
  expect_renamed("var «x» int\n{broken}", "y")
  expect_renamed("func f(«X» int) \{}\n{broken}", "Y")
  expect refusal_of("var «X» int\n{broken}", "Y")?.starts_with("X at p/p_plan9.go:2:25 can't")
    == true
}

test "a cgo file is renamed, apart from what depends on C's types" {
  example = `
    // #include <fcntl.h>
    import "C"
    type File struct{ fd C.int }
    func «open»(name *C.char) File { return File{fd: C.open(name, 0)} }
    var _ = ‹open›(nil)
    `

  expect_renamed(example, "start")
  expect refusal_of("import \"C\"\ntype S struct\{ «size» int }\nvar _ = C.stat().size", "length")
    == "size at a.go:4:18 can't be checked, because its meaning depends on C code"
}

test "a name in a directive keeps its spelling" {
  expect refusal_of("import \"C\"\n//export sum\nfunc «sum»() \{}", "add")
    == "sum at a.go:3:10 is in assembly or a directive, which can't be checked"

  linker = "-- p/p.go --\npackage p\nimport _ \"unsafe\"\n//go:linkname total m.sum\nfunc total()"
  expect refusal_of("func «sum»() \{}\n{linker}", "add")
    == "sum at p/p.go:3:23 is in assembly or a directive, which can't be checked"
}

test "a name in assembly keeps its spelling" {
  assembly = "-- a_arm64.s --\nTEXT ·sum(SB), $0\nMOVD Point_x(R0), R1\nMOVD $const_limit, R2"
  code = each(
    "func «sum»()",
    `type Point struct{ «x» int }`,
    `type «Point» struct{}`,
    "const «limit» = 1",
  )
  expect refusal_of("{code}\n{assembly}", "other")?.contains("is in assembly") == true
  expect_renamed("func f(«sum» int) \{}\n{assembly}", "other")
}

test "a name in a header that assembly includes keeps its spelling" with scenarios {
  with_files("type Base struct\{}\ntype User struct\{ Base }", () => {
    scenarios.write_file("m/a_amd64.s", "#include \"textflag.h\"\n#include \"load.h\"\nLOAD\n")
    scenarios.write_file("m/load.h", "#define LOAD MOVQ $User__size, AX\n")
    reason = "User__size at load.h:1:20 is in assembly or a directive, which can't be checked"
    expect run_command("m a.go:3:6 Account") == refusal(reason)
  })
}

test "a variable can't take the name of one that only assembly declares" {
  assembly = "-- a_amd64.s --\nDATA ·table(SB)/8, $42\nGLOBL ·table(SB), NOPTR, $8"
  expect refusal_of("var «count» int64\n{assembly}", "table")
    == "table at a_amd64.s:1:8 is in assembly or a directive, which can't be checked"
}

test "no rename takes a symbol from the linker or gives it one" {
  mention = each(
    "-- a_arm64.s --\nCALL ·sum(SB)",
    "-- p/p_arm64.s --\nCALL m·sum(SB)",
    "-- p/p.go --\npackage p\nimport _ \"unsafe\"\n//go:linkname total m.sum\nfunc total() \{}",
  )

  (keyword, rest) = each(("func", "() \{}"), ("var", " int"))
  (from, to) = each(("sum", "other"), ("other", "sum"))
  expect refusal_of("{keyword} «{from}»{rest}\n{mention}", to)?.contains("is in assembly") == true

  // A field is no symbol.
  expect_renamed("type S struct\{ «other» int }\n{mention}", "sum")
}

test "a Go variable named C isn't taken for cgo's" {
  broken = "-- b_plan9.go --\npackage m\nvar _ = missing + C.size"
  expect refusal_of("var C struct\{ «size» int }\n{broken}", "length")
    == "size at b_plan9.go:2:21 can't be checked, because no build was found in which its file compiles"
}

test "wherever a field is used and however it's reached, that use is renamed or else none is" {
  types = "type S struct\{ Size int; C *S }\nvar V, C S"
  (path, start) = each(
    ("p/p.go", "package p"),
    ("p/p_test.go", "package p_test"),
    ("p/p_plan9.go", "package p"),
    ("p/gen.go", "//go:build ignore\n\npackage main"),
    ("p/p_plan9.go", "package p\nimport _ \"missing\""),
    ("p/p.go", "package p\nimport \"C\""),
    ("vendor/example.com/lib/lib.go", "package lib"),
  )

  (declaration, use) = each(
    ("", "m.V.Size"),
    ("", "m.C.Size"),
    ("", "m.V.C.Size"),
    ("", "m.S\{Size: 1}"),
    ("C := m.V;", "C.Size"),
  )

  // With cgo, nothing is known about an expression that starts in C.
  body = if start.ends_with("\"C\"") {
    "_ = m.V; _ = C.f().C.Size"
  } else {
    "{declaration} _ = {use}"
  }

  text = "{types}\n-- {path} --\n{start}\nimport \"m\"\nfunc f() \{ {body} }"
  for plan in accepted_plans(text, "Size", "Length") {
    expect not plan.after.files.any(file => file.bytes.contains("Size"))
  }
}

test "vendored code is in the way just if its imports lead back to the module" {
  (imported, is_in_the_way) =
    each(("m", true), ("example.com/near", true), ("example.com/far", false))
  example = """
    var V struct\{ «Size» int }
    -- vendor/example.com/lib/lib.go --
    package lib
    var _ = value.{each("Size", "Length")}
    -- vendor/example.com/lib/value.go --
    package lib
    import other "{imported}"
    var value = other.V
    -- vendor/example.com/near/near.go --
    package near
    import "m"
    var V = m.V
    -- vendor/example.com/far/far.go --
    package far
    var V struct\{ Size, Length int }
    """

  expect (refusal_of(example, "Length") is not none) == is_in_the_way
}

test "a package that uses cgo can't declare a name that cgo's own code needs" {
  expect refusal_of("import \"C\"\nvar «x» int", "syscall")
    == "variable x (a.go:3:5) can't be called syscall, which the code that cgo adds to its package may need"

  expect_renamed("import \"C\"\ntype S struct\{ «x» int }", "syscall")
  expect_renamed("var «x» int\n-- p/p.go --\npackage p\nimport \"C\"", "syscall")
}
