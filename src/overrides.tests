// Tests of declarations that hide another in only some builds.
import ./constraints { builds_for, holds, tagged }
import ./helpers { expect_renamed, module_of, refusal_of, summary_of, survey_of }

const users = `
  type base struct{}
  type file struct{ base }
  func (base) ‹sync›() {}
  func (base) wipe() {}
  func main() { file{}.‹sync›() }
  `

test "an override that a tag leaves out can't take a name that the embedded type has" {
  fast = "-- fast.go --\n//go:build !purego\n\npackage m\nfunc (file) «sync»() \{}"
  expect refusal_of("{users}\n{fast}", "wipe")
    == "method sync (a.go:4:13) would clash with method wipe (a.go:5:13) in m.base"
}

test "an override is renamed with the method that the other builds use" {
  start = each(
    "fast_linux.go --\npackage m",
    "fast.go --\n//go:build !purego\n\npackage m",
    "fast.go --\npackage m\nimport \"C\"",
  )

  example = "{users}\n-- {start}\nfunc (file) «sync»() \{}"
  expect_renamed(example, "flush")
  expect summary_of(example, "flush")[1..]
    == ["Also renames method sync (a.go:4:13), because the name at a.go:6:22 stands for both."]

  from_base = users.replace("(base) ‹sync›", "(base) «sync»")
  expect_renamed("{from_base}\n-- {start}\nfunc (file) ‹sync›() \{}", "flush")
}

test "a use is renamed with just the methods that it means in some build" {
  set_time_limit(120s)

  // File embeds Middle, which embeds Base. Each of File's constraints has a file of its own.
  outer = each("!purego", "cgo", "linux", "amd64", "linux | windows", "linux && !purego | darwin")
    .split_text(" | ")
    .list()

  middle = each("freebsd", "linux || darwin", "!windows", "!other")
  (start, user) = each(
    ("p/use.go --\npackage p", "any"),
    ("p/use_test.go --\npackage p_test\nimport . \"m/p\"", "any"),
    ("q/use_arm64.go --\npackage q\nimport . \"m/p\"", "arm64"),
    ("q/use.go --\npackage q\nimport (. \"m/p\"; \"syscall\")\nvar _ = syscall.Kill", "!windows"),
  )

  meant = builds_for(user).map(build => {
    if outer.any(constraint => holds(constraint, build)) { return "File" }
    if holds(middle, build) { "Middle" } else { "Base" }
  })

  var example = "-- {start}\nvar _ = File\{}.«Sync»\n-- p/types.go --\npackage p\n"
  example.add("type File struct\{ Middle }; type Middle struct\{ *Base }; type Base int\n")
  example.add(method_of("Base", meant))
  example.add(tagged("p/middle.go", middle, method_of("Middle", meant), package: "p"))
  for i, constraint in outer {
    example.add(tagged("p/outer{i}.go", constraint, method_of("File", meant), package: "p"))
  }

  expect_renamed(example, "Flush")
}

fn method_of(owner: Str, renamed: [Str]) -> Text {
  "func ({owner}) {if renamed.has(owner) { "‹Sync›" } else { "Sync" }}() \{}\n"
}

test "whatever an override hides follows it, however it's reached" {
  (types, receiver) = each(
    (`type base struct{ ‹sync› func() }; type file struct{ base }; var _ = file{}.‹sync›`, "file"),
    (`type base interface{ ‹sync›() }; type file struct{ base }; var _ = file.‹sync›`, "file"),
    (`#; type file[T any] struct{ base }; var _ = file[int].‹sync›`, "file[T]"),
    (`#; type file struct{ base }; type alias = file; var _ = new(alias).‹sync›`, "*alias"),
    (`#; type inner struct{ base }; type file inner; var _ = file.‹sync›`, "file"),
    (`#; type near int; type far struct{ base }; var _ = struct{ near; far }.‹sync›`, "near"),
    (
      `#; type file struct{ base; both }; type both interface{ n() }; type I interface{ both; ‹sync›() }`,
      "file",
    ),
  )

  code = types.replace("#", `type base int; func (base) ‹sync›() {}`)
  fast = tagged(
    "p/fast.go",
    each("linux", "!purego", "cgo"),
    "func ({receiver}) «sync»() \{}",
    package: "p",
  )
  expect_renamed("-- p/p.go --\npackage p\n{code}\n{fast}", "flush")
}

test "a module that only compiles on this machine is tried here without the override" {
  example = """
    import "syscall"
    {users}
    var _ = syscall.Gettid
    -- fast_linux.go --
    {each("//go:build !purego\n\npackage m", "package m\nimport \"C\"")}
    func (file) «sync»() \{}
    """

  expect_renamed(example, "flush")
}

test "a struct with no name counts, in a file with a tag" {
  example = `
    type base int; type near int; type far struct{ base }
    func (base) ‹sync›() {}
    -- fast_linux.go --
    package m
    func (near) «sync»() {}
    -- use.go --
    //go:build extra

    package m
    var _ = struct{ near; far }.‹sync›
    `

  expect_renamed(example, "flush")
}

test "a new name can't capture a use in a build that lacks the override" {
  example = `
    type base int; type middle struct{ base }; type file struct{ middle }
    func (base) sync() {}
    var _ = file{}.sync
    -- fast_linux.go --
    package m
    func (file) sync() {}
    -- wipe.go --
    //go:build linux || darwin

    package m
    func (middle) «wipe»() {}
    `

  expect refusal_of(example, "sync")
    == "sync at a.go:4:16 would refer to method wipe (wipe.go:4:15), and not to method sync (a.go:3:13)"
}

test "a new name that only some builds override can't change an assertion in the others" {
  example = `
    type base int; type file struct{ base }
    func (base) «wipe»() {}
    func (file) open() {}
    var _ = any(file{}).(interface{ open(); sync() })
    -- fast_linux.go --
    package m
    func (file) sync() {}
    `

  expect refusal_of(example, "sync")?.starts_with("m.file would start to implement") == true
}

test "a method that overrides nothing adds no build" {
  fast =
    tagged("p/fast.go", each("linux", "!purego", "cgo"), "func (file) flush() \{}", package: "p")
  types = "-- p/p.go --\npackage p\n{users.replace("‹sync›", "sync")}"
  expect survey_of(module_of("{types}\n{fast}")).builds.size == 1
}

test "a name that hides a built-in one in only some builds isn't renamed without it" {
  fast = tagged(
    "p/fast.go",
    each("linux", "!purego", "cgo"),
    "func «min»(a, b int) int \{ return a }",
    package: "p",
  )
  expect refusal_of("-- p/p.go --\npackage p\nvar _ = min(1, 2)\n{fast}", "least")
    == "it would have to reach outside the module, to the built-in function min, because the name at p/p.go:2:9 stands for both"
}

test "nor is one that a file's name keeps to one system" {
  fast = "-- fast_linux.go --\npackage m\nfunc «min»(a, b int) int \{ return a }"
  expect refusal_of("var Least = min(1, 2)\n{fast}", "smaller")
    == "it would have to reach outside the module, to the built-in function min, because the name at a.go:2:13 stands for both"
}

// A package that uses cgo can't take a built-in name at all.
test "a built-in name can be given up or taken if no use means both" {
  own = tagged(
    "p/fast.go",
    each("linux", "!purego"),
    "func «#»(a, b int) int \{ return ‹#›(b, a) }",
    package: "p",
  )
  (from, to) = each(("min", "least"), ("least", "min"))
  expect_renamed("-- p/p.go --\npackage p\nvar _ = max(1, 2)\n{own.replace("#", from)}", to)
}
