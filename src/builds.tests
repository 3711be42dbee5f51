// Tests of the builds that src/loader chooses, for a module's platforms and tags.
import ./constraints { builds_for }
import ./helpers { expect_renamed, refusal_of }

test "a function is renamed along with its stand-in for builds without cgo" {
  example = `
    var _ = «speed»()
    -- fast.go --
    package m
    import "C"
    func ‹speed›() int { return 2 }
    -- slow.go --
    //go:build !cgo

    package m
    func ‹speed›() int { return 1 }
    `

  expect_renamed(example, "rate")
}

test "a package whose own name ends in _test has its tests inside it" {
  example = `
    -- e2e/doc.go --
    package e2e_test
    var «port» int
    -- e2e/run_test.go --
    package e2e_test
    var _ = ‹port›
    `

  expect_renamed(example, "number")
}

test "a function is renamed on each system that a processor's file is built for" {
  example = `
    -- a_arm64.go --
    package m
    var _ = «open»()
    -- os_darwin.go --
    package m
    func ‹open›() int { return 1 }
    -- os_linux.go --
    package m
    func ‹open›() int { return 2 }
    `

  expect_renamed(example, "start")
}

test "a file for every other system is checked on one where it compiles" {
  example = `
    type Buffer struct{}
    func (Buffer) «Write»([]byte) {}
    -- other.go --
    //go:build !linux

    package m
    import ("io"; "syscall")
    func stop() { syscall.Kill(); io.Copy(Buffer{}) }
    `

  expect refusal_of(example, "Put")?.ends_with("(in the build for darwin/arm64)") == true
}

test "a use is renamed with just the declarations that it can be built with" {
  set_time_limit(120s)
  user = each("arm64", "!amd64", "extra", "!linux", "darwin && extra", "!windows && arm64")
  declarers = each(
    "linux | darwin | windows",
    "linux | !linux",
    "amd64 | arm64",
    "extra | !extra",
    "linux && amd64 | linux && arm64 | darwin && arm64 | freebsd && amd64",
  )

  (folder, header) = each(("p", "package p"), ("q", "package q\nimport . \"m/between\""))
  var example = "-- {folder}/use.go --\n//go:build {user}\n\n{header}\nvar _ = Handle.«Size»\n"
  example.add("-- between/b.go --\npackage between\nimport \"m/p\"\nvar Handle = p.Handle\n")
  for i, constraint in declarers.split_text(" | ").list() {
    name = if builds_for("{user} && {constraint}").is_empty() { "Size" } else { "‹Size›" }
    example.add("-- p/d{i}.go --\n//go:build {constraint}\n\npackage p\n")

    // This one doesn't compile on Windows, which is the first system that it's meant for.
    if constraint == "!linux" { example.add("import \"syscall\"\nvar _ = syscall.Kill\n") }

    // Types of one name would be linked as versions, whichever builds were tried.
    example.add("type handle{i} struct\{ {name} int }\nvar Handle handle{i}\n")
  }

  expect_renamed(example, "Length")
}

test "a generic function's type assertion counts in every build" {
  example = `
    -- p/p.go --
    package p
    func Is[T any](x any) bool { _, ok := x.(T); return ok }
    -- b_plan9.go --
    package m
    import "m/p"
    type I interface{ n() }
    type T int
    func (T) «m»() {}
    var _ = p.Is[I](T(0))
    `

  expect refusal_of(example, "n")
    == "m.T would start to implement m.I, which code asks for at run time"
}

test "a field can't clash with one that the library only has on another platform" {
  example = `
    import "syscall"
    type Options struct{ «Quiet» bool }
    type Process struct{ Options; syscall.SysProcAttr }
    var _ = Process{}.Quiet
    -- p/p_windows.go --
    package p
    `

  expect refusal_of(example, "HideWindow")
    == "Quiet at a.go:5:19 would be ambiguous between field Quiet (a.go:3:22) and field HideWindow of package syscall"
}

test "skipping the packages that an earlier build has compiled changes no answer" {
  (library, user) = each(
    ("func Use[T any](x any) \{ _ = x.(T) }", "var _ = p.Use[I]"),
    ("func Use[T any]() any \{ return new(T) }", "var _ = p.Use[I]"),
    ("func Use[T any]() \{}", "var _ = p.Use[I]"),
    ("type Use[T any] int; func (Use[T]) f(x any) \{ _ = x.(T) }", "var _ p.Use[I]"),
    ("func Use(x any) \{ _ = x.(interface\{ HideWindow() }) }", "var _ = p.Use"),
    ("import \"syscall\"; type Use = syscall.SysProcAttr", "var _ = struct\{ T; p.Use }.Quiet"),
    ("import \"syscall\"; type Use (syscall.SysProcAttr)", "var _ = struct\{ T; p.Use }.Quiet"),
    (
      "import s \"syscall\"; type Use struct\{ *s.SysProcAttr }",
      "var _ = struct\{ U; p.Use }.Quiet",
    ),
    ("import . \"syscall\"; type Use struct\{ SysProcAttr }", "var _ = struct\{ U; p.Use }.Quiet"),
  )

  example = """
    -- p/p.go --
    package p
    {library}
    -- q/{each("q.go", "q_windows.go", "q_windows_test.go")} --
    package q
    import "m/p"
    type I interface\{ HideWindow() }
    type T int
    type U struct\{ T }
    func (T) «Quiet»() \{}
    {user}
    -- r/r_windows.go --
    package r
    """

  // An empty file makes p a new package on windows, along with whatever imports it.
  unskipped = "{example}\n-- p/empty_windows.go --\npackage p"
  expect refusal_of(example, "HideWindow") == refusal_of(unskipped, "HideWindow")
}
