// Tests of the builds that src/loader chooses, for a module's platforms and tags.
import ./examples { expect_renamed, refusal_of }

test "a function is renamed along with its stand-in for builds without cgo" {
  example = `
    var _ = «speed»()
    -- fast.go --
    package m
    import "C"
    func ‹speed›() int { return 2 }
    -- slow.go --
    //go:build !cgo

    package m
    func ‹speed›() int { return 1 }
    `

  expect_renamed(example, "rate")
}

test "a package whose own name ends in _test has its tests inside it" {
  example = `
    -- e2e/doc.go --
    package e2e_test
    var «port» int
    -- e2e/run_test.go --
    package e2e_test
    var _ = ‹port›
    `

  expect_renamed(example, "number")
}

test "a function is renamed on each system that a processor's file is built for" {
  example = `
    -- a_arm64.go --
    package m
    var _ = «open»()
    -- os_darwin.go --
    package m
    func ‹open›() int { return 1 }
    -- os_linux.go --
    package m
    func ‹open›() int { return 2 }
    `

  expect_renamed(example, "start")
}

test "a file for every other system is checked on one where it compiles" {
  example = `
    type Buffer struct{}
    func (Buffer) «Write»([]byte) {}
    -- other.go --
    //go:build !linux

    package m
    import ("io"; "syscall")
    func stop() { syscall.Kill(); io.Copy(Buffer{}) }
    `

  expect refusal_of(example, "Put")?.ends_with("(in the build for darwin/arm64)") == true
}
