// Tests of the builds that src/loader chooses, for a module's platforms and tags.
import ./examples { expect_renamed }

test "a function is renamed along with its stand-in for builds without cgo" {
  example = `
    var _ = «speed»()
    -- fast.go --
    package m
    import "C"
    func ‹speed›() int { return 2 }
    -- slow.go --
    //go:build !cgo

    package m
    func ‹speed›() int { return 1 }
    `

  expect_renamed(example, "rate")
}

test "a package whose own name ends in _test has its tests inside it" {
  example = `
    -- e2e/doc.go --
    package e2e_test
    var «port» int
    -- e2e/run_test.go --
    package e2e_test
    var _ = ‹port›
    `

  expect_renamed(example, "number")
}
