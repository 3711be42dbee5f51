// Tests of declarations that hide another in only some builds.
import ./examples { expect_renamed, refusal_of, summary_of }

const users = `
  type base struct{}
  type file struct{ base }
  func (base) ‹sync›() {}
  func (base) wipe() {}
  func main() { file{}.‹sync›() }
  `

test "an override that a tag leaves out can't take a name that the embedded type has" {
  fast = "-- fast.go --\n//go:build !purego\n\npackage m\nfunc (file) «sync»() \{}"
  expect refusal_of("{users}\n{fast}", "wipe")
    == "method sync (a.go:4:13) would clash with method wipe (a.go:5:13) in m.base"
}

test "an override is renamed with the method that the other builds use" {
  start = each(
    "fast_linux.go --\npackage m",
    "fast.go --\n//go:build !purego\n\npackage m",
    "fast.go --\npackage m\nimport \"C\"",
  )

  example = "{users}\n-- {start}\nfunc (file) «sync»() \{}"
  expect_renamed(example, "flush")
  expect summary_of(example, "flush")[1..]
    == ["Also renames method sync (a.go:4:13), because the name at a.go:6:22 stands for both."]

  from_base = users.replace("(base) ‹sync›", "(base) «sync»")
  expect_renamed("{from_base}\n-- {start}\nfunc (file) ‹sync›() \{}", "flush")
}
