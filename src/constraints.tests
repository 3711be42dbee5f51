// Helpers for files that have build constraints, and a slow model of which builds those allow.

// A file for `module_of`. The constraint "cgo" is written as an import.
pub fn tagged(path: Str, constraint: Str, code: Str, package: Str = "m") -> Text {
  header = if constraint == "cgo" {
    "package {package}\nimport \"C\""
  } else {
    "//go:build {constraint}\n\npackage {package}"
  }

  "-- {path} --\n{header}\n\n{code}\n"
}

// Each build is the tags that hold in it. This leaves out those that take the tags of two files.
fn all_builds() -> List<List<Text>> {
  var builds = List<List<Text>>()
  for system in ["linux", "darwin", "windows", "freebsd"] {
    for processor in ["amd64", "arm64"] {
      for tags in ["cgo", "cgo purego", "cgo other", "cgo extra", ""] {
        builds.push("any {system} {processor} {tags}".words().map(word => "{word}"))
      }
    }
  }

  builds
}

pub fn builds_for(constraint: Str) -> List<List<Text>> {
  all_builds().filter(build => holds(constraint, build))
}

// A constraint here has no parentheses, as in "!linux && extra || darwin".
pub fn holds(constraint: Str, build: [Text]) -> Bool {
  constraint.split_text(" || ").any(choice => {
    choice.split_text(" && ").all(term => {
      build.any(tag => tag == term.trim_prefix("!")) != term.starts_with("!")
    })
  })
}
