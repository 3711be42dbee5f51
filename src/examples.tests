// Helpers for writing a small Go module in a test.
import grants
import ./sources { Source }
import ./survey { Survey }

// Splits the text at lines such as "-- p/a.go --". What comes before the first of them is a.go, in
// the package m. The module's path is m too.
pub fn module_of(text: Str) -> List<Source> {
  var files: List<Source> = [
    Source { path: "go.mod", bytes: copy "module m\n\ngo 1.25\n".bytes },
    Source { path: "a.go", bytes: copy "package m\n".bytes },
  ]

  for line in text.lines() {
    if line.strip_prefix("-- ")?.strip_suffix(" --") is some(path) {
      files.push(Source { path, bytes: [] })
    } else {
      files[files.size - 1].bytes.extend("{line}\n")
    }
  }

  files
}

pub fn survey_of(files: [Source]) -> Survey { Survey.of(files, grants.readable("testdata/goroot")) }
