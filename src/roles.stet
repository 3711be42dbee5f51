// Go and `go test` call some functions because of their names. Nothing in the source uses those, so
// only this check notices if one would stop being called, or start to be.
import unicode
import ./renames { Program, Rename }

table Role    | noun: Str {
  initializer | "an initializer"
  entry_point | "the program's entry point"
  test_main   | "the tests' entry point"
  test_case   | "a test"
  benchmark   | "a benchmark"
  fuzz_test   | "a fuzz test"
  example     | "an example"
}

fn role(function: Str, package_name: Str, path: Str) -> Role? {
  if function == "init" { return :initializer }
  if function == "main" and package_name == "main" { return :entry_point }
  if not path.ends_with("_test.go") { return none }
  if function == "TestMain" { return :test_main }
  if has_prefix_word(function, "Test") { return :test_case }
  if has_prefix_word(function, "Benchmark") { return :benchmark }
  if has_prefix_word(function, "Fuzz") { return :fuzz_test }
  if has_prefix_word(function, "Example") { return :example }
  none
}

// TestSum is a test, and so is Test_sum, but Testimony isn't.
fn has_prefix_word(name: Str, prefix: Str) -> Bool {
  rest = name.strip_prefix(prefix) else return false
  next = rest.char_list().first() else return true
  unicode.category(next) != :lowercase_letter
}

pub fn obstacle(program: Program, rename: Rename) -> Text? {
  for use in rename.uses(program.survey) {
    declaration = program.survey.declarations[use.declaration]
    if declaration.kind != :function or declaration.origin != :identifier(use.identifier) {
      continue
    }

    file = program.survey.identifiers[use.identifier].file
    package = program.survey.packages[file] else panic("a file that has uses is in a package")
    was = role(rename.from.text, package.name, program.files[file].path)
    now = role(rename.to.text, package.name, program.files[file].path)
    if was == now { continue }
    subject = program.describe(use.declaration)
    if was is some(lost) { return "{subject} would no longer be {lost.noun}" }
    if now is some(gained) { return "{subject} would become {gained.noun}" }
  }

  none
}
