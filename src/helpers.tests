// Helpers for writing a small Go module in a test, and for renaming something in it.
import grants
import ./planner
import ./plans { Plan }
import ./renames { Program, Refusal }
import ./requests { Request }
import ./sources { Position, Source }
import ./survey { DeclarationId, Survey }

// Splits the text at lines such as "-- p/a.go --". What comes before the first of them is a.go, in
// the package m. The module's path is m too.
pub fn module_of(text: Str) -> List<Source> {
  var files: List<Source> = [
    Source { path: "go.mod", bytes: copy "module m\n\ngo 1.25\n".bytes },
    Source { path: "a.go", bytes: copy "package m\n".bytes },
  ]

  for line in text.lines() {
    if line.strip_prefix("-- ")?.strip_suffix(" --") is some(path) {
      files.push(Source { path, bytes: [], is_skipped: sources.is_skipped(path) })
    } else {
      files[files.size - 1].bytes.extend("{line}\n")
    }
  }

  files
}

// The methods of sort.Interface. An example that has them points at Len.
pub fn sortable(receiver: Str) -> Text {
  """
    func ({receiver}) «Len»() int \{ return 0 }
    func ({receiver}) Less(i, j int) bool \{ return false }
    func ({receiver}) Swap(i, j int) \{}
    """
}

// No declaration has the empty name, so this tries just the builds that any rename would.
pub fn program_of(files: [Source], with_docs: Bool = false) -> Program {
  Program.of(files, grants.readable("testdata/goroot"), with_docs, :for_name(""))
}

pub fn survey_of(files: [Source], with_docs: Bool = false) -> Survey {
  program_of(files, with_docs).survey
}

// Points at the place where something is declared.
pub fn request_for(program: Program, id: DeclarationId, name: Str) -> Request {
  :identifier(identifier) =
    program.survey.declarations[id].origin else panic("the module declares it")

  place = program.survey.identifiers[identifier]
  Request { position: program.files[place.file].position_of(place.offset), name }
}

// An example marks each identifier that should change with ‹ and ›, or the one that the developer
// points at with « and ». A † comes before each word of a comment that should get a warning.
fn unmarked(example: Str) -> Text {
  example.replace("«", "").replace("»", "").replace("‹", "").replace("›", "").replace("†", "")
}

fn with_name(example: Str, name: Str) -> Text {
  parts = example.replace("†", "").replace("«", "‹").replace("»", "›").split_text("‹").list()
  parts
    .map(part => if part.cut_text("›").1 is some(rest) { "{name}{rest}" } else { "{part}" })
    .join("")
}

fn pointed_at(example: Str) -> Position {
  files = module_of(example.replace("‹", "").replace("›", "").replace("†", ""))
  for file in files {
    if file.bytes.find_bytes("«") is some(offset) { return file.position_of(offset) }
  }

  panic("an example has a «")
}

fn plan(
  example: Str,
  name: Str,
  with_docs: Bool = false,
  skips_broken: Bool = false,
) -> planner.Outcome {
  files = module_of(unmarked(example))
  planner.plan(
    files,
    Request { position: pointed_at(example), name, with_docs, skips_broken },
    grants.readable("testdata/goroot"),
  )
}

fn contents(files: [Source]) -> List<Text> { files.map(file => file.bytes.utf8_lossy()) }

// Expects just the marked identifiers to get the name.
pub fn expect_renamed(example: Str, name: Str) {
  expect contents(plan(example, name).plan.after.files)
    == contents(module_of(with_name(example, name)))
}

// The same with --docs, which also has to warn of just the words that are marked.
pub fn expect_documented(example: Str, name: Str) {
  outcome = plan(example, name, with_docs: true)
  expect contents(outcome.plan.after.files) == contents(module_of(with_name(example, name)))
  warnings = outcome.summary.filter(line => line.contains(" stays as it is "))
  expect warnings.filter_map(line => "{(try line.cut_text(" at ").1).cut(' ').0}")
    == warned_of(example)
}

fn warned_of(example: Str) -> List<Text> {
  parts = example.split_text("†").list()
  List.filled_by(parts.size - 1, i => {
    files = module_of(unmarked(parts[..i + 1].join("")))
    file = files[files.size - 1]
    "{file.position_of(file.bytes.size - 1)}"
  })
}

// With --skip-broken, this expects just the marked identifiers to get the name, and returns the
// summary's warnings.
pub fn skipping_broken(example: Str, name: Str, with_docs: Bool = false) -> List<Text> {
  outcome = plan(example, name, with_docs, skips_broken: true)
  expect contents(outcome.plan.after.files) == contents(module_of(with_name(example, name)))
  outcome.summary.filter_map(line => "{try line.strip_prefix("Check by hand: ")}")
}

pub fn refusal_of(
  example: Str,
  name: Str,
  with_docs: Bool = false,
  skips_broken: Bool = false,
) -> Text? {
  _ = plan(example, name, with_docs, skips_broken) catch Refusal(refusal) { return refusal.reason }
  none
}

pub fn summary_of(example: Str, name: Str, with_docs: Bool = false) -> List<Text> {
  plan(example, name, with_docs).summary
}

// Tries the new name on each of the module's declarations that has the old one.
pub fn accepted_plans(text: Str, from: Str, to: Str) -> List<Plan> {
  goroot = grants.readable("testdata/goroot")
  program = program_of(module_of(text))
  expect program.survey.problems.first_where(found => found.compilation.other_build is none) == none
  var plans = List<Plan>()
  for id, declaration in program.survey.declarations {
    if declaration.name != from or declaration.origin is not :identifier(_) { continue }
    outcome = planner.plan(program.files, request_for(program, id, to), goroot) catch Refusal(_) {
      continue
    }

    plans.push(outcome.plan)
  }

  plans
}
