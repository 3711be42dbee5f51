// What --skip-broken leaves out of a rename: the files that don't compile on this machine.
import grants
import ./renames { Program }
import ./survey { Problem }

// Surveys the module again without them. Go takes an import of a broken package for an error, so
// the importer is left out too.
pub fn without_broken(take whole: Program, goroot: grants.Readable) -> Program {
  claim if succeeds { result.files == whole.files }

  // A module that compiles is just as it was.
  claim if whole.survey.compiles_here() {
    succeeds and result.survey == whole.survey and result.left_out == whole.left_out
  }

  causes = first_errors(whole)
  if causes.is_empty() { return whole }
  whole.survey_again(whole.files, causes, goroot)
}

// The error that each file is left out for. A package's own is reported before any in its tests.
fn first_errors(program: Program) -> Map<Size, Problem> {
  // A file is left out just if an error on this machine keeps it from being built.
  claim every file in 0..program.files.size {
    result.has(file)
      == any problem in program.survey.problems { program.is_broken_by(file, problem.compilation) }
  }

  var causes = Map<Size, Problem>()
  for file in 0..program.files.size {
    cause = program.survey.problems.first_where(
      found => program.is_broken_by(file, found.compilation)
    ) else continue

    causes[file] = cause
  }

  causes
}

pub fn explain(program: Program, file: Size, cause: Problem) -> Text {
  path = program.files[file].folder()
  folder = "folder {if path.is_empty() { "." } else { path }}"
  subject = if cause.compilation.under_test.is_empty() {
    "the package in {folder} is"
  } else {
    "the tests in {folder} are"
  }

  "{subject} left out, because of {program.describe_problem(cause)}"
}

// A folder's files all have the same cause, so it gets one line.
pub fn cautions(program: Program) -> List<Text> {
  Set.of(program.left_out.map((file, cause) => explain(program, file, cause))).keys()
}
