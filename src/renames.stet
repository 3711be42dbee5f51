// A rename that's being considered, and the ways in which one can be refused.
import grants
import ./sources { Source }
import ./survey {
  Builds, Compilation, Declaration, DeclarationId, Go, Place, Problem, Survey, Use, Word,
}

// Why a rename can't be made, in words for the developer.
pub data Refusal { reason: Text }

// A module's files, and what Go found in them.
pub type Program {
  pub readonly files: List<Source>,
  pub readonly survey: Survey,
  with_docs: Bool,
  pub readonly left_out: Map<Size, Problem>,  // the files that --skip-broken leaves out, and why
}

pub fn Program.of(
  take files: List<Source>,
  goroot: grants.Readable,
  with_docs: Bool,
  builds: Builds,
  take left_out: Map<Size, Problem> = Map(),
) -> Program {
  claim if succeeds {
    result.files == files
      and result.left_out == left_out
      and any Go.survey(asked, _, asked_for_docs, _, _) returned answer {
        asked == files and asked_for_docs == with_docs and answer == :ok(result.survey)
      }
  }

  :ok(survey) = Go.survey(files, goroot, with_docs, left_out.keys(), builds) else fail NoAnswer {}
  Program { files, survey, with_docs, left_out }
}

// Surveys these files in the same way and in the same builds, so that the two can be compared.
pub fn Program.survey_again(
  self,
  take files: List<Source>,
  take left_out: Map<Size, Problem>,
  goroot: grants.Readable,
) -> Program {
  claim if succeeds { result.files == files and result.left_out == left_out }

  Program.of(files, goroot, @with_docs, :given(@survey.builds), left_out)
}

// Whether an error in this compilation keeps the file from being built on this machine. An error in
// a package takes its tests along, and one in any of its tests takes all the others.
pub fn Program.is_broken_by(self, file: Size, failed: Compilation) -> Bool {
  if failed.other_build is not none { return false }
  path = @survey.import_paths[file] else return false
  if failed.under_test.is_empty() { return path == failed.package }
  path == failed.under_test and @files[file].path.ends_with("_test.go")
}

// Many modules don't compile for every platform, so only this machine's build has to, and only the
// part of it that isn't left out.
pub fn Program.may_fail(self, compilation: Compilation) -> Bool {
  compilation.other_build is not none
    or @left_out.any((file, _) => @is_broken_by(file, compilation))
}

pub spec fn Program.may_have(self, problems: [Problem]) -> Bool {
  every problem in problems { @may_fail(problem.compilation) }
}

pub data Name { pub readonly text: Text, pub readonly is_exported: Bool }

pub fn Name.of(text: Str) -> Name {
  claim if succeeds {
    result.text == text
      and any Go.classify(asked) returned spelling {
        asked == text and spelling == if result.is_exported { :exported } else { :private }
      }
  }

  spelling = Go.classify(text)
  if spelling == :not_an_identifier or text == "_" {
    fail Refusal { reason: "\"{text}\" isn't a name that Go code can refer to" }
  }

  Name { text, is_exported: spelling == :exported }
}

// `chosen` has the declarations that get the new name, and `target` is the one that was pointed at.
pub data Rename { target: DeclarationId, chosen: Set<DeclarationId>, from: Name, to: Name }

pub fn Rename.uses(self, survey: Survey) -> List<Use> {
  survey.uses.filter(use => @chosen.has(use.declaration))
}

pub spec fn Rename.is_used_at(self, survey: Survey, place: Place) -> Bool {
  any use in survey.uses {
    @chosen.has(use.declaration) and survey.identifiers.get(use.identifier) == some(place)
  }
}

pub fn Rename.places(self, survey: Survey) -> List<Place> {
  claim every place in result { @is_used_at(survey, place) }

  @uses(survey).map(use => survey.identifiers[use.identifier])
}

// The first mention of what's renamed, in each skipped file that has one.
pub fn Rename.mentions(self, survey: Survey) -> List<Word> {
  if @chosen.all(id => survey.declarations[id].is_local()) { return [] }
  survey.mentions.filter(word => word.text == @from.text)
}

// Whether a declaration would have the new name afterward, because it gets it or has it already.
pub fn Rename.would_have_name(self, survey: Survey, id: DeclarationId) -> Bool {
  @chosen.has(id) or survey.declarations[id].name == @to.text
}

// Whether a word in the file might refer to the declaration, if that had this name.
pub fn Program.could_name(self, file: Size, declaration: Declaration, name: Name) -> Bool {
  if declaration.is_local() { return file == @file_of(declaration) }
  name.is_exported or @is_in_folder_of(file, declaration)
}

pub fn Program.is_in_folder_of(self, file: Size, declaration: Declaration) -> Bool {
  @files[file].folder() == @files[@file_of(declaration)].folder()
}

fn Program.file_of(self, declaration: Declaration) -> Size {
  :identifier(id) = declaration.origin else panic("only the module's own declarations are chosen")
  @survey.identifiers[id].file
}

pub fn Program.at(self, place: Place) -> Text { "{@files[place.file].position_of(place.offset)}" }

pub fn Program.describe_use(self, use: Use) -> Text {
  "{@survey.declarations[use.declaration].name} at {@at(@survey.identifiers[use.identifier])}"
}

pub fn Program.describe(self, id: DeclarationId) -> Text {
  declaration = @survey.declarations[id]
  subject = "{declaration.kind.noun} {declaration.name}"
  match declaration.origin {
    :identifier(identifier) => "{subject} ({@at(@survey.identifiers[identifier])})"
    :unnamed_import(_) => "the import of {declaration.name}"
    :outside(_) if declaration.package.is_empty() => "the built-in {subject}"
    :outside(_) => "{subject} of package {declaration.package}"
  }
}

pub fn Program.describe_problem(self, problem: Problem) -> Text {
  build = problem.compilation.other_build.map(label => " (in the build for {label})") else ""
  "{@at(problem.place)}: {problem.message}{build}"
}

// Two declarations that would have the same name in one place.
pub fn Program.clash(self, renamed: DeclarationId, other: DeclarationId) -> Text {
  "{@describe(renamed)} would clash with {@describe(other)}"
}

pub fn Program.capture(self, use: Use, captor: DeclarationId) -> Text {
  "{@describe_use(use)} would refer to {@describe(captor)}, and not to {@describe(use.declaration)}"
}
