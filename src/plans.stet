// A Plan is a rename that has been made in memory and checked. The rest of the program only
// proposes one, and a mistake there can't get past the claims here.
import grants
import ./patch
import ./privacy
import ./renames { Program, Refusal, Rename }
import ./rewrite
import ./sources { Source }
import ./survey { Problem, Survey, Use }

pub type Plan {
  pub readonly rename: Rename,
  pub readonly before: Program,
  pub readonly after: Program,
}
  // **Same meaning.** Every use refers to the same declaration as before.
  claim has_same_meaning(@before.survey, @after.survey)

  // **Still reachable.** A name that another package uses is never made private.
  claim @rename.to.is_exported or privacy.is_used_only_at_home(@before.survey, @rename.chosen)

spec fn has_same_meaning(before: Survey, after: Survey) -> Bool {
  before.uses.size == after.uses.size and every i in 0..before.uses.size {
    before.uses[i].identifier == after.uses[i].identifier
      and before.declarations.get(before.uses[i].declaration) is some(was)
      and after.declarations.get(after.uses[i].declaration) is some(now)
      and was.origin == now.origin
  }
}

// Makes the rename, has Go check the result from scratch, and compares the two surveys.
pub fn Plan.confirm(take before: Program, take rename: Rename, goroot: grants.Readable) -> Plan {
  if privacy.outside_use(before, rename) is some(reason) { fail Refusal { reason } }
  after = Program.of(renamed_files(before, rename), goroot)
  if after.survey.problems.first_where(found => is_new(found, before.survey)) is some(problem) {
    fail Refusal { reason: "the module would no longer compile: {after.describe_problem(problem)}" }
  }

  require_same_meaning(before, after)
  Plan { rename, before, after }
}

fn is_new(problem: Problem, before: Survey) -> Bool {
  not before.problems.any(known => {
    known.package == problem.package and known.other_build == problem.other_build
  })
}

fn require_same_meaning(before: Program, after: Program) {
  claim if succeeds { has_same_meaning(before.survey, after.survey) }

  uses = before.survey.uses
  if uses.size != after.survey.uses.size {
    fail Refusal { reason: "some identifier would gain or lose a meaning" }
  }

  for i, was in uses {
    now = after.survey.uses[i]
    if was.identifier != now.identifier or origin(before, was) != origin(after, now) {
      meaning = after.describe(now.declaration)
      fail Refusal { reason: "{before.describe_use(was)} would refer to {meaning}" }
    }
  }
}

fn origin(program: Program, use: Use) -> read survey.Origin {
  program.survey.declarations[use.declaration].origin
}

fn renamed_files(program: Program, rename: Rename) -> List<Source> {
  var files = List<Source>()
  places = rename.uses(program.survey).map(use => program.survey.identifiers[use.identifier])
  for id, file in program.files {
    var offsets = places.filter(place => place.file == id).map(place => place.offset).sorted()
    offsets.dedup()
    bytes = rewrite.replace_at(file.bytes, offsets, rename.from.text, rename.to.text)
      else panic("each use of a declaration spells its name")
    files.push(Source { path: file.path, bytes })
  }

  files
}

pub fn Plan.patch(self) -> List<u8> {
  var text = List<u8>()
  for id, file in @before.files {
    renamed = @after.files[id].bytes
    if renamed != file.bytes { text.extend(patch.for_file(file.path, file.bytes, renamed)) }
  }

  text
}
