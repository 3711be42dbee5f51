// A Plan is a rename that has been made in memory and checked. The rest of the program only
// proposes one, and a mistake there can't get past the claims here.
import grants
import ./interfaces
import ./links
import ./patch
import ./privacy
import ./renames { Program, Refusal, Rename }
import ./requests { Request }
import ./rewrite
import ./sources { Source }
import ./survey { Comment, DeclarationId, Example, IdentifierId, Place, Problem, Survey, Use }

pub type Plan {
  pub readonly request: Request,
  pub readonly rename: Rename,
  pub readonly before: Program,
  pub readonly after: Program,
  pub readonly doc_places: List<Place>,  // where --docs changes the old name too
  offsets: List<List<Size>>,  // for each file, where those and the chosen identifiers were
}
  // **As requested.** The name that was given goes to the declaration at the position, to those
  // that are linked to it, and to no others.
  claim @request.is_met_by(@before, @rename)

  // **Together or not at all.** A method is chosen just if those that an interface ties it to are,
  // and a declaration just if its versions for other builds are.
  claim interfaces.splits_no_methods(@before.survey, @rename.chosen)
  claim links.splits_no_versions(@before.survey, @rename.chosen)

  // **Same meaning.** Every use refers to the same declaration as before.
  claim has_same_meaning(@before.survey, @after.survey)

  // **Still compiles.** This machine's build has no error, but in what --skip-broken leaves out. In
  // any build, a package only has an error if it had one there already.
  claim @request.skips_broken or (@before.survey.compiles_here() and @after.survey.compiles_here())
  claim @before.may_have(@before.survey.problems) and @before.may_have(@after.survey.problems)
  claim every problem in @after.survey.problems {
    any known in @before.survey.problems { known.compilation == problem.compilation }
  }

  // **Still reachable.** A name that another package uses is never made private, and nor is one
  // that a skipped file mentions.
  claim @rename.to.is_exported or privacy.is_used_only_at_home(@before.survey, @rename.chosen)
  claim @rename.to.is_exported or not privacy.is_mentioned(@before.survey, @rename.chosen)

  // **Same effects.** The comments that do something are as they were, and there are no new ones.
  // Each example expects the output that it did, and one that had a subject is still well named.
  claim has_same_effects(@before.survey, @after.survey)

  // **Left out.** Nothing is without --skip-broken, and a file that is doesn't change.
  claim @request.skips_broken or @before.left_out.is_empty()
  claim every id in 0..@before.files.size {
    if @before.left_out.has(id) { @after.files.get(id) == some(@before.files[id]) }
  }

  // **Byte for byte.** Each file has the new name in place of the old one wherever a chosen
  // declaration was used or --docs asks for it, and is otherwise the same.
  claim @request.with_docs or @doc_places.is_empty()
  claim @after.files.size == @before.files.size == @offsets.size
  claim every id in 0..@offsets.size {
    are_chosen_offsets(@offsets[id], @before.survey, @rename.chosen, @doc_places, id)
      and is_renamed(@before.files[id], @after.files[id], @offsets[id], @rename)
  }

spec fn are_chosen_offsets(
  offsets: [Size],
  survey: Survey,
  chosen: Set<DeclarationId>,
  doc_places: [Place],
  file: Int,
) -> Bool {
  (every offset in offsets {
    (any place in doc_places { place.file == file and place.offset == offset })
      or any use in survey.uses {
        chosen.has(use.declaration)
          and survey.identifiers.get(use.identifier) is some(place)
          and place.file == file
          and place.offset == offset
      }
  })
    and (every place in doc_places { place.file != file or offsets.has(place.offset) })
    and every use in survey.uses {
      if chosen.has(use.declaration) and survey.identifiers.get(use.identifier) is some(place) {
        place.file != file or offsets.has(place.offset)
      }
    }
}

spec fn is_renamed(before: Source, after: Source, offsets: [Size], rename: Rename) -> Bool {
  after.path == before.path
    and after.is_skipped == before.is_skipped
    and rewrite.is_at_each(before.bytes, offsets, rename.from.text)
    and after.bytes
      == rewrite.replaced(before.bytes, offsets, rename.from.text.size, rename.to.text)
}

spec fn has_same_meaning(before: Survey, after: Survey) -> Bool {
  before.uses.size == after.uses.size and every i in 0..before.uses.size {
    before.uses[i].identifier == after.uses[i].identifier
      and before.declarations.get(before.uses[i].declaration) is some(was)
      and after.declarations.get(after.uses[i].declaration) is some(now)
      and was.origin == now.origin
  }
}

spec fn has_same_effects(before: Survey, after: Survey) -> Bool {
  before.comments.size == after.comments.size
    and before.examples.size == after.examples.size
    and (every i, was in before.comments { does_the_same(was, after.comments[i]) })
    and every i, was in before.examples {
      was.output == after.examples[i].output and is_still_well_named(was, after.examples[i])
    }
}

spec fn is_still_well_named(was: Example, now: Example) -> Bool {
  (was.subjects.is_empty() or not now.subjects.is_empty() or now.is_accepted)
    and (was.imported.is_empty() or not was.is_accepted or now.is_accepted)
}

spec fn does_the_same(was: Comment, now: Comment) -> Bool {
  was.lines.size == now.lines.size and every i, line in was.lines {
    line.purpose == now.lines[i].purpose
      and (line.purpose == :prose or line.text == now.lines[i].text)
  }
}

// Makes the rename, has Go check the result from scratch, and compares the two surveys.
pub fn Plan.confirm(
  request: Request,
  take before: Program,
  take rename: Rename,
  goroot: grants.Readable,
  take doc_places: List<Place> = [],
) -> Plan {
  proved require request.is_met_by(before, rename) and before.may_have(before.survey.problems)
  proved require request.skips_broken or before.left_out.is_empty()
  proved require request.with_docs or doc_places.is_empty()
  claim if succeeds {
    result.request == request
      and result.rename == rename
      and result.doc_places == doc_places
      and result.before.survey == before.survey
      and result.before.files == before.files
      and result.before.left_out == before.left_out
  }

  if privacy.last_obstacle(before, rename) is some(reason) { fail Refusal { reason } }
  offsets = chosen_offsets(before, rename, doc_places)
  files = renamed_files(before.files, offsets, rename)
  require_left_alone(before, files)
  after = before.survey_again(files, before.left_out, goroot)
  if after.survey.problems.first_where(found => is_new(found, before.survey)) is some(problem) {
    fail Refusal { reason: "the module would no longer compile: {after.describe_problem(problem)}" }
  }

  require_same_meaning(before, after)
  require_same_effects(before, after)
  Plan { request, rename, before, after, doc_places, offsets }
}

// What Go would report after the rename, if no comment or example followed it.
pub fn preview(before: Program, rename: Rename, goroot: grants.Readable) -> Survey {
  files = renamed_files(before.files, chosen_offsets(before, rename, []), rename)
  before.survey_again(files, before.left_out, goroot).survey
}

fn require_left_alone(before: Program, renamed: [Source]) {
  claim if succeeds {
    every id in 0..before.files.size {
      if before.left_out.has(id) { renamed.get(id) == some(before.files[id]) }
    }
  }

  for id, file in before.files {
    if before.left_out.has(id) and renamed[id] != file {
      fail Refusal { reason: "{file.path} would have to change, but it's left out" }
    }
  }
}

fn is_new(problem: Problem, before: Survey) -> Bool {
  not before.problems.any(known => known.compilation == problem.compilation)
}

fn require_same_meaning(before: Program, after: Program) {
  claim if succeeds { has_same_meaning(before.survey, after.survey) }

  for i in 0..max(before.survey.uses.size, after.survey.uses.size) {
    was = before.survey.uses.get(i) else fail extra_meaning(before, after.survey.uses[i].identifier)
    now = after.survey.uses.get(i) else fail extra_meaning(before, was.identifier)
    if was.identifier != now.identifier {
      fail extra_meaning(before, min(was.identifier, now.identifier))
    }

    if origin(before, was) != origin(after, now) {
      meaning = after.describe(now.declaration)
      fail Refusal { reason: "{before.describe_use(was)} would refer to {meaning}" }
    }
  }
}

fn require_same_effects(before: Program, after: Program) {
  claim if succeeds { has_same_effects(before.survey, after.survey) }

  if before.survey.comments.size != after.survey.comments.size
      or before.survey.examples.size != after.survey.examples.size {
    fail Refusal { reason: "the module would gain or lose a comment or an example" }
  }

  for i, was in before.survey.comments {
    if changes_effect(was, after.survey.comments[i]) {
      place = before.at(Place { file: was.file, offset: was.lines[0].offset })
      fail Refusal { reason: "the comment at {place} would do something else" }
    }
  }

  for i, was in before.survey.examples {
    if harm_to_example(was, after.survey.examples[i]) is some(harm) {
      fail Refusal { reason: "{before.describe(was.function)} would {harm}" }
    }
  }
}

fn changes_effect(was: Comment, now: Comment) -> Bool {
  claim result == not does_the_same(was, now)

  if was.lines.size != now.lines.size { return true }
  for i, line in was.lines {
    if line.purpose != now.lines[i].purpose { return true }
    if line.purpose != :prose and line.text != now.lines[i].text { return true }
  }

  false
}

fn harm_to_example(was: Example, now: Example) -> Text? {
  if was.output != now.output { return "expect another output" }
  loses_subject = not was.subjects.is_empty() and now.subjects.is_empty()
  relies_on_import = not was.imported.is_empty() and was.is_accepted
  if (loses_subject or relies_on_import) and not now.is_accepted {
    return "be named after nothing, which makes `go test` fail"
  }

  none
}

// For a use that only one of the surveys has.
fn extra_meaning(before: Program, identifier: IdentifierId) -> Refusal {
  place = before.at(before.survey.identifiers[identifier])
  Refusal { reason: "the name at {place} would gain or lose a meaning" }
}

fn origin(program: Program, use: Use) -> read survey.Origin {
  program.survey.declarations[use.declaration].origin
}

fn chosen_offsets(program: Program, rename: Rename, doc_places: [Place]) -> List<List<Size>> {
  claim result.size == program.files.size
  claim every id in 0..result.size {
    are_chosen_offsets(result[id], program.survey, rename.chosen, doc_places, id)
  }

  var places = rename.places(program.survey)
  places.extend(doc_places)
  var offsets = List<List<Size>>()
  for id in 0..program.files.size { offsets.push(offsets_in(places, id)) }
  offsets
}

// In rising order, with each offset once.
fn offsets_in(places: [Place], file: Size) -> List<Size> {
  claim every offset in result {
    any place in places { place.file == file and place.offset == offset }
  }

  claim every place in places { place.file != file or result.has(place.offset) }

  Set.of(places.filter(place => place.file == file).map(place => place.offset)).keys().sorted()
}

fn renamed_files(files: [Source], offsets: [List<Size>], rename: Rename) -> List<Source> {
  require offsets.size == files.size
  claim result.size == files.size
  claim every id in 0..files.size { is_renamed(files[id], result[id], offsets[id], rename) }

  var renamed = List<Source>()
  for id, file in files {
    bytes = rewrite.replace_at(file.bytes, offsets[id], rename.from.text, rename.to.text)
      else panic("each chosen place has the old name")

    renamed.push(Source { ..file, bytes })
  }

  renamed
}

pub fn Plan.patch(self) -> List<u8> {
  // Applying it to the files that were read gives the files that were checked.
  claim patch.changes_files(result, @before.files, @after.files)

  patch.for_files(@before.files, @after.files)
}
