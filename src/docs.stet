// What --docs adds to a rename: the examples that are named after it, and words in comments.
import grants
import ./cautions
import ./comments
import ./planner { Proposal }
import ./plans
import ./renames { Name, Program, Refusal, Rename }
import ./requests
import ./rewrite
import ./survey { DeclarationId, Example, Origin, Place, Survey }

pub data Docs {
  places: List<Place> = [],              // where else the old name becomes the new
  examples: Set<DeclarationId> = Set(),  // the functions that follow
  changes: List<Text> = [],              // lines for the summary
  cautions: List<Text> = [],
}

// Whether --docs may change the old name at this place.
pub spec fn may_change(survey: Survey, rename: Rename, place: Place) -> Bool {
  comments.may_change(survey, rename, place)
    or any example in survey.examples { is_subject_of(example, survey, rename, place) }
}

// Whether the place is the renamed part of an example's name, where renaming the example as a
// function would change that name.
spec fn is_subject_of(example: Example, survey: Survey, rename: Rename, place: Place) -> Bool {
  any own: Rename {
    own.target == example.function and requests.is_whole_group(survey, own) and any start: Place {
      (own.is_used_at(survey, start) or comments.may_change(survey, own, start))
        and start.file == place.file
        and any subject in if example.subjects.is_empty() {
          example.imported
        } else {
          example.subjects
        } {
          rename.chosen.has(subject.declaration) and place.offset == start.offset + subject.offset
        }
    }
  }
}

pub fn Docs.of(program: Program, rename: Rename, goroot: grants.Readable) -> Docs {
  claim if succeeds {
    every place in result.places { may_change(program.survey, rename, place) }
  }

  own = comments.reword(program, rename)
  var docs = Docs { places: own.places, cautions: own.cautions }, word_count = own.places.size
  rejected = rejected_unless_renamed(program, rename, goroot)
  for example in program.survey.examples {
    offsets = renamed_parts(example, rename)
    if offsets.is_empty() or docs.examples.has(example.function) { continue }
    origin = program.survey.declarations[example.function].origin
    if example.subjects.is_empty() and not rejected.has(origin) { continue }
    proposal = propose_for(program, rename, example.function, offsets) catch Refusal(refusal) {
      fail Refusal { reason: "{program.describe(example.function)} can't follow: {refusal.reason}" }
    }

    docs.examples.add_all(proposal.rename.chosen)
    rewording = comments.reword(program, proposal.rename)
    word_count += rewording.places.size
    docs.places.append(inside(proposal.rename.places(program.survey), offsets))
    docs.places.append(inside(rewording.places, offsets))
    docs.changes.append(summarize(program, proposal))
    docs.cautions.append(cautions.of(program, proposal.rename, docs.examples) + rewording.cautions)
  }

  docs.changes.push("Changes {word_count.with_noun("word", "words")} in comments.")

  // Two examples of one name can give the same warning.
  Docs { ..docs, cautions: Set.of(docs.cautions).keys() }
}

// An example that's named after an import only follows if it has to. Another import may have its
// name, or another member may be promoted, so Go is asked. That's slow, and is skipped if it can
// be.
fn rejected_unless_renamed(
  program: Program,
  rename: Rename,
  goroot: grants.Readable,
) -> Set<Origin> {
  is_needed = program.survey.examples.any(
    example => example.subjects.is_empty() and not renamed_parts(example, rename).is_empty()
  )

  if not is_needed { return Set() }
  after = plans.preview(program, rename, goroot)
  rejected = after.examples.filter(example => not example.is_accepted)
  Set.of(rejected.map(example => after.declarations[example.function].origin))
}

// Where the example's name has something that's renamed, in rising order.
fn renamed_parts(example: Example, rename: Rename) -> List<Size> {
  claim every offset in result {
    any subject in example.named_after() {
      rename.chosen.has(subject.declaration) and subject.offset == offset
    }
  }

  renamed = example.named_after().filter(subject => rename.chosen.has(subject.declaration))
  Set.of(renamed.map(subject => subject.offset)).keys().sorted()
}

// An example is renamed like any function, to its name with the new one at these offsets.
fn propose_for(
  program: Program,
  rename: Rename,
  example: DeclarationId,
  offsets: [Size],
) -> Proposal {
  claim if succeeds {
    result.rename.target == example and requests.is_whole_group(program.survey, result.rename)
  }

  if not rename.to.is_exported {
    fail Refusal { reason: "no example can be named after a private name" }
  }

  if rename.to.text.has('_') {
    fail Refusal { reason: "no example can be named after a name with an underscore" }
  }

  old_name = program.survey.declarations[example].name
  name = rewrite.replace_at(old_name, offsets, rename.from.text, rename.to.text)?.into_text()
    else panic("an example's name spells its subjects")

  proposal = planner.propose(program, example, Name.of(name))
  if planner.obstacle(program, proposal.rename) is some(reason) { fail Refusal { reason } }
  proposal
}

// The places that are at each offset from each start.
fn inside(starts: [Place], offsets: [Size]) -> List<Place> {
  claim every place in result {
    any start in starts {
      any offset in offsets {
        place.file == start.file and place.offset == start.offset + offset
      }
    }
  }

  starts.flat_map(start => offsets.map(offset => Place { ..start, offset: start.offset + offset }))
}

fn summarize(program: Program, example: Proposal) -> List<Text> {
  renamed = "{program.describe(example.rename.target)} to {example.rename.to.text}"
  ["Also renames {renamed}, because it's named after what's renamed."]
    + example.explain_followers(program)
}
