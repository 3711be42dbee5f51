// Works out what a request has to change, and looks for anything that stands in its way.
import grants
import ./blind_spots
import ./cautions
import ./docs { Docs }
import ./identities
import ./interfaces
import ./left_out
import ./links { Follower }
import ./members
import ./plans { Plan }
import ./privacy
import ./renames { Name, Program, Refusal, Rename }
import ./requests { Request }
import ./roles
import ./scopes
import ./sources { Position, Source }
import ./survey { DeclarationId, Place }

pub data Proposal { rename: Rename, followers: List<Follower> }

// The summary tells the developer what the plan does, a line at a time.
pub data Outcome { plan: Plan, summary: List<Text> }

pub fn plan(take files: List<Source>, request: Request, goroot: grants.Readable) -> Outcome {
  claim if succeeds {
    result.plan.request == request and result.plan.before.files == files
  }

  // --docs adds nothing but the renamed declarations' own comments, links and examples' names.
  claim if succeeds {
    every place in result.plan.doc_places {
      docs.may_change(result.plan.before.survey, result.plan.rename, place)
    }
  }

  // No file that's left out could still be using the old name.
  claim if succeeds {
    not blind_spots.leaves_use_behind(result.plan.before, result.plan.rename)
  }

  to = Name.of(request.name)
  var program = Program.of(files, goroot, request.with_docs, :for_name(to.text))
  if request.skips_broken { program = left_out.without_broken(program, goroot) }

  proposal = propose(program, target_at(program, request.position), to)
  if obstacle(program, proposal.rename) is some(reason) { fail Refusal { reason } }
  added = if request.with_docs { Docs.of(program, proposal.rename, goroot) } else { Docs {} }
  summary = summarize(program, proposal, added)
  Outcome { plan: Plan.confirm(request, program, proposal.rename, goroot, added.places), summary }
}

fn target_at(program: Program, position: Position) -> DeclarationId {
  claim if succeeds { requests.is_named_at(program, position, result) }
  claim if succeeds { program.may_have(program.survey.problems) }

  problems = program.survey.problems
  if problems.first_where(found => not program.may_fail(found.compilation)) is some(problem) {
    fail Refusal { reason: "the module doesn't compile: {program.describe_problem(problem)}" }
  }

  file = program.files.find_where(found => found.path == position.path and not found.is_skipped)
    else fail Refusal {
      reason: "{position.path} isn't the path of a source file, from the module's folder",
    }

  if program.left_out.get(file) is some(cause) {
    fail Refusal { reason: left_out.explain(program, file, cause) }
  }

  offset = program.files[file].offset_of(position.line, position.column)
    else fail Refusal { reason: "there's no {position}" }

  uses = program.survey.uses_at(Place { file, offset })
  use = uses.first() else fail Refusal { reason: "nothing that can be renamed is at {position}" }
  use.declaration
}

pub fn propose(program: Program, target: DeclarationId, take to: Name) -> Proposal {
  claim if succeeds { result.rename.target == target and result.rename.to == to }
  claim if succeeds { requests.is_whole_group(program.survey, result.rename) }

  from = Name.of(program.survey.declarations[target].name)
  if from == to {
    fail Refusal { reason: "{program.describe(target)} already has that name" }
  }

  match program.survey.declarations[target].origin {
    :identifier(_) => {}
    :unnamed_import(_) => fail Refusal {
      reason: "{program.describe(target)} has no name of its own to change, so give it one first",
    }
    :outside(_) => fail Refusal { reason: "{program.describe(target)} is outside the module" }
  }

  group = links.group_of(target, links.all_named(program.survey, from.text))
  for follower in group.followers {
    if program.survey.declarations[follower.declaration].origin is not :identifier(_) {
      fail Refusal {
        reason: "it would have to reach outside the module, to {follower.explain(program)}",
      }
    }
  }

  Proposal { rename: Rename { target, chosen: group.chosen, from, to }, followers: group.followers }
}

pub fn obstacle(program: Program, rename: Rename) -> Text? {
  claim if result is none { not blind_spots.leaves_use_behind(program, rename) }

  privacy.obstacle(program, rename)
    else roles.obstacle(program, rename)
    else blind_spots.obstacle(program, rename)
    else scopes.obstacle(program, rename)
    else members.obstacle(program, rename)
    else interfaces.obstacle(program, rename)
    else identities.obstacle(program, rename)
}

fn summarize(program: Program, proposal: Proposal, added: Docs) -> List<Text> {
  identifiers = Set.of(proposal.rename.uses(program.survey).map(use => use.identifier))
  files = Set.of(identifiers.map(id => program.survey.identifiers[id].file))
  extent = "{identifiers.size.with_noun("identifier", "identifiers")} in {files.size.with_noun("file", "files")}"
  var lines: List<Text> = [
    "Renames {program.describe(proposal.rename.target)} to {proposal.rename.to.text}: {extent}.",
  ]

  lines.append(proposal.explain_followers(program) + added.changes)
  to_check = cautions.of(program, proposal.rename, added.examples)
    + added.cautions
    + left_out.cautions(program)

  lines + to_check.map(caution => cautions.line_for(caution))
}

pub fn Proposal.explain_followers(self, program: Program) -> List<Text> {
  @followers.map(follower => "Also renames {follower.explain(program)}.")
}
