// Checks that a name which another package needs stays exported.
import ./renames { Program, Rename }
import ./survey { DeclarationId, Survey }

// Whether each use of these declarations is in a file of the package that declares it.
pub spec fn is_used_only_at_home(survey: Survey, chosen: Set<DeclarationId>) -> Bool {
  every use in survey.uses {
    if chosen.has(use.declaration) {
      survey.identifiers.get(use.identifier) is some(place)
        and survey.packages.get(place.file) is some(some(package))
        and survey.declarations.get(use.declaration) is some(declaration)
        and package.path == declaration.package
    }
  }
}

// Whether a skipped file mentions any package-level name, field or method among these.
pub spec fn is_mentioned(survey: Survey, chosen: Set<DeclarationId>) -> Bool {
  any id in chosen {
    survey.declarations.get(id) is some(declaration)
      and (declaration.is_top_level or declaration.kind is :field | :method)
      and any word in survey.mentions { word.text == declaration.name }
  }
}

// The planner asks this before any other check. A skipped file's mention is left to
// `last_obstacle`: it's only a word with the same spelling, so any other reason, such as a clash,
// is a surer one.
pub fn obstacle(program: Program, rename: Rename) -> Text? {
  if rename.to.is_exported or not rename.from.is_exported { return none }
  outside_use(program, rename) else outside_link(program, rename) else tagged_field(program, rename)
}

// Plan.confirm asks this once the planner has found nothing. It looks for another package's use
// again, because a Plan's claims don't rely on the planner.
pub fn last_obstacle(program: Program, rename: Rename) -> Text? {
  proved require program.survey.all_have_name(rename.chosen, rename.from.text)
  claim (result is none)
    == (rename.to.is_exported
      or (is_used_only_at_home(program.survey, rename.chosen)
        and not is_mentioned(program.survey, rename.chosen)))

  outside_use(program, rename) else mention(program, rename)
}

fn outside_use(program: Program, rename: Rename) -> Text? {
  claim (result is none)
    == (rename.to.is_exported or is_used_only_at_home(program.survey, rename.chosen))

  if rename.to.is_exported { return none }
  survey = program.survey
  for use in survey.uses {
    if not rename.chosen.has(use.declaration) { continue }
    place = survey.identifiers[use.identifier]
    package = survey.packages[place.file] else panic("a file that has uses is in a package")
    if package.path != survey.declarations[use.declaration].package {
      user = "package {package.path} uses it at {program.at(place)}"
      return "{program.describe(use.declaration)} would become private, but {user}"
    }
  }

  none
}

fn mention(program: Program, rename: Rename) -> Text? {
  proved require program.survey.all_have_name(rename.chosen, rename.from.text)
  claim (result is none)
    == (rename.to.is_exported or not is_mentioned(program.survey, rename.chosen))

  if rename.to.is_exported { return none }
  mentions = rename.mentions(program.survey)
  place = program.at((try mentions.first()).place)
  "{program.describe(rename.target)} would become private, but a skipped file mentions it at {place}"
}

fn outside_link(program: Program, rename: Rename) -> Text? {
  chosen = rename.chosen.keys()
  package = program.survey.declarations[chosen[0]].package
  other = try chosen.first_where(id => program.survey.declarations[id].package != package)
  "{program.describe(chosen[0])} would become private, but it's tied to {program.describe(other)} in another package"
}

// A tag shows that some package, such as encoding/json, reads the field by reflection.
fn tagged_field(program: Program, rename: Rename) -> Text? {
  for shape in program.survey.shapes {
    field = shape.members.first_where(
      member => member.has_tag and rename.chosen.has(member.declaration)
    ) else continue

    return "{program.describe(field.declaration)} would become private, but it has a tag for another package to read"
  }

  none
}
