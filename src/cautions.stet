// What a developer should look at by hand after a rename. These aren't uses, so they don't change
// and aren't a reason to refuse.
import ./identities
import ./renames { Program, Rename }
import ./survey { DeclarationId }

// A caution is a clause, wherever it comes from. This makes it a line of the summary.
pub fn line_for(caution: Str) -> Text { "Check by hand: {caution}." }

// `followed` has the examples that are renamed too.
pub fn of(program: Program, rename: Rename, followed: Set<DeclarationId>) -> List<Text> {
  chosen = rename.chosen.map(id => program.survey.declarations[id])
  has_member = chosen.any(declaration => declaration.kind is :field | :method)
  is_top_level = chosen.any(declaration => declaration.is_top_level)
  var cautions = identical_structs(program, rename)
  has_field = chosen.any(declaration => declaration.kind == :field)
  if has_member and effect_on_reflection(rename, has_field) is some(effect) {
    cautions.push("reflection, as in JSON and templates, {effect}")
  }

  if not rename.from.is_exported { return cautions }

  // `go vet` reports an example that's named after something that doesn't exist.
  for id, declaration in program.survey.declarations {
    subject = declaration.name.strip_prefix("Example") else continue
    if followed.has(id) { continue }
    :identifier(identifier) = declaration.origin else continue
    path = program.files[program.survey.identifiers[identifier].file].path
    is_example = declaration.kind == :function and path.ends_with("_test.go")
    if is_example and (has_member or is_top_level) and subject.split('_').has(rename.from.text) {
      cautions.push("{program.describe(id)} may be named after it")
    }
  }

  for word in rename.mentions(program.survey) {
    mention = "{word.text} at {program.at(word.place)}"
    cautions.push("{mention} is in a skipped file, which doesn't change")
  }

  cautions
}

fn effect_on_reflection(rename: Rename, has_field: Bool) -> Text? {
  match (rename.from.is_exported, rename.to.is_exported) {
    (false, true) if has_field => "will now see the field {rename.to.text}"
    (true, false) if has_field => "will no longer see the field {rename.from.text}"
    (true, _) => "may know it by its old name"
    (false, _) => none
  }
}

fn identical_structs(program: Program, rename: Rename) -> List<Text> {
  merges = identities.merges(program.survey, rename)

  // The structs around two that become identical may do so too, for the same two fields.
  Set.of(merges.map(merge => merge.explain(program, "will be"))).keys()
}
