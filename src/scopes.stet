// Checks that a new name neither clashes with another in its scope, nor captures or is captured by
// one in a nested scope.
import ./renames { Program, Rename }
import ./survey { DeclarationId, Entry, ScopeId, Survey }

pub fn obstacle(program: Program, rename: Rename) -> Text? {
  // For each scope, the entries that would have the new name. No other can be affected.
  rivals = program.survey.scopes.map(scope => {
    scope.entries.filter(entry => {
      // A dot import only brings in the names that are exported.
      is_imported =
        scope.level == :file and program.survey.declarations[entry.declaration].is_top_level
      rename.would_have_name(program.survey, entry.declaration)
        and (rename.to.is_exported or not is_imported)
    })
  })

  clash(program, rename, rivals) else capture(program, rename, rivals)
}

fn clash(program: Program, rename: Rename, rivals: [List<Entry>]) -> Text? {
  for id, scope in program.survey.scopes {
    var neighbors = rivals[id].map(entry => entry.declaration)

    // Go doesn't let an import shadow a declaration of the package.
    if scope.level == :file and scope.parent is some(package) {
      neighbors.append(rivals[package].map(entry => entry.declaration))
    }

    renamed = neighbors.first_where(neighbor => rename.chosen.has(neighbor)) else continue
    other = neighbors.first_where(neighbor => neighbor != renamed) else continue
    return program.clash(renamed, other)
  }

  none
}

fn capture(program: Program, rename: Rename, rivals: [List<Entry>]) -> Text? {
  survey = program.survey
  for use in survey.uses {
    :in_scope(scope) = use.lookup else continue
    if not rename.would_have_name(survey, use.declaration) { continue }
    found = resolve(survey, rivals, scope, survey.identifiers[use.identifier].offset)
      else panic("a use's own declaration is in a scope around it")

    if found != use.declaration { return program.capture(use, found) }
  }

  none
}

// Finds the innermost rival that's visible at the offset.
fn resolve(survey: Survey, rivals: [List<Entry>], start: ScopeId, offset: Size) -> DeclarationId? {
  var scope = start
  loop {
    if rivals[scope].first_where(entry => entry.visible_from <= offset) is some(entry) {
      return entry.declaration
    }

    scope = try survey.scopes[scope].parent
  }
}
