// What the developer asks for, and which rename answers that.
import ./links
import ./renames { Program, Rename }
import ./sources { Position }
import ./survey { DeclarationId, Survey }

pub data Request {
  position: Position,
  name: Text,
  with_docs: Bool = false,
  skips_broken: Bool = false,
}

// Whether the rename gives the new name to a declaration that's named at the position, to those
// that are linked to it, and to no others.
pub spec fn Request.is_met_by(self, program: Program, rename: Rename) -> Bool {
  rename.to.text == @name
    and is_named_at(program, @position, rename.target)
    and is_whole_group(program.survey, rename)
}

// Whether the position is inside an identifier that declares this or refers to it.
pub spec fn is_named_at(program: Program, position: Position, id: DeclarationId) -> Bool {
  program.survey.declarations.get(id) is some(declaration) and any use in program.survey.uses {
    use.declaration == id
      and program.survey.identifiers.get(use.identifier) is some(start)
      and program.files.get(start.file) is some(file)
      and file.path == position.path
      and any offset in start.offset..start.offset + declaration.name.size {
        sources.is_at(file.bytes, offset, position.line, position.column)
      }
  }
}

// Whether what's chosen is the smallest set that has the target and leaves nothing behind.
pub spec fn is_whole_group(survey: Survey, rename: Rename) -> Bool {
  could_be_renamed(survey, rename.chosen, rename) and every other: Set<DeclarationId> {
    if could_be_renamed(survey, other, rename) { other.has_all(rename.chosen) }
  }
}

spec fn could_be_renamed(survey: Survey, set: Set<DeclarationId>, rename: Rename) -> Bool {
  set.has(rename.target)
    and survey.all_have_name(set, rename.from.text)
    and links.is_closed(survey, set)
}
