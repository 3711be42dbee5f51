// Finds the unnamed structs that a rename would make identical. That compiles, and every use keeps
// its declaration, but a value of one then passes for the other at run time.
import ./members { View }
import ./renames { Program, Rename }
import ./survey { DeclarationId, Part, Survey, TypeId, UnnamedStruct }

// A field of each of two structs. They tell the structs apart, but only until the rename.
pub data Difference { renamed: DeclarationId, other: DeclarationId }

pub data Merge { fields: Difference, is_asserted: Bool }

pub fn obstacle(program: Program, rename: Rename) -> Text? {
  found = merges(program.survey, rename)
  merge = try found.first_where(merge => merge.is_asserted)
  "{merge.explain(program, "would become")}, and code asks for one of them at run time"
}

pub fn Merge.explain(self, program: Program, verb: Str) -> Text {
  (renamed, other) = (program.describe(@fields.renamed), program.describe(@fields.other))
  "the struct with {renamed} {verb} identical to the one with {other}"
}

// There's one for each struct that has the new name in it, and that another would come to match.
pub fn merges(survey: Survey, rename: Rename) -> List<Merge> {
  (before, after) = (View.before(survey), View.after(survey, rename))

  // Only the first match is kept, so those that are asserted come first.
  changed = structs_with(survey, id => rename.chosen.has(id)).sorted_by(one => not one.is_asserted)
  structs_with(survey, id => survey.declarations[id].name == rename.to.text).filter_map(other => {
    renamed = try changed.first_where(one => {
      could_be_identical(after, one.type_id, other.type_id)
        and not could_be_identical(before, one.type_id, other.type_id)
    })

    fields = difference(before, after, renamed.type_id, other.type_id)
      else panic("two different structs differ in a field")

    Merge { fields, is_asserted: renamed.is_asserted or other.is_asserted }
  })
}

// The unnamed structs that have such a field or method in them, at any depth.
fn structs_with(survey: Survey, is_wanted: fn(DeclarationId) -> Bool) -> List<UnnamedStruct> {
  var has_one = List<Bool>()
  for whole in survey.types {
    has_one.push(whole.parts.any(inner => {
      has_one[inner.type_id] or (inner.member is some(id) and is_wanted(id))
    }))
  }

  survey.unnamed_structs.filter(unnamed => has_one[unnamed.type_id])
}

fn could_be_identical(view: View, a: TypeId, b: TypeId) -> Bool {
  first = view.survey.types[a]
  second = view.survey.types[b]
  if a == b or first.kind == :unknown or second.kind == :unknown { return true }
  first.kind == second.kind
    and first.details == second.details
    and first.parts.size == second.parts.size
    and every i in 0..first.parts.size {
      counterpart(view, a, b, i) is some(other)
        and could_be_identical(view, first.parts[i].type_id, other.type_id)
    }
}

// The part of b that has the name of a's part number i. Only an interface may have it elsewhere.
fn counterpart(view: View, a: TypeId, b: TypeId, i: Size) -> Part? {
  types = view.survey.types
  member = types[a].parts[i].member else return types[b].parts[i]
  candidates = if types[b].kind == :interface { types[b].parts[..] } else { types[b].parts[i..=i] }
  candidates.first_where(other => {
    other.member is some(id) and view.name_of(id) == view.name_of(member)
  })
}

// The innermost fields in which two types differ, given that they'd be identical afterward. It's
// none if the difference is in no struct.
fn difference(before: View, after: View, a: TypeId, b: TypeId) -> Difference? {
  whole = before.survey.types[a]
  for i, own in whole.parts {
    other = counterpart(after, a, b, i) else panic("identical types have the same parts")
    is_same_type = could_be_identical(before, own.type_id, other.type_id)
    if not is_same_type and difference(before, after, own.type_id, other.type_id) is some(inner) {
      return inner
    }

    if whole.kind == :structure and (not is_same_type or counterpart(before, a, b, i) is none) {
      return Difference { renamed: try own.member, other: try other.member }
    }
  }

  none
}
