// Finds the structs whose fields have to keep the same names.
import ./members { View }
import ./survey { DeclarationId, Member, ShapeId, Survey }

pub data Twins { a: ShapeId, b: ShapeId }

// Whether the set has both or neither of the fields that two twins have in the same position.
//
// A struct with no name can be assigned to any other that has the same fields, so it's a twin of
// all of them. Two named structs are only twins if the module converts one to the other.
pub spec fn splits_no_fields(survey: Survey, set: Set<DeclarationId>) -> Bool {
  (every conversion in survey.struct_conversions {
    keeps_twins(survey, set, Twins { a: conversion.from, b: conversion.to })
  })
    and every twins: Twins {
      if are_comparable(survey, twins) and have_same_fields(survey, twins) returns true {
        keeps_twins(survey, set, twins)
      }
    }
}

// Whether both are in the module, and one has no name. This takes each pair in only one order.
spec fn are_comparable(survey: Survey, twins: Twins) -> Bool {
  twins.b < twins.a
    and survey.shapes.get(twins.a) is some(a)
    and survey.shapes.get(twins.b) is some(b)
    and a.is_in_module
    and b.is_in_module
    and not (a.is_named and b.is_named)
}

pub spec fn keeps_twins(survey: Survey, set: Set<DeclarationId>, twins: Twins) -> Bool {
  shape = survey.shapes.get(twins.a) else return true
  every i in 0..shape.members.size { keeps_field(survey, set, twins, i) }
}

pub spec fn keeps_field(survey: Survey, set: Set<DeclarationId>, twins: Twins, i: Int) -> Bool {
  if field_at(survey, twins.a, i) is some(a)
      and field_at(survey, twins.b, i) is some(b)
      and survey.are_namesakes(a, b) {
    set.has(a) == set.has(b)
  }
}

spec fn field_at(survey: Survey, shape: ShapeId, i: Int) -> DeclarationId? {
  member = try (try survey.shapes.get(shape)).members.get(i)
  if member.form is :field(_) { member.declaration } else { none }
}

spec fn has_field(survey: Survey, shape: ShapeId, name: Str) -> Bool {
  survey.shapes.get(shape) is some(found) and any member in found.members {
    member.form is :field(_) and survey.has_name(member.declaration, name)
  }
}

pub fn twins_with_field(survey: Survey, name: Str) -> List<Twins> {
  claim every set: Set<DeclarationId> {
    if survey.all_have_name(set, name) {
      splits_no_fields(survey, set) == every twins in result { keeps_twins(survey, set, twins) }
    }
  }

  converted =
    survey.struct_conversions.map(conversion => Twins { a: conversion.from, b: conversion.to })
  converted + alike_with_field(survey, name)
}

fn alike_with_field(survey: Survey, name: Str) -> List<Twins> {
  claim every twins in result {
    are_comparable(survey, twins)
      and have_same_fields(survey, twins) returns _
      and have_same_fields(survey, twins)
  }

  claim every twins: Twins {
    if has_field(survey, twins.a, name) and has_field(survey, twins.b, name) {
      is_covered(survey, result, twins)
    }
  }

  var twins = List<Twins>()
  owners = owners_of(survey, name)
  for i, a in owners {
    for count, b in owners[..i] {
      invariant every j in 0..i {
        every k in 0..j {
          is_covered(survey, twins, Twins { a: owners[j], b: owners[k] })
        }
      }

      invariant every k in 0..count { is_covered(survey, twins, Twins { a, b: owners[k] }) }

      if survey.shapes[a].is_named and survey.shapes[b].is_named { continue }
      if have_same_fields(survey, Twins { a, b }) { twins.push(Twins { a, b }) }
    }
  }

  twins
}

// Whether the pair is among those found, if it has to be.
spec fn is_covered(survey: Survey, found: [Twins], twins: Twins) -> Bool {
  if are_comparable(survey, twins) and have_same_fields(survey, twins) returns true {
    found.has(twins)
  }
}

// The module's structs that have a field with this name, in rising order.
fn owners_of(survey: Survey, name: Str) -> List<ShapeId> {
  claim every id: ShapeId {
    result.has(id) == (has_field(survey, id, name) and survey.shapes[id].is_in_module)
  }

  claim every j in 0..result.size {
    every i in 0..j { result[i] < result[j] }
  }

  var owners = List<ShapeId>()
  for id, shape in survey.shapes {
    is_owner = shape.members.any(member => {
      member.form is :field(_) and survey.declarations[member.declaration].name == name
    })

    if shape.is_in_module and is_owner { owners.push(id) }
  }

  owners
}

fn fields(survey: Survey, shape: ShapeId) -> [Member] {
  members = survey.shapes[shape].members
  members[..members.partition_point(member => member.form is :field(_))]
}

fn have_same_fields(survey: Survey, twins: Twins) -> Bool {
  view = View.before(survey)
  (a, b) = (fields(survey, twins.a), fields(survey, twins.b))
  a.size == b.size and every i in 0..a.size {
    view.name_of(a[i].declaration) == view.name_of(b[i].declaration)
      and a[i].form is :field(type_a)
      and b[i].form is :field(type_b)
      and type_a.could_be(type_b)
  }
}
