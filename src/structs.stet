// Finds the structs whose fields have to keep the same names.
import ./members { View }
import ./survey { Member, ShapeId, Survey }

pub data Twins { a: ShapeId, b: ShapeId }

// A struct with no name can be assigned to any other that has the same fields, so it's tied to all
// of them. Two named structs are only tied if the module converts one to the other.
pub fn twins_with_field(survey: Survey, name: Str) -> List<Twins> {
  var twins = survey.conversions.map(conversion => Twins { a: conversion.from, b: conversion.to })
  var owners = List<ShapeId>()
  for id, shape in survey.shapes {
    has_field = shape.members.any(member => {
      member.form is :field(_) and survey.declarations[member.declaration].name == name
    })

    if shape.is_in_module and has_field { owners.push(id) }
  }

  view = View.before(survey)
  for i, a in owners {
    for b in owners[..i] {
      if survey.shapes[a].is_named and survey.shapes[b].is_named { continue }
      if have_same_fields(view, fields(survey, a), fields(survey, b)) { twins.push(Twins { a, b }) }
    }
  }

  twins
}

fn fields(survey: Survey, shape: ShapeId) -> [Member] {
  members = survey.shapes[shape].members
  members[..members.partition_point(member => member.form is :field(_))]
}

fn have_same_fields(view: View, a: [Member], b: [Member]) -> Bool {
  a.size == b.size and every i in 0..a.size {
    view.name_of(a[i].declaration) == view.name_of(b[i].declaration)
      and a[i].form is :field(type_a)
      and b[i].form is :field(type_b)
      and type_a.could_be(type_b)
  }
}
