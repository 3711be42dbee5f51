// Finds the declarations that have to change together.
import ./interfaces { Candidates, Pair }
import ./members { View }
import ./renames { Program }
import ./structs { Twins }
import ./survey { DeclarationId, IdentifierId, ShapeId, Survey }

// Two declarations that have to keep the same name.
pub data Link { a: DeclarationId, b: DeclarationId, reason: Reason }

pub type Reason = same_identifier(IdentifierId) | implements(Pair) | same_fields(Twins)

// A declaration that's brought along, and why.
pub data Follower { declaration: DeclarationId, reason: Reason }

pub data Group { chosen: Set<DeclarationId>, followers: List<Follower> }

// Whether the set has both ends of each link, or neither.
spec fn splits_none(set: Set<DeclarationId>, links: [Link]) -> Bool {
  every link in links { set.has(link.a) == set.has(link.b) }
}

// Follows links in both directions from `start`.
pub fn group_of(start: DeclarationId, links: [Link]) -> Group {
  // No linked declaration is left behind.
  claim result.chosen.has(start) and splits_none(result.chosen, links)

  // Nothing else is taken: any other set that does as much has the whole group in it.
  claim every other: Set<DeclarationId> {
    if other.has(start) and splits_none(other, links) { other.has_all(result.chosen) }
  }

  var chosen = Set.of([start]), followers = List<Follower>()
  while links.any(link => chosen.has(link.a) != chosen.has(link.b)) {
    for link in links {
      if chosen.has(link.a) == chosen.has(link.b) { continue }
      declaration = if chosen.has(link.a) { link.b } else { link.a }
      chosen.add(declaration)
      followers.push(Follower { declaration, reason: link.reason })
    }
  }

  Group { chosen, followers }
}

pub spec fn all_have_name(survey: Survey, set: Set<DeclarationId>, name: Str) -> Bool {
  every id in set { survey.has_name(id, name) }
}

// Whether both ends of each link have the name.
spec fn join_only(survey: Survey, links: [Link], name: Str) -> Bool {
  every link in links {
    survey.has_name(link.a, name) and survey.has_name(link.b, name)
  }
}

// Every link between declarations that have this name.
pub fn all_named(survey: Survey, name: Str) -> List<Link> {
  by_identifier(survey, name) + by_interface(survey, name) + by_struct(survey, name)
}

fn by_identifier(survey: Survey, name: Str) -> List<Link> {
  var links = List<Link>(), first_meaning = Map<IdentifierId, DeclarationId>()
  for use in survey.uses {
    if survey.declarations[use.declaration].name != name { continue }
    first = first_meaning.get_or_insert(use.identifier, use.declaration)
    if first != use.declaration {
      links.push(Link { a: first, b: use.declaration, reason: :same_identifier(use.identifier) })
    }
  }

  links
}

fn by_interface(survey: Survey, name: Str) -> List<Link> {
  claim join_only(survey, result, name)
  claim every set: Set<DeclarationId> {
    if all_have_name(survey, set, name) {
      splits_none(set, result) == interfaces.splits_no_methods(survey, set)
    }
  }

  var links = List<Link>()
  candidates = Candidates.of(View.before(survey), [name])
  for i, interface in candidates.interfaces {
    invariant join_only(survey, links, name)
    invariant every set: Set<DeclarationId> {
      if all_have_name(survey, set, name) {
        splits_none(set, links) == every done in candidates.interfaces[..i] {
          every type_id in candidates.types {
            interfaces.keeps_pair(survey, set, Pair { type_id, interface: done })
          }
        }
      }
    }

    links.append(to_interface(survey, name, interface, candidates.types))
  }

  prove every set: Set<DeclarationId> {
    every pair: Pair {
      if all_have_name(survey, set, name)
          and not (candidates.interfaces.has(pair.interface)
            and candidates.types.has(pair.type_id)) {
        interfaces.keeps_pair(survey, set, pair)
      }
    }
  } by {
    out_of_reach(survey, set, name, pair)
  }

  links
}

// A pair can't be split by renaming a name that one of its types doesn't have.
proof fn out_of_reach(survey: Survey, set: Set<DeclarationId>, name: Str, pair: Pair) {
  claim every shapes: Set<ShapeId> {
    if all_have_name(survey, set, name)
        and (shapes.has(pair.type_id) or shapes.has(pair.interface))
        and View.before(survey).lack(shapes, [name]) {
      interfaces.keeps_pair(survey, set, pair)
    }
  }
}

fn to_interface(survey: Survey, name: Str, interface: ShapeId, types: [ShapeId]) -> List<Link> {
  require survey.shapes[interface].is_interface
  claim join_only(survey, result, name)
  claim every set: Set<DeclarationId> {
    if all_have_name(survey, set, name) {
      splits_none(set, result) == every type_id in types {
        interfaces.keeps_pair(survey, set, Pair { type_id, interface })
      }
    }
  }

  var links = List<Link>()
  for i, type_id in types {
    invariant join_only(survey, links, name)
    invariant every set: Set<DeclarationId> {
      if all_have_name(survey, set, name) {
        splits_none(set, links) == every done in types[..i] {
          interfaces.keeps_pair(survey, set, Pair { type_id: done, interface })
        }
      }
    }

    links.append(by_pair(survey, name, Pair { type_id, interface }))
  }

  links
}

fn by_pair(survey: Survey, name: Str, pair: Pair) -> List<Link> {
  require survey.shapes[pair.interface].is_interface
  claim join_only(survey, result, name)
  claim every set: Set<DeclarationId> {
    if all_have_name(survey, set, name) {
      splits_none(set, result) == interfaces.keeps_pair(survey, set, pair)
    }
  }

  var links = List<Link>()
  if pair.type_id == pair.interface or not pair.is_binding(survey.shapes) { return links }
  methods = interfaces.implementation(View.before(survey), pair) else return links
  members = survey.shapes[pair.interface].members
  prove every i, wanted in members {
    survey.has_name(wanted.declaration, name) == survey.has_name(methods[i], name)
  }

  for i, wanted in members {
    invariant join_only(survey, links, name)
    invariant every set: Set<DeclarationId> {
      if all_have_name(survey, set, name) {
        splits_none(set, links)
          == every j in 0..i { set.has(members[j].declaration) == set.has(methods[j]) }
      }
    }

    if survey.declarations[wanted.declaration].name == name {
      links.push(Link { a: wanted.declaration, b: methods[i], reason: :implements(pair) })
    }
  }

  links
}

fn by_struct(survey: Survey, name: Str) -> List<Link> {
  var links = List<Link>()
  for twins in structs.twins_with_field(survey, name) {
    for i, member in survey.shapes[twins.a].members {
      if member.form is :field(_) and survey.declarations[member.declaration].name == name {
        other = survey.shapes[twins.b].members[i].declaration
        links.push(Link { a: member.declaration, b: other, reason: :same_fields(twins) })
      }
    }
  }

  links
}

pub fn Follower.explain(self, program: Program) -> Text {
  shapes = program.survey.shapes
  why = match @reason {
    :same_identifier(id) =>
      "the name at {program.at(program.survey.identifiers[id])} stands for both"
    :implements(pair) => "{shapes[pair.type_id].name} implements {shapes[pair.interface].name}"
    :same_fields(twins) => "{shapes[twins.a].name} has to match {shapes[twins.b].name}"
  }

  "{program.describe(@declaration)}, because {why}"
}

type SmallId = Int where 0 <= it < 6

test "a group has just what can be reached from its start" (pairs: List<(SmallId, SmallId)>) {
  var reached: List<Int> = [0]
  for _ in 0..6 {
    for (a, b) in pairs {
      if reached.has(a) { reached.push_unique(b) }
      if reached.has(b) { reached.push_unique(a) }
    }
  }

  group = group_of(0, pairs.map(((a, b)) => Link { a, b, reason: :same_identifier(0) }))
  expect group.chosen.size == reached.size and group.chosen.all(id => reached.has(id))
  expect group.followers.size == reached.size - 1
}
