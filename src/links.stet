// Finds the declarations that have to change together.
import ./interfaces { Pair }
import ./members { View }
import ./renames { Program }
import ./structs { Twins }
import ./survey { DeclarationId, IdentifierId, Survey }

// Two declarations that have to keep the same name.
pub data Link { a: DeclarationId, b: DeclarationId, reason: Reason }

pub type Reason = same_identifier(IdentifierId) | implements(Pair) | same_fields(Twins)

// A declaration that's brought along, and why.
pub data Follower { declaration: DeclarationId, reason: Reason }

pub data Group { chosen: Set<DeclarationId>, followers: List<Follower> }

// Whether the set has both ends of each link, or neither.
spec fn splits_none(set: Set<DeclarationId>, links: [Link]) -> Bool {
  every link in links { set.has(link.a) == set.has(link.b) }
}

// Follows links in both directions from `start`.
pub fn group_of(start: DeclarationId, links: [Link]) -> Group {
  // No linked declaration is left behind.
  claim result.chosen.has(start) and splits_none(result.chosen, links)

  // Nothing else is taken: any other set that does as much has the whole group in it.
  claim every other: Set<DeclarationId> {
    if other.has(start) and splits_none(other, links) { other.has_all(result.chosen) }
  }

  var chosen = Set.of([start]), followers = List<Follower>()
  while links.any(link => chosen.has(link.a) != chosen.has(link.b)) {
    for link in links {
      if chosen.has(link.a) == chosen.has(link.b) { continue }
      declaration = if chosen.has(link.a) { link.b } else { link.a }
      chosen.add(declaration)
      followers.push(Follower { declaration, reason: link.reason })
    }
  }

  Group { chosen, followers }
}

// Every link between declarations that have this name.
pub fn all_named(survey: Survey, name: Str) -> List<Link> {
  by_identifier(survey, name) + by_interface(survey, name) + by_struct(survey, name)
}

fn by_identifier(survey: Survey, name: Str) -> List<Link> {
  var links = List<Link>(), first_meaning = Map<IdentifierId, DeclarationId>()
  for use in survey.uses {
    if survey.declarations[use.declaration].name != name { continue }
    first = first_meaning.get_or_insert(use.identifier, use.declaration)
    if first != use.declaration {
      links.push(Link { a: first, b: use.declaration, reason: :same_identifier(use.identifier) })
    }
  }

  links
}

fn by_interface(survey: Survey, name: Str) -> List<Link> {
  var links = List<Link>()
  view = View.before(survey)
  interfaces.each_pair(view, [name], pair => {
    if not pair.is_binding(survey.shapes) { return }
    methods = interfaces.implementation(view, pair) else return
    for i, wanted in survey.shapes[pair.interface].members {
      if survey.declarations[wanted.declaration].name == name {
        links.push(Link { a: wanted.declaration, b: methods[i], reason: :implements(pair) })
      }
    }
  })

  links
}

fn by_struct(survey: Survey, name: Str) -> List<Link> {
  var links = List<Link>()
  for twins in structs.twins_with_field(survey, name) {
    for i, member in survey.shapes[twins.a].members {
      if member.form is :field(_) and survey.declarations[member.declaration].name == name {
        other = survey.shapes[twins.b].members[i].declaration
        links.push(Link { a: member.declaration, b: other, reason: :same_fields(twins) })
      }
    }
  }

  links
}

pub fn Follower.explain(self, program: Program) -> Text {
  shapes = program.survey.shapes
  why = match @reason {
    :same_identifier(id) =>
      "the name at {program.at(program.survey.identifiers[id])} stands for both"
    :implements(pair) => "{shapes[pair.type_id].name} implements {shapes[pair.interface].name}"
    :same_fields(twins) => "{shapes[twins.a].name} has to match {shapes[twins.b].name}"
  }

  "{program.describe(@declaration)}, because {why}"
}

type SmallId = Int where 0 <= it < 6

test "a group has just what can be reached from its start" (pairs: List<(SmallId, SmallId)>) {
  var reached: List<Int> = [0]
  for _ in 0..6 {
    for (a, b) in pairs {
      if reached.has(a) { reached.push_unique(b) }
      if reached.has(b) { reached.push_unique(a) }
    }
  }

  group = group_of(0, pairs.map(((a, b)) => Link { a, b, reason: :same_identifier(0) }))
  expect group.chosen.size == reached.size and group.chosen.all(id => reached.has(id))
  expect group.followers.size == reached.size - 1
}
