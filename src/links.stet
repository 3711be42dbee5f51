// Finds the declarations that have to change together.
import ./interfaces { Candidates, Pair }
import ./members { View }
import ./renames { Program }
import ./structs { Twins }
import ./survey { DeclarationId, FullName, IdentifierId, ShapeId, Survey }

// Two declarations that have to keep the same name.
pub data Link { a: DeclarationId, b: DeclarationId, reason: Reason }

pub type Reason =
  | same_identifier(IdentifierId)
  | implements(Pair)
  | same_fields(Twins)
  | version_of(FullName)

// A declaration that's brought along, and why.
pub data Follower { declaration: DeclarationId, reason: Reason }

pub data Group { chosen: Set<DeclarationId>, followers: List<Follower> }

// Whether the set has both ends of each link, or neither.
spec fn splits_none(set: Set<DeclarationId>, links: [Link]) -> Bool {
  every link in links { set.has(link.a) == set.has(link.b) }
}

// Follows links in both directions from `start`.
pub fn group_of(start: DeclarationId, links: [Link]) -> Group {
  // No linked declaration is left behind.
  claim result.chosen.has(start) and splits_none(result.chosen, links)

  // Nothing else is taken: any other set that does as much has the whole group in it.
  claim every other: Set<DeclarationId> {
    if other.has(start) and splits_none(other, links) { other.has_all(result.chosen) }
  }

  // So each one was found in a link, which tells what its name is.
  claim every id in result.chosen {
    id == start or any link in links { id == link.a or id == link.b }
  }

  var chosen = Set.of([start]), followers = List<Follower>()
  while links.any(link => chosen.has(link.a) != chosen.has(link.b)) {
    for link in links {
      if chosen.has(link.a) == chosen.has(link.b) { continue }
      declaration = if chosen.has(link.a) { link.b } else { link.a }
      chosen.add(declaration)
      followers.push(Follower { declaration, reason: link.reason })
    }
  }

  Group { chosen, followers }
}

// Whether both ends of each link have the name.
spec fn join_only(survey: Survey, links: [Link], name: Str) -> Bool {
  every link in links {
    survey.has_name(link.a, name) and survey.has_name(link.b, name)
  }
}

// Whether these declarations can get a new name and leave nothing behind that's linked to them.
pub spec fn is_closed(survey: Survey, set: Set<DeclarationId>) -> Bool {
  splits_no_identifier(survey, set)
    and interfaces.splits_no_methods(survey, set)
    and structs.splits_no_fields(survey, set)
    and splits_no_versions(survey, set)
}

// Whether the set has all or none of the declarations that one identifier names.
spec fn splits_no_identifier(survey: Survey, set: Set<DeclarationId>) -> Bool {
  every a in survey.uses {
    every b in survey.uses {
      if a.identifier == b.identifier and survey.are_namesakes(a.declaration, b.declaration) {
        set.has(a.declaration) == set.has(b.declaration)
      }
    }
  }
}

// Whether the set has all or none of a declaration's versions for different builds.
pub spec fn splits_no_versions(survey: Survey, set: Set<DeclarationId>) -> Bool {
  every a in survey.versions {
    every b in survey.versions {
      if a.name == b.name and survey.are_namesakes(a.declaration, b.declaration) {
        set.has(a.declaration) == set.has(b.declaration)
      }
    }
  }
}

// Every link between declarations that have this name, and no other: a set of those declarations
// is closed just if it splits none of the links. Each kind of link has the same claims below.
pub fn all_named(survey: Survey, name: Str) -> List<Link> {
  claim join_only(survey, result, name)
  claim every set: Set<DeclarationId> {
    if survey.all_have_name(set, name) { splits_none(set, result) == is_closed(survey, set) }
  }

  by_identifier(survey, name)
    + by_interface(survey, name)
    + by_struct(survey, name)
    + by_version(survey, name)
}

fn by_identifier(survey: Survey, name: Str) -> List<Link> {
  claim join_only(survey, result, name)
  claim every set: Set<DeclarationId> {
    if survey.all_have_name(set, name) {
      splits_none(set, result) == splits_no_identifier(survey, set)
    }
  }

  uses = survey.uses.filter(use => survey.declarations[use.declaration].name == name)
  by_reason(uses.map(use => Follower {
    declaration: use.declaration,
    reason: :same_identifier(use.identifier),
  }))
}

fn by_version(survey: Survey, name: Str) -> List<Link> {
  claim join_only(survey, result, name)
  claim every set: Set<DeclarationId> {
    if survey.all_have_name(set, name) {
      splits_none(set, result) == splits_no_versions(survey, set)
    }
  }

  versions =
    survey.versions.filter(version => survey.declarations[version.declaration].name == name)
  by_reason(versions.map(version => Follower {
    declaration: version.declaration,
    reason: :version_of(version.name),
  }))
}

// Whether the set has all or none of the namesakes that have one reason.
spec fn splits_no_reason(set: Set<DeclarationId>, namesakes: [Follower]) -> Bool {
  every a in namesakes {
    every b in namesakes {
      if a.reason == b.reason { set.has(a.declaration) == set.has(b.declaration) }
    }
  }
}

// Links each namesake to the first that has the same reason.
fn by_reason(namesakes: [Follower]) -> List<Link> {
  claim every link in result {
    (any one in namesakes { one.declaration == link.a })
      and any other in namesakes { other.declaration == link.b }
  }

  claim every set: Set<DeclarationId> {
    splits_none(set, result) == splits_no_reason(set, namesakes)
  }

  var links = List<Link>(), firsts = Map<Reason, DeclarationId>()
  for i, namesake in namesakes {
    invariant every reason, first in firsts {
      any known in namesakes { known.reason == reason and known.declaration == first }
    }

    invariant every set: Set<DeclarationId> {
      if splits_no_reason(set, namesakes) { splits_none(set, links) }
    }

    invariant every set: Set<DeclarationId> {
      every j in 0..i {
        if splits_none(set, links) {
          firsts.get(namesakes[j].reason) is some(first)
            and set.has(first) == set.has(namesakes[j].declaration)
        }
      }
    }

    first = firsts.get_or_insert(namesake.reason, namesake.declaration)
    if first != namesake.declaration {
      links.push(Link { a: first, b: namesake.declaration, reason: namesake.reason })
    }
  }

  links
}

fn by_interface(survey: Survey, name: Str) -> List<Link> {
  claim join_only(survey, result, name)
  claim every set: Set<DeclarationId> {
    if survey.all_have_name(set, name) {
      splits_none(set, result) == interfaces.splits_no_methods(survey, set)
    }
  }

  var links = List<Link>()
  candidates = Candidates.of(View.before(survey), [name])
  for i, interface in candidates.interfaces {
    invariant every set: Set<DeclarationId> {
      if survey.all_have_name(set, name) {
        splits_none(set, links) == every done in candidates.interfaces[..i] {
          every type_id in candidates.types {
            interfaces.keeps_pair(survey, set, Pair { type_id, interface: done })
          }
        }
      }
    }

    links.append(to_interface(survey, name, interface, candidates.types))
  }

  prove every set: Set<DeclarationId> {
    every pair: Pair {
      if survey.all_have_name(set, name)
          and not (candidates.interfaces.has(pair.interface)
            and candidates.types.has(pair.type_id)) {
        interfaces.keeps_pair(survey, set, pair)
      }
    }
  } by {
    out_of_reach(survey, set, name, pair)
  }

  links
}

// A pair can't be split by renaming a name that one of its types doesn't have.
proof fn out_of_reach(survey: Survey, set: Set<DeclarationId>, name: Str, pair: Pair) {
  claim every shapes: Set<ShapeId> {
    if survey.all_have_name(set, name)
        and (shapes.has(pair.type_id) or shapes.has(pair.interface))
        and View.before(survey).lack(shapes, [name]) {
      interfaces.keeps_pair(survey, set, pair)
    }
  }
}

fn to_interface(survey: Survey, name: Str, interface: ShapeId, types: [ShapeId]) -> List<Link> {
  require survey.shapes[interface].is_interface
  claim join_only(survey, result, name)
  claim every set: Set<DeclarationId> {
    if survey.all_have_name(set, name) {
      splits_none(set, result) == every type_id in types {
        interfaces.keeps_pair(survey, set, Pair { type_id, interface })
      }
    }
  }

  var links = List<Link>()
  for type_id in types {
    links.append(by_pair(survey, name, Pair { type_id, interface }))
  }

  links
}

fn by_pair(survey: Survey, name: Str, pair: Pair) -> List<Link> {
  require survey.shapes[pair.interface].is_interface
  claim join_only(survey, result, name)
  claim every set: Set<DeclarationId> {
    if survey.all_have_name(set, name) {
      splits_none(set, result) == interfaces.keeps_pair(survey, set, pair)
    }
  }

  var links = List<Link>()
  if pair.type_id == pair.interface or not pair.is_binding(survey) { return links }
  methods = interfaces.implementation(View.before(survey), pair) else return links
  members = survey.shapes[pair.interface].members
  for i, wanted in members {
    invariant every set: Set<DeclarationId> {
      if survey.all_have_name(set, name) {
        splits_none(set, links)
          == every j in 0..i { set.has(members[j].declaration) == set.has(methods[j]) }
      }
    }

    if survey.declarations[wanted.declaration].name == name {
      links.push(Link { a: wanted.declaration, b: methods[i], reason: :implements(pair) })
    }
  }

  links
}

fn by_struct(survey: Survey, name: Str) -> List<Link> {
  claim join_only(survey, result, name)
  claim every set: Set<DeclarationId> {
    if survey.all_have_name(set, name) {
      splits_none(set, result) == structs.splits_no_fields(survey, set)
    }
  }

  var links = List<Link>()
  all_twins = structs.twins_with_field(survey, name)
  for i, twins in all_twins {
    invariant every set: Set<DeclarationId> {
      if survey.all_have_name(set, name) {
        splits_none(set, links)
          == every done in all_twins[..i] { structs.keeps_twins(survey, set, done) }
      }
    }

    links.append(by_twins(survey, name, twins))
  }

  links
}

fn by_twins(survey: Survey, name: Str, twins: Twins) -> List<Link> {
  claim join_only(survey, result, name)
  claim every set: Set<DeclarationId> {
    if survey.all_have_name(set, name) {
      splits_none(set, result) == structs.keeps_twins(survey, set, twins)
    }
  }

  var links = List<Link>()
  for i, member in survey.shapes[twins.a].members {
    invariant join_only(survey, links, name)

    if member.form is :field(_) and survey.declarations[member.declaration].name == name {
      other = survey.shapes[twins.b].members[i]
      if other.form is not :field(_) or survey.declarations[other.declaration].name != name {
        panic("twins have the same fields")
      }

      links.push(Link { a: member.declaration, b: other.declaration, reason: :same_fields(twins) })
    }
  }

  links
}

pub fn Follower.explain(self, program: Program) -> Text {
  shapes = program.survey.shapes
  why = match @reason {
    :same_identifier(id) =>
      "the name at {program.at(program.survey.identifiers[id])} stands for both"
    :implements(pair) => {
      tie = "{shapes[pair.type_id].name} implements {shapes[pair.interface].name}"
      if pair.is_always_binding(shapes) {
        tie
      } else {
        "{tie}, which code that can't be checked may rely on"
      }
    }
    :same_fields(twins) => "{shapes[twins.a].name} has to match {shapes[twins.b].name}"
    :version_of(name) => "it's another build's version of {name.text}"
  }

  "{program.describe(@declaration)}, because {why}"
}

type SmallId = Int where 0 <= it < 6

test "a group has just what can be reached from its start" (pairs: List<(SmallId, SmallId)>) {
  var reached: List<Int> = [0]
  for _ in 0..6 {
    for (a, b) in pairs {
      if reached.has(a) { reached.push_unique(b) }
      if reached.has(b) { reached.push_unique(a) }
    }
  }

  group = group_of(0, pairs.map(((a, b)) => Link { a, b, reason: :same_identifier(0) }))
  expect group.chosen.size == reached.size and group.chosen.all(id => reached.has(id))
  expect group.followers.size == reached.size - 1
}
