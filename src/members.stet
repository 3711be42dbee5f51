// Looks up fields and methods as Go does, through embedded fields, and checks that a rename doesn't
// change what any selector finds.
import ./renames { Program, Rename }
import ./survey { DeclarationId, Member, ShapeId, Survey }

// Private members from different packages never meet, even if they're spelled alike. So a private
// name comes with its package, and an exported one with none.
pub data MemberName { text: Str, package: Str? }

// The module's members, under their names from before a rename or after it.
pub type View { pub readonly survey: read Survey, rename: read Rename? }

pub fn View.before(survey: Survey) -> View { View { survey, rename: none } }

pub fn View.after(survey: Survey, rename: Rename) -> View { View { survey, rename } }

pub fn View.name_of(self, id: DeclarationId) -> MemberName {
  declaration = @survey.declarations[id]
  if @rename is some(rename) and rename.chosen.has(id) {
    return member_name(rename.to.text, rename.to.is_exported, declaration.package)
  }

  member_name(declaration.name, declaration.is_exported, declaration.package)
}

fn member_name(text: Str, is_exported: Bool, package: Str) -> MemberName {
  MemberName { text, package: if is_exported { none } else { package } }
}

pub spec fn View.text_of(self, id: DeclarationId) -> Str? {
  if @rename is some(rename) and rename.chosen.has(id) { return rename.to.text }
  (try @survey.declarations.get(id)).name
}

// Whether none of these types has a member with one of the names, or embeds any type but these.
pub spec fn View.lack(self, shapes: Set<ShapeId>, names: [Str]) -> Bool {
  every id in shapes { @lacks(id, shapes, names) }
}

spec fn View.lacks(self, id: ShapeId, shapes: Set<ShapeId>, names: [Str]) -> Bool {
  @survey.shapes.get(id) is some(shape)
    and (every inner in shape.embedded { shapes.has(inner) })
    and every member in shape.members {
      @text_of(member.declaration) is some(text) and not names.has(text)
    }
}

// The members with this name at the shallowest depth that has any. A selector needs exactly one. A
// member is listed twice if several paths of that depth lead to it.
pub fn View.select(self, shape: ShapeId, name: MemberName) -> List<Member> {
  claim every member in result { @text_of(member.declaration) == some(name.text) }
  claim every shapes: Set<ShapeId> {
    if shapes.has(shape) and @lack(shapes, [name.text]) { result.is_empty() }
  }

  var level: List<ShapeId> = [shape], seen = Set<ShapeId>()
  while not level.is_empty() {
    invariant every shapes: Set<ShapeId> {
      if shapes.has(shape) and @lack(shapes, [name.text]) {
        every id in level { shapes.has(id) }
      }
    }

    found = level.flat_map(id => {
      @survey.shapes[id].members.filter(member => @name_of(member.declaration) == name)
    })

    if not found.is_empty() { return found }
    seen.extend(level)

    // Two paths to a type are as ambiguous as any number, and all of them could be exponentially
    // many.
    var deeper = List<ShapeId>()
    for id in level {
      invariant every shapes: Set<ShapeId> {
        if shapes.has(shape) and @lack(shapes, [name.text]) {
          every next in deeper { shapes.has(next) }
        }
      }

      for inner in @survey.shapes[id].embedded {
        invariant every shapes: Set<ShapeId> {
          if shapes.has(shape) and @lack(shapes, [name.text]) {
            every next in deeper { shapes.has(next) }
          }
        }

        if not seen.has(inner) and deeper.count(other => other == inner) < 2 { deeper.push(inner) }
      }
    }

    level = deeper
  }

  []
}

// Whether the type has a member with one of these names, at any depth, even if it's hidden.
pub fn View.can_reach(self, shape: ShapeId, names: [Str]) -> Bool {
  claim result or any shapes: Set<ShapeId> { shapes.has(shape) and @lack(shapes, names) }

  var waiting: List<ShapeId> = [shape], seen = Set.of([shape])
  while waiting.pop() is some(id) {
    invariant seen.has(shape)
    invariant every done in seen { waiting.has(done) or @lacks(done, seen, names) }

    if @survey.shapes[id].members.any(member => names.has(@name_of(member.declaration).text)) {
      return true
    }

    for count, inner in @survey.shapes[id].embedded {
      invariant seen.has(shape)
      invariant every i in 0..count { seen.has(@survey.shapes[id].embedded[i]) }
      invariant every done in seen { done == id or waiting.has(done) or @lacks(done, seen, names) }

      if not seen.has(inner) { waiting.push(inner) }
      seen.add(inner)
    }
  }

  false
}

pub fn obstacle(program: Program, rename: Rename) -> Text? {
  clash(program, rename) else changed_selector(program, rename)
}

fn clash(program: Program, rename: Rename) -> Text? {
  after = View.after(program.survey, rename)
  for shape in program.survey.shapes {
    ids = shape.members.map(member => member.declaration)
    renamed = ids.first_where(id => rename.chosen.has(id)) else continue
    other = ids.first_where(id => id != renamed and after.name_of(id) == after.name_of(renamed))
      else continue

    return "{program.clash(renamed, other)} in {shape.name}"
  }

  none
}

fn changed_selector(program: Program, rename: Rename) -> Text? {
  after = View.after(program.survey, rename)
  for use in program.survey.uses {
    :member_of(shape) = use.lookup else continue
    if not rename.would_have_name(program.survey, use.declaration) { continue }
    found = after.select(shape, after.name_of(use.declaration)).map(member => member.declaration)
    other = found.first_where(id => id != use.declaration) else continue
    if found.size == 1 { return program.capture(use, other) }
    choices = "{program.describe(found[0])} and {program.describe(found[1])}"
    return "{program.describe_use(use)} would be ambiguous between {choices}"
  }

  none
}
