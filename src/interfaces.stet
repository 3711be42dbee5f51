// Works out which types implement which interfaces, before a rename and after it. It errs toward
// saying that a type does: a pointer's methods count, and a type parameter stands for any type.
import ./members { View }
import ./renames { Program, Rename }
import ./survey { DeclarationId, Shape, ShapeId, Signature, Survey, TypeText }

pub data Pair { type_id: ShapeId, interface: ShapeId }

// Whether the set has both or neither of an interface's method and the one that stands for it, in
// each type that has to go on implementing that interface.
pub spec fn splits_no_methods(survey: Survey, set: Set<DeclarationId>) -> Bool {
  every pair: Pair { keeps_pair(survey, set, pair) }
}

pub spec fn keeps_pair(survey: Survey, set: Set<DeclarationId>, pair: Pair) -> Bool {
  owner = survey.shapes.get(pair.type_id) else return true
  interface = survey.shapes.get(pair.interface) else return true
  is_tied = interface.is_interface
    and pair.type_id != pair.interface
    and ((owner.is_in_module and interface.is_in_module)
      or (interface.is_asserted and not owner.is_interface)
      or survey.unchecked_uses.has(:near_c(pair.type_id, pair.interface))
      or (owner.is_in_module
        and (survey.unchecked_uses.has(:c_hides_type(pair.interface))
          or survey.unchecked_uses.has(:c_hides_interface(pair.type_id))
          or survey.unchecked_uses.has(:left_out_import(pair.interface))))
      or (owner.is_interface and owner.embedded.has(pair.interface)))

  if is_tied and implementation(View.before(survey), pair) returns some(methods) {
    every i, wanted in interface.members { set.has(wanted.declaration) == set.has(methods[i]) }
  }
}

// The type's methods that stand for the interface's, in order. It's none if one is missing.
pub fn implementation(view: View, pair: Pair) -> List<DeclarationId>? {
  spec needed = view.survey.shapes[pair.interface].members
  claim (result is not none) == every wanted in needed {
    view.select(pair.type_id, view.name_of(wanted.declaration)) is [found]
      and found.form is :method(has)
      and wanted.form is :method(needs)
      and could_match(has, needs)
  }

  claim if result is some(methods) {
    methods.size == needed.size and every i, wanted in needed {
      view.select(pair.type_id, view.name_of(wanted.declaration)) is [found]
        and methods[i] == found.declaration
    }
  }

  claim if result is some(methods) {
    every i, wanted in needed { view.text_of(methods[i]) == view.text_of(wanted.declaration) }
  }

  var methods = List<DeclarationId>()
  for wanted in view.survey.shapes[pair.interface].members {
    [found] = view.select(pair.type_id, view.name_of(wanted.declaration)) else return none
    (:method(has), :method(needs)) = (found.form, wanted.form) else return none
    if not could_match(has, needs) { return none }
    methods.push(found.declaration)
  }

  methods
}

fn could_match(a: Signature, b: Signature) -> Bool {
  a.is_variadic == b.is_variadic
    and could_all_be_same(a.parameters, b.parameters)
    and could_all_be_same(a.results, b.results)
}

fn could_all_be_same(a: [TypeText], b: [TypeText]) -> Bool {
  a.size == b.size and every i in 0..a.size { a[i].could_be(b[i]) }
}

// The types that have one of some names, and the interfaces among them. A rename between those
// names can only affect a pair of these.
pub data Candidates { types: List<ShapeId>, interfaces: List<ShapeId> }

pub fn Candidates.of(view: View, names: [Str]) -> Candidates {
  claim every id in 0..view.survey.shapes.size {
    result.types.has(id) or any shapes: Set<ShapeId> { shapes.has(id) and view.lack(shapes, names) }
  }

  claim every id in 0..view.survey.shapes.size {
    result.interfaces.has(id) == (result.types.has(id) and view.survey.shapes[id].is_interface)
  }

  var interfaces = List<ShapeId>(), types = List<ShapeId>()
  for id, shape in view.survey.shapes {
    if view.can_reach(id, names) {
      types.push(id)
      if shape.is_interface { interfaces.push(id) }
    }
  }

  // An explanation names the first that fits, and fmt.Stringer says more than runtime.stringer.
  interfaces.sort_by(id => not view.survey.shapes[id].is_exported)
  Candidates { types, interfaces }
}

// Whether the type has to go on implementing the interface, even if the compiler wouldn't mind.
// Many types outside the module happen to fit a small interface, so those only count if code can
// ask at run time. Where it assigns one to the other, the compiler objects when the plan is
// confirmed, unless that code can't be checked.
pub fn Pair.is_binding(self, survey: Survey) -> Bool {
  @is_always_binding(survey.shapes) or @may_be_used_unchecked(survey)
}

pub fn Pair.is_always_binding(self, shapes: [Shape]) -> Bool {
  (shapes[@type_id].is_in_module and shapes[@interface].is_in_module)
    or @can_be_asked(shapes)
    or @is_by_embedding(shapes)
}

fn Pair.may_be_used_unchecked(self, survey: Survey) -> Bool {
  unchecked = survey.unchecked_uses
  if unchecked.has(:near_c(@type_id, @interface)) { return true }
  survey.shapes[@type_id].is_in_module
    and (unchecked.has(:c_hides_type(@interface))
      or unchecked.has(:c_hides_interface(@type_id))
      or unchecked.has(:left_out_import(@interface)))
}

// An interface has the methods of those that it embeds, even if it declares them again.
fn Pair.is_by_embedding(self, shapes: [Shape]) -> Bool {
  shapes[@type_id].is_interface and shapes[@type_id].embedded.has(@interface)
}

// At run time, a value's type is never an interface.
fn Pair.can_be_asked(self, shapes: [Shape]) -> Bool {
  shapes[@interface].is_asserted and not shapes[@type_id].is_interface
}

pub fn obstacle(program: Program, rename: Rename) -> Text? {
  before = View.before(program.survey)
  after = View.after(program.survey, rename)
  candidates = Candidates.of(before, [rename.from.text, rename.to.text])
  for interface in candidates.interfaces {
    for type_id in candidates.types {
      if type_id == interface { continue }
      if change(program, Pair { type_id, interface }, before, after) is some(reason) {
        return reason
      }
    }
  }

  none
}

fn change(program: Program, pair: Pair, before: View, after: View) -> Text? {
  shapes = program.survey.shapes
  (type_name, interface) = (shapes[pair.type_id].name[..], shapes[pair.interface].name[..])
  was = implementation(before, pair) else {
    if not pair.can_be_asked(shapes) or implementation(after, pair) is none { return none }
    return "{type_name} would start to implement {interface}, which code asks for at run time"
  }

  now = implementation(after, pair) else {
    if not pair.is_binding(program.survey) { return none }
    return "{type_name} would no longer implement {interface}"
  }

  // This compiles, but calls through the interface go to other code.
  for i, method in was {
    if method != now[i] {
      methods = "{program.describe(now[i])}, and not {program.describe(method)}"
      return "as {interface}, {type_name} would use {methods}"
    }
  }

  none
}
