// Some of a module is beyond the type checker. A name there might refer to what's being renamed, so
// the rename is refused, since the only other choice is to guess.
import ./left_out
import ./renames { Name, Program, Rename }
import ./survey { Declaration, UncheckedWord, Word }

// Whether a file that's left out has the old name, where that could mean something that's renamed.
pub spec fn leaves_use_behind(program: Program, rename: Rename) -> Bool {
  any word in program.survey.unchecked_words {
    program.left_out.has(word.place.file)
      and word.text == rename.from.text
      and any id in rename.chosen {
        program.survey.declarations.get(id) is some(declaration)
          and is_visible(program, word, declaration, rename.from)
      }
  }
}

spec fn is_visible(
  program: Program,
  word: UncheckedWord,
  declaration: Declaration,
  name: Name,
) -> Bool {
  :identifier(id) = declaration.origin else return false
  home = program.survey.identifiers.get(id) else return false
  is_at_home = program.files.get(home.file) is some(declarer)
    and program.files.get(word.place.file) is some(user)
    and declarer.folder() == user.folder()

  if declaration.is_top_level {
    return is_at_home or (name.is_exported and word.may_be_imported)
  }

  declaration.kind is :field | :method and (is_at_home or name.is_exported)
}

pub fn obstacle(program: Program, rename: Rename) -> Text? {
  claim if result is none { not leaves_use_behind(program, rename) }

  in_code(program, rename, rename.from)
    else in_code(program, rename, rename.to)
    else for_linker(program, rename)
    else for_cgo(program, rename)
    else local_named_c(program, rename)
}

fn in_code(program: Program, rename: Rename, name: Name) -> Text? {
  word = try program.survey.unchecked_words.first_where(found => {
    found.text == name.text
      and rename.chosen.any(id => could_mean(program, found, program.survey.declarations[id], name))
  })

  "{word.text} at {program.at(word.place)} can't be checked, {why_unchecked(program, word)}"
}

// Whole packages are left out, so their own namesakes would be in the way of most common names.
fn could_mean(program: Program, word: UncheckedWord, declaration: Declaration, name: Name) -> Bool {
  file = word.place.file
  if declaration.is_top_level and program.left_out.has(file) and not word.may_be_imported {
    return program.is_in_folder_of(file, declaration)
  }

  program.could_name(file, declaration, name)
}

fn for_linker(program: Program, rename: Rename) -> Text? {
  chosen = rename.chosen.map(id => program.survey.declarations[id])
  if chosen.all(declaration => declaration.is_local()) { return none }

  // The linker takes two symbols that have one name for the same thing.
  is_symbol = chosen.any(declaration => declaration.is_top_level)
  word = try program.survey.linker_words.first_where(found => {
    spells(found, rename.from.text) or (is_symbol and found.text == rename.to.text)
  })

  "{word.text} at {program.at(word.place)} is in assembly or a directive, which can't be checked"
}

// cgo adds a file to each package that imports "C".
fn for_cgo(program: Program, rename: Rename) -> Text? {
  declarations = program.survey.declarations
  name = rename.to.text
  is_built_in = declarations.any(other => other.name == name and other.package.is_empty())
  is_generated = ["_C", "_cgo", "__cgo"].any(prefix => name.starts_with(prefix))
  if not (is_built_in or is_generated or name is "syscall" | "unsafe" | "runtime_throw") {
    return none
  }

  imports = declarations.filter(other => other.name == "C" and other.origin is :unnamed_import(_))
  id = try rename.chosen.keys().first_where(chosen => {
    declarations[chosen].is_top_level
      and imports.any(cgo => cgo.package == declarations[chosen].package)
  })

  "{program.describe(id)} can't be called {name}, which the code that cgo adds to its package may need"
}

// A local hides the import from the type checker, but not from cgo.
fn local_named_c(program: Program, rename: Rename) -> Text? {
  if rename.to.text != "C" { return none }
  id = try rename.chosen.keys().first_where(chosen => {
    declaration = program.survey.declarations[chosen]
    declaration.is_local()
      and declaration.kind != :label
      and declaration.origin is :identifier(identifier)
      and program.survey.in_cgo_functions.has(identifier)
  })

  "{program.describe(id)} can't be called C, because cgo takes every C.x in its file for C's own"
}

// Assembly joins names with an underscore, as in Point_x and const_limit.
fn spells(word: Word, name: Str) -> Bool {
  word.text == name or word.text.starts_with("{name}_") or word.text.ends_with("_{name}")
}

fn why_unchecked(program: Program, word: UncheckedWord) -> Text {
  if program.left_out.get(word.place.file) is some(cause) {
    "since {left_out.explain(program, word.place.file, cause)}"
  } else if program.files[word.place.file].path.starts_with("vendor/") {
    "because it's in vendored code that depends on this module"
  } else if program.survey.packages[word.place.file] is none {
    "because no build was found in which its file compiles"
  } else {
    "because its meaning depends on C code"
  }
}
