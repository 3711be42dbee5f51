// What go/parser and go/types know about a module. survey.go answers the port. The Go side decides
// what to look at: which builds to try, given the new name, and which errors are real and not just
// the effect of C's types. Whether a rename is safe, and what it changes, is decided in Stet.
import grants
import ./sources { Source }

// Each id is a position in one of the Survey's lists. Identifiers are numbered in the order of the
// source, so a rename doesn't change their ids, although it moves them.
pub type IdentifierId = Size
pub type DeclarationId = Size
pub type ScopeId = Size
pub type ShapeId = Size
pub type TypeId = Size

// `file` is a position in the list of files that was surveyed.
pub data Place { file: Size, offset: Size }

pub data Package { path: Text, name: Text }

pub table Kind | noun: Str {
  constant     | "constant"
  variable     | "variable"
  type_name    | "type"
  function     | "function"
  method       | "method"
  field        | "field"
  label        | "label"
  import_name  | "import"
}

// Tells a declaration from every other, in a way that a rename doesn't change.
pub type Origin = identifier(IdentifierId) | unnamed_import(Text) | outside(Text)

pub data Declaration {
  name: Text,
  kind: Kind,
  origin: Origin,
  is_exported: Bool,
  is_top_level: Bool,
  package: Text,  // The import path, which is empty for what's built into the language.
}

// Whether only its own file can name it.
pub fn Declaration.is_local(self) -> Bool { not @is_top_level and @kind is not :field | :method }

// An identifier that declares or refers to something. One identifier may have several uses: a file
// is checked in each build, with and without tests, and an embedded field also refers to its type.
pub data Use { identifier: IdentifierId, declaration: DeclarationId, lookup: Lookup }

// A package-level name, such as m/p.step, or a member of a package-level type, such as m/p.T.step.
// Packages in two folders can have one path, as p's external tests and the folder p_test do.
pub data FullName { folder: Text, text: Text }

// What a full name stands for in some build.
pub data Version { name: FullName, declaration: DeclarationId }

// Where the search for a name starts. It's `direct` if nothing could come between the identifier
// and its declaration, as in the declaration itself, a struct literal's key or `fmt.Println`.
pub type Lookup = direct | in_scope(ScopeId) | member_of(ShapeId)

// A function's labels have a local scope of their own, with no parent.
pub type Level = universe | package | file | local

// A local name isn't visible in all of its scope, but only from an offset on.
pub data Entry { declaration: DeclarationId, visible_from: Size }

pub data Scope { level: Level, parent: ScopeId?, entries: List<Entry> }

// Identical types have the same text. A generic one's ends at its first type parameter.
pub data TypeText { known: Text, is_generic: Bool }

pub fn TypeText.could_be(self, other: TypeText) -> Bool { @covers(other) or other.covers(self) }

fn TypeText.covers(self, other: TypeText) -> Bool {
  if @is_generic { other.known.starts_with(@known) } else { self == other }
}

pub data Signature { parameters: List<TypeText>, results: List<TypeText>, is_variadic: Bool }

pub type Form = field(TypeText) | method(Signature)

pub data Member { declaration: DeclarationId, form: Form, has_tag: Bool }

// The fields and methods of a type. A generic type has one shape for all of its instances, and a
// pointer has the shape of what it points to.
pub data Shape {
  name: Text,
  is_named: Bool,
  is_exported: Bool,
  is_interface: Bool,
  is_in_module: Bool,
  is_asserted: Bool,      // Whether a type assertion, a type switch or reflection may ask for it.
  members: List<Member>,  // Fields come first. An interface's include those that it embeds.
  // The types of a struct's embedded fields, or an interface's interfaces.
  embedded: List<ShapeId>,
}

// Code that can't be checked may use a type as an interface, and then nothing would notice if a
// rename took away one of its methods. Each case is named for what keeps Go from checking.
pub type UncheckedUse =
  // C's types can reach some code that uses this type as this interface.
  | near_c(type_id: ShapeId, interface: ShapeId)
  // A value whose type C hides is used as this interface, so it could be any of the module's.
  | c_hides_type(interface: ShapeId)
  // This type is declared as C's or embeds such a type, and a value that may be one goes to a place
  // whose type C hides, which could be any interface.
  | c_hides_interface(type_id: ShapeId)
  // A left-out file imports the package that has this interface, so it could be using any of the
  // module's types as one.
  | left_out_import(interface: ShapeId)

// An explicit conversion between structs, or pointers to them.
pub data StructConversion { from: ShapeId, to: ShapeId }

// A type that's `unknown` could be any: it's a type parameter, or an interface inside itself.
pub type TypeKind = structure | interface | unknown | other

// The type of a field, a method, an element, a parameter or a type argument.
pub data Part { member: DeclarationId?, type_id: TypeId }

// All that a type's identity depends on. `details` has what no rename affects, such as an array's
// length, a struct's tags or which named type it is. A type's parts have lower ids than its own.
pub data Type { kind: TypeKind, details: Text, parts: List<Part> }

// It's asserted if it's any part of the type in an assertion or a type switch's case, even by way
// of a type parameter.
pub data UnnamedStruct { type_id: TypeId, is_asserted: Bool }

pub data Word { place: Place, text: Text }

// An identifier that no build gave a meaning. It may be imported if it follows the name of one of
// the module's packages or one given to an import, or has no qualifier in a file with a dot import.
pub data UncheckedWord { place: Place, text: Text, may_be_imported: Bool }

// Anything but prose does something: cgo compiles a preamble, and `go test` expects an output.
pub type Purpose = prose | directive | preamble | output

// Its text has its markers. All of a /* */ counts as one line.
pub data CommentLine { offset: Size, text: Text, purpose: Purpose }

// A name in documentation, and a declaration of the module that it stands for in some build.
pub data Reference { offset: Size, declaration: DeclarationId }

// What's between the brackets of a link such as [pkg.Type.Member]. The offsets are in its file.
pub data DocLink { start: Size, end: Size, parts: List<Reference> }

// Lines with no code or blank line between them.
pub data Comment {
  file: Size,
  lines: List<CommentLine>,
  // The package-level names, fields and methods whose doc comment or trailing comment it is.
  owners: List<DeclarationId>,
  links: List<DocLink>,
  ends_example: Bool,  // Whether it's an example's last comment, which could give its output.
}

pub data Example {
  function: DeclarationId,
  subjects: List<Reference>,  // its folder's F, or T and M, with their offsets in its name
  imported: List<Reference>,  // those that `go test` finds in the packages that its own imports
  output: Text?,              // It's none if the example is only compiled, and not run.
  is_accepted: Bool,          // Whether `go test` accepts its name, in each build that has it.
}

// What's in its own folder comes before anything that's imported.
pub fn Example.named_after(self) -> [Reference] {
  if @subjects.is_empty() { @imported } else { @subjects }
}

// A package is compiled in each build, and again for any tests that add files to it or to what it
// imports. It may compile in one of those and not in another.
pub data Compilation {
  package: Text,
  under_test: Text,    // The package whose tests it's compiled for. It's empty if there's none.
  other_build: Text?,  // It's none for this machine's own build.
}

// The first error in a package that doesn't compile.
pub data Problem { place: Place, message: Text, compilation: Compilation }

// A platform, and the tags that are the opposite of their defaults.
pub data Build { system: Text, processor: Text, flipped: Text }

// Which builds to try. They depend on the names in the module and on the new one, which can make an
// override. So only the first survey is `for_name`, and those that are compared with it are `given`
// its builds.
pub type Builds = for_name(Text) | given(List<Build>)

pub data Survey {
  builds: List<Build>,       // those that were tried, in order
  packages: List<Package?>,  // for each file, the package that it was checked in
  // For each Go file, the import path of its folder. It's none for a program that stands alone.
  import_paths: List<Text?>,
  identifiers: List<Place>,
  declarations: List<Declaration>,
  uses: List<Use>,
  versions: List<Version>,
  scopes: List<Scope>,
  shapes: List<Shape>,
  unchecked_uses: Set<UncheckedUse>,
  struct_conversions: List<StructConversion>,
  unnamed_structs: List<UnnamedStruct>,  // those of the module that have fields
  types: List<Type>,                     // those structs, and all of their parts
  unchecked_words: List<UncheckedWord>,
  linker_words: List<Word>,  // names in assembly, its headers, //go:linkname and //export
  // The identifiers inside a function or a signature, in the files that import "C".
  in_cgo_functions: List<IdentifierId>,
  // Each exported name's first place in each skipped file that imports a package of the module.
  mentions: List<Word>,
  problems: List<Problem>,
  // The rest is only reported `with_docs`, for the module's own files that compile in some build.
  comments: List<Comment>,
  examples: List<Example>,
}

pub type Spelling = exported | private | not_an_identifier

pub port Go {
  classify(name: Str) readonly -> Spelling

  // Whether a comment's line, with its markers, would be neither a directive nor start an output.
  is_prose(line: Str, ends_example: Bool) readonly -> Bool

  // The first file is go.mod. `goroot` is the Go installation that has the standard library.
  // The files that are `left_out` are still compiled for their problems, but all of their words are
  // reported as unchecked.
  survey(
    files: [Source],
    goroot: grants.Readable,
    with_docs: Bool,
    left_out: [Size],
    builds: Builds,
  ) readonly within forever -> Survey
}

pub spec fn Survey.compiles_here(self) -> Bool {
  every problem in @problems { problem.compilation.other_build is not none }
}

pub spec fn Survey.has_name(self, id: DeclarationId, name: Str) -> Bool {
  @declarations.get(id) is some(declaration) and declaration.name == name
}

pub spec fn Survey.all_have_name(self, ids: Set<DeclarationId>, name: Str) -> Bool {
  every id in ids { @has_name(id, name) }
}

pub spec fn Survey.are_namesakes(self, a: DeclarationId, b: DeclarationId) -> Bool {
  @declarations.get(a) is some(declaration) and @has_name(b, declaration.name)
}

// The uses of the identifier that covers this byte.
pub fn Survey.uses_at(self, byte: Place) -> List<Use> {
  @uses.filter(use => {
    start = @identifiers[use.identifier]
    size = @declarations[use.declaration].name.size
    start.file == byte.file and start.offset <= byte.offset < start.offset + size
  })
}
