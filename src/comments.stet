// Finds the words in comments that follow a rename, and those that a developer has to check.
import unicode
import ./renames { Program, Rename }
import ./survey { Comment, CommentLine, DocLink, Go, Place, Survey }

// `places` has each word that changes.
pub data Rewording { places: List<Place> = [], cautions: List<Text> = [] }

// A whole word of a comment. `start` is an offset in its line.
data Word { line: read CommentLine, start: Size, text: Str }

// A link is stranded if its name becomes private to another package.
type Verdict = change | stay | warn | strand

// A rename, and the folder and path of each package where a package-level name stays as the old
// one.
data Editor { program: read Program, rename: read Rename, keepers: Set<(Text, Text)> }

// Whether the old name at this place is in prose, and is either in a renamed declaration's own
// comment or the part of a link that refers to one.
pub spec fn may_change(survey: Survey, rename: Rename, place: Place) -> Bool {
  any comment in survey.comments { may_change_in(comment, rename, place) }
}

spec fn may_change_in(comment: Comment, rename: Rename, place: Place) -> Bool {
  is_prose = any line in comment.lines {
    line.purpose == :prose
      and line.offset <= place.offset
      and place.offset + rename.from.text.size <= line.offset + line.text.size
  }

  is_in_link = any link in comment.links { link.start <= place.offset < link.end }
  is_own = any owner in comment.owners { rename.chosen.has(owner) }
  refers_to_it = any link in comment.links {
    any name in link.parts {
      name.offset == place.offset and rename.chosen.has(name.declaration)
    }
  }

  place.file == comment.file and is_prose and if is_in_link { refers_to_it } else { is_own }
}

pub fn reword(program: Program, rename: Rename) -> Rewording {
  claim every place in result.places { may_change(program.survey, rename, place) }

  editor = Editor { program, rename, keepers: keepers_of_name(program, rename) }
  var rewording = Rewording {}
  for comment in program.survey.comments {
    if not comment.lines.any(line => line.text.contains(rename.from.text)) { continue }
    Rewording { places, cautions } = editor.reword(comment)
    rewording.places.append(places)
    rewording.cautions.append(cautions)
  }

  rewording
}

fn keepers_of_name(program: Program, rename: Rename) -> Set<(Text, Text)> {
  var keepers = Set<(Text, Text)>()
  for id, declaration in program.survey.declarations {
    :identifier(identifier) = declaration.origin else continue
    is_namesake = declaration.is_top_level and declaration.name == rename.from.text
    if is_namesake and not rename.chosen.has(id) {
      home = program.files[program.survey.identifiers[identifier].file]
      keepers.add((home.folder(), declaration.package))
    }
  }

  keepers
}

fn Editor.reword(self, comment: Comment) -> Rewording {
  claim every place in result.places { may_change_in(comment, @rename, place) }

  words = comment.lines.flat_map(line => words_of(line))
  subjects = subject_offsets(words)
  var rewording = Rewording {}, has_warned = false
  for word in words {
    if word.text != @rename.from.text { continue }
    place = Place { file: comment.file, offset: word.offset() }
    match @judge(comment, word, is_subject: subjects.has(place.offset)) {
      :change => rewording.places.push(place)
      :warn if not has_warned => {
        rewording.cautions.push(@caution(place, "stays as it is in a comment"))
        has_warned = true
      }
      :strand =>
        rewording.cautions.push(@caution(place, "stays as it is in a link from another package"))
      :warn | :stay => {}
    }
  }

  rewording
}

fn Editor.caution(self, place: Place, problem: Str) -> Text {
  "{@rename.from.text} at {@program.at(place)} {problem}"
}

// What becomes of a word that spells the old name.
fn Editor.judge(self, comment: Comment, word: Word, is_subject: Bool) -> Verdict {
  link = comment.links.first_where(found => found.start <= word.offset() < found.end)
  if word.line.purpose == :prose and link is some(around) {
    return @judge_in_link(around, Place { file: comment.file, offset: word.offset() })
  }

  if not comment.owners.any(id => @rename.chosen.has(id)) {
    return if word.is_argument() and @could_be_named_in(comment.file) { :warn } else { :stay }
  }

  is_meant = is_subject or (word.follows_space() and @is_distinctive_in(comment.file))
  if is_meant and word.line.purpose == :prose and @stays_prose(comment, word) {
    :change
  } else {
    :warn
  }
}

// The name `line` would make a directive of `//row is next`.
fn Editor.stays_prose(self, comment: Comment, word: Word) -> Bool {
  Go.is_prose("{word.before()}{@rename.to.text}{word.after()}", comment.ends_example)
}

fn Editor.judge_in_link(self, link: DocLink, place: Place) -> Verdict {
  renamed = link.parts.first_where(
    found => found.offset == place.offset and @rename.chosen.has(found.declaration)
  ) else return :stay

  becomes_private = @rename.from.is_exported and not @rename.to.is_exported
  is_at_home = @program.survey.declarations[renamed.declaration].package == @package_of(place.file)
  if becomes_private and not is_at_home { :strand } else { :change }
}

fn Editor.package_of(self, file: Size) -> Str {
  package = @program.survey.packages[file] else panic("a file that has comments is in a package")
  package.path
}

// Whether the old name is unlikely to be an English word, or to mean another declaration.
fn Editor.is_distinctive_in(self, file: Size) -> Bool {
  @rename.from.text.char_list().any(char => unicode.is_upper(char))
    and not @keepers.has((@program.files[file].folder(), @package_of(file)))
}

fn Editor.could_be_named_in(self, file: Size) -> Bool {
  @rename.chosen.any(id => {
    declaration = @program.survey.declarations[id]
    not declaration.is_local() and @program.could_name(file, declaration, @rename.from)
  })
}

// A doc comment names its subject in its first word, or in its second after an article.
fn subject_offsets(words: [Word]) -> List<Size> {
  prose = words.filter(word => word.line.purpose == :prose)
  count = if prose.first() is some(first) and first.is_article() { 2 } else { 1 }
  prose.first_items(count).filter(word => word.stands_apart()).map(word => word.offset())
}

fn words_of(line: CommentLine) -> List<Word> {
  claim every word in result {
    word.line == line and word.start + word.text.size <= line.text.size
  }

  var words = List<Word>(), rest = line.text[..]
  loop {
    (_, from_word) = unicode.split_prefix_where(rest, char => not is_in_word(char))
    if from_word.is_empty() { return words }
    (text, after) = unicode.split_prefix_where(from_word, is_in_word)
    words.push(Word { line, start: line.text.size - from_word.size, text })
    rest = after
  }
}

fn is_in_word(char: Char) -> Bool {
  unicode.is_letter(char) or unicode.is_digit(char) or char == '_'
}

fn Word.offset(self) -> Size { @line.offset + @start }

fn Word.before(self) -> Str { @line.text[..@start] }

fn Word.after(self) -> Str { @line.text[@start + @text.size..] }

fn Word.follows_space(self) -> Bool {
  not unicode.split_suffix_where(@before(), char => char.is_space()).1.is_empty()
}

fn Word.stands_apart(self) -> Bool { @follows_space() or @before() is "//" | "/*" }

fn Word.is_article(self) -> Bool {
  has_space_after = if @after().get(0) is some(byte) { byte.is_space() } else { true }
  @text is "A" | "An" | "The" and @stands_apart() and has_space_after
}

// Whether it's in a directive, and isn't part of that directive's own name.
fn Word.is_argument(self) -> Bool {
  @line.purpose == :directive and @before().bytes.any(byte => byte.is_space())
}
