// The files of a Go module, and places in them.
import io
import ./headers

// The path is relative to the module's folder, with / between its names.
pub data Source { path: Text, bytes: List<u8> }

pub fn Source.folder(self) -> Str { @path[..@path.find_last('/') else 0] }

// A place as Go's tools print it. Lines and columns start at 1, and a column counts bytes.
pub data Position { path: Text, line: Int, column: Int }

pub Position is Shown {
  fn text(self) -> Text { "{@path}:{@line}:{@column}" }
}

pub fn Position.parse(text: Str) -> Position? {
  (rest, column) = text.cut_last(':')
  (path, line) = rest.cut_last(':')
  Position {
    path: path.trim_prefix("./"),
    line: try counting_number(try line),
    column: try counting_number(try column),
  }
}

fn counting_number(digits: Str) -> Int? {
  number = try Int.of(try digits.parse_digits(10))
  if number >= 1 { number } else { none }
}

// Whether the byte at `offset` is at this line and column. A line's ending is in no column.
pub spec fn is_at(bytes: [u8], offset: Int, line: Int, column: Int) -> Bool {
  start = offset - (column - 1)
  0 <= start <= offset < bytes.size
    and (start == 0 or bytes[start - 1] == '\n')
    and bytes[..start].count_of('\n') == line - 1
    and every at in start..=offset { bytes[at] != '\n' }
}

// Returns none if the file has no such line, or the line has no such column.
pub fn Source.offset_of(self, line: Int, column: Int) -> Size? {
  claim if result is some(offset) { is_at(@bytes, offset, line, column) }
  claim if result is none {
    every offset in 0..@bytes.size { not is_at(@bytes, offset, line, column) }
  }

  var start = 0, number = 1
  for offset, byte in @bytes {
    invariant 0 <= start <= offset and (start == 0 or @bytes[start - 1] == '\n')
    invariant every at in start..offset { @bytes[at] != '\n' }
    invariant number == @bytes[..offset].count_of('\n') + 1
    invariant number == @bytes[..start].count_of('\n') + 1

    if byte == '\n' {
      (start, number) = (offset + 1, number + 1)
    } else if number == line and offset - start + 1 == column {
      return offset
    }
  }

  none
}

pub fn Source.position_of(self, offset: Size) -> Position {
  before = @bytes[..offset]
  line_start = if before.find_last('\n') is some(at) { at + 1 } else { 0 }
  Position {
    path: @path,
    line: before.count(byte => byte == '\n') + 1,
    column: offset - line_start + 1,
  }
}

// Reads go.mod, the files that `go build ./...` looks at, those in vendor/, and whatever assembly
// includes. A link among them is an error, since a patch can't change the file behind it.
pub fn read_module(path: Path) -> List<Source> {
  folder = io.Folder.open_to_read(path)
  var files: List<Source> = [Source { path: "go.mod", bytes: folder.read("go.mod") }]
  for entry in folder.walk("", below => is_searched(folder, below)) {
    if entry.stat.kind != :folder and is_source(entry.name) {
      files.push(Source { path: entry.name, bytes: folder.read(entry.name) })
    }
  }

  files + headers.included_by(files, folder)
}

fn is_searched(module: io.Folder, folder: Str) -> Bool {
  if is_hidden(folder) or last_name(folder) == "testdata" { return false }

  // Any other folder that has a go.mod is a module of its own.
  folder.starts_with("vendor/") or module.stat("{folder}/go.mod")?.kind is none | some(:folder)
}

fn is_source(path: Str) -> Bool {
  not is_hidden(path) and (path.ends_with(".go") or path.ends_with(".s"))
}

fn is_hidden(path: Str) -> Bool { last_name(path).get(0) is some('.' | '_') }

fn last_name(path: Str) -> Str { path.cut_last('/').1 else path }
