// The files of a Go module, and places in them.
import io
import ./headers

pub data Source {
  path: Text,  // It's relative to the module's folder, with / between its names.
  bytes: List<u8>,
  is_skipped: Bool = false,  // A Go file that `go build ./...` skips is searched, but not compiled.
}

pub fn Source.folder(self) -> Str { @path[..@path.find_last('/') else 0] }

// A place as Go's tools print it. Lines and columns start at 1, and a column counts bytes.
pub data Position { path: Text, line: Int, column: Int }

pub Position is Shown {
  fn text(self) -> Text { "{@path}:{@line}:{@column}" }
}

pub fn Position.parse(text: Str) -> Position? {
  (rest, column) = text.cut_last(':')
  (path, line) = rest.cut_last(':')
  Position {
    path: path.trim_prefix("./"),
    line: try counting_number(try line),
    column: try counting_number(try column),
  }
}

fn counting_number(digits: Str) -> Int? {
  number = try Int.of(try digits.parse_digits(10))
  if number >= 1 { number } else { none }
}

// Whether the byte at `offset` is at this line and column. A line's ending is in no column.
pub spec fn is_at(bytes: [u8], offset: Int, line: Int, column: Int) -> Bool {
  start = offset - (column - 1)
  0 <= start <= offset < bytes.size
    and (start == 0 or bytes[start - 1] == '\n')
    and bytes[..start].count_of('\n') == line - 1
    and every at in start..=offset { bytes[at] != '\n' }
}

// Returns none if the file has no such line, or the line has no such column.
pub fn Source.offset_of(self, line: Int, column: Int) -> Size? {
  claim if result is some(offset) { is_at(@bytes, offset, line, column) }
  claim if result is none {
    every offset in 0..@bytes.size { not is_at(@bytes, offset, line, column) }
  }

  var start = 0, number = 1
  for offset, byte in @bytes {
    invariant 0 <= start <= offset and (start == 0 or @bytes[start - 1] == '\n')
    invariant every at in start..offset { @bytes[at] != '\n' }
    invariant number == @bytes[..offset].count_of('\n') + 1
    invariant number == @bytes[..start].count_of('\n') + 1

    if byte == '\n' {
      (start, number) = (offset + 1, number + 1)
    } else if number == line and offset - start + 1 == column {
      return offset
    }
  }

  none
}

pub fn Source.position_of(self, offset: Size) -> Position {
  before = @bytes[..offset]
  line_start = if before.find_last('\n') is some(at) { at + 1 } else { 0 }
  Position {
    path: @path,
    line: before.count(byte => byte == '\n') + 1,
    column: offset - line_start + 1,
  }
}

// Reads go.mod, the files that `go build ./...` looks at, those in vendor/, and whatever assembly
// includes. A link among them is an error, since a patch can't change the file behind it. The Go
// files that it skips come last.
pub fn read_module(path: Path) -> List<Source> {
  folder = io.Folder.open_to_read(path)
  var files: List<Source> = [Source { path: "go.mod", bytes: folder.read("go.mod") }]
  var skipped = List<Source>()
  for entry in folder.walk("", below => is_searched(folder, below)) {
    if is_skipped(entry.name) {
      skipped.append(read_skipped(folder, entry.name))
    } else if entry.stat.kind != :folder and is_source(entry.name) {
      files.push(Source { path: entry.name, bytes: folder.read(entry.name) })
    }
  }

  files + headers.included_by(files, folder) + skipped
}

// The Go files at a skipped path or below it. They never change, so a link or anything else that
// can't be read is left out. `walk` would lose a whole folder for one entry that it can't look up.
fn read_skipped(module: io.Folder, path: Str) -> List<Source> {
  if is_hidden(path) { return [] }
  {
    if module.stat(path)?.kind == :folder {
      if is_nested_module(module, path) { return [] }
      module.list_names(path).flat_map(name => read_skipped(module, "{path}/{name}"))
    } else {
      if not path.ends_with(".go") { return [] }
      [Source { path, bytes: module.read(path), is_skipped: true }]
    }
  } catch io.Error(_) {
    []
  }
}

fn is_searched(module: io.Folder, folder: Str) -> Bool {
  if is_hidden(folder) or is_skipped(folder) { return false }
  folder.starts_with("vendor/") or not is_nested_module(module, folder)
}

fn is_nested_module(module: io.Folder, folder: Str) -> Bool {
  module.stat("{folder}/go.mod") is some(stat) and stat.kind != :folder
}

pub fn is_skipped(path: Str) -> Bool {
  path.split('/').any(name => name == "testdata" or name.starts_with("_"))
}

fn is_source(path: Str) -> Bool {
  not is_hidden(path) and (path.ends_with(".go") or path.ends_with(".s"))
}

fn is_hidden(path: Str) -> Bool { last_name(path).starts_with(".") }

fn last_name(path: Str) -> Str { path.cut_last('/').1 else path }
