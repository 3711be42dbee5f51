import file_details
import system { FakeDisk }

fn disk_with(paths: [Str]) -> FakeDisk {
  var disk = FakeDisk.new()
  for path in paths { disk.files["m/{path}"] = [] }
  disk
}

with Fs, Disk, FileInfo, FileControl = disk_with([
  "go.mod", "a.go", "README.md", "_old.go", ".#a.go", "p/b.go", "p/b_test.go", "p/testdata/c.go",
  ".git/d.go", "_attic/e.go", "nested/go.mod", "nested/f.go", "folder.go/g.go", "p/h.s",
])

fn paths_read(is_skipped: Bool) -> List<Text> {
  read_module("m").filter(file => file.is_skipped == is_skipped).map(file => file.path)
}

test "a module has the files that the go command would look at, and those that it skips" {
  expect paths_read(is_skipped: false)
    == ["go.mod", "a.go", "folder.go/g.go", "p/b.go", "p/b_test.go", "p/h.s"]

  expect paths_read(is_skipped: true) == ["_attic/e.go", "_old.go", "p/testdata/c.go"]
}

type Damage = denied_file | denied_folder | link | dangling_link

test "a link or a file that can't be read is only an error if it isn't skipped" {
  folder = each("p", "_attic", "testdata")
  Fs.files["m/{folder}/bad/notes.txt"] = []
  match each(Damage.all) {
    :denied_file => {
      Fs.files["m/{folder}/bad/x.go"] = []
      Fs.denied = ["m/{folder}/bad/x.go"]
    }
    :denied_folder => Fs.denied = ["m/{folder}/bad"]
    :link => file_details.make_symlink("notes.txt", "m/{folder}/bad/x.go")
    :dangling_link => file_details.make_symlink("missing", "m/{folder}/bad/x.go")
  }

  if folder == "p" {
    expect read_module("m") fails io.Error { reason: :denied | :link, .. }
  } else {
    expect paths_read(is_skipped: true) == ["_attic/e.go", "_old.go", "p/testdata/c.go"]
  }
}

test "only a file named go.mod starts another module" {
  Fs.files["m/p/go.mod/notes.txt"] = []
  expect read_module("m").any(file => file.path == "p/b.go")
}

test "a folder with no go.mod isn't a module" {
  expect read_module("m/p") fails io.Error { reason: :missing, .. }
}

test "a position is a path, a line and a column" {
  expect Position.parse("./a:b.go:3:14") == Position { path: "a:b.go", line: 3, column: 14 }
  expect Position.parse(each("a.go", "a.go:3", "a.go:0:1", "a.go:1:-1", "a.go:1:")) is none
  expect Position.parse("a.go:1:99999999999999999999") is none
}

test "a column can't run on into the next line" {
  file = Source { path: "a.go", bytes: copy "ab\ncd".bytes }
  expect file.offset_of(2, 2) == 4
  expect file.offset_of(1, 4) is none and file.offset_of(3, 1) is none
}

test "each byte's position leads back to it" (lines: List<List<u8>>) {
  file = Source { path: "a.go", bytes: lines.join("\n") }
  for offset, byte in file.bytes {
    position = file.position_of(offset)
    if byte != '\n' {
      expect file.offset_of(position.line, position.column) == offset
    }
  }
}

test "whatever the assembler would include from the module is read, and no other header" {
  (written, path) = each(
    ("x.h", "p/x.h"),
    ("./x.inc", "p/x.inc"),
    ("_macros/x.h", "p/_macros/x.h"),
    ("../x.h", "x.h"),
    ("../q//./r/../x.h", "q/x.h"),
  )

  include = each(`#include "{}"`, "  # include\t\"\{}\" // Why.\r").replace("\{}", written)
  is_direct = each(true, false)
  others = "#include \"textflag.h\"\n#include \"../../up.h\"\n#include \"../q\"\n"
  Fs.files["m/p/h.s"] = concat([others, if is_direct { include } else { `#include "first.h"` }])
  Fs.files["m/p/first.h"] = concat([include])
  Fs.files["m/p/for_c.h"] = []
  Fs.files["m/q/r/for_c.h"] = []
  Fs.files["m/{path}"] = concat([include])  // It includes itself.

  paths = paths_read(is_skipped: false)
  expect paths[6..] == if is_direct { [path] } else { ["p/first.h", path] }
}
