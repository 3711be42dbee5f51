// Writes patches that `git apply` and `patch -p1` accept.
import diff
import system

const context_lines = 3

pub fn for_file(path: Str, before: [u8], after: [u8]) -> List<u8> {
  header = "--- {file_label("a/{path}")}\n+++ {file_label("b/{path}")}\n"
  concat([header, diff.unified(before, after, context_lines)])
}

// Quotes a path as git does. A space needs quotes too, or `patch` takes it for the end of the name.
fn file_label(path: Str) -> Text {
  bytes = system.raw_name_bytes(path)
  escaped = bytes.map(byte => escape(byte)).join("")
  if escaped == path and not path.has(' ') { escaped } else { "\"{escaped}\"" }
}

fn escape(byte: u8) -> Text {
  match byte {
    '"' | '\\' => "\\{Char(byte)}"
    ' '..='~' => "{Char(byte)}"
    else => "\\{Int(byte).to_radix(8, 3)}"
  }
}

test "a patch names its file, and marks a missing newline" {
  expect for_file("p/x.go", "a\nb", "a\nc").utf8() == """
    --- a/p/x.go
    +++ b/p/x.go
    @@ -1,2 +1,2 @@
     a
    -b
    \\ No newline at end of file
    +c
    \\ No newline at end of file

    """
}

expect file_label("a/my file.go") == `"a/my file.go"`
expect file_label("a/é\n\".go") == `"a/\303\251\012\".go"`
