// Writes patches that `git apply` and `patch -p1` accept. The spec functions say how those read
// one.
import diff
import system

const context_lines = 3

// Whether this is a header that names the file, and then hunks that turn `before` into `after`.
// They have to apply exactly, at the lines that they give.
pub spec fn changes_file(patch: [u8], path: Str, before: [u8], after: [u8]) -> Bool {
  (old_line, some(rest)) = patch.cut('\n') else return false
  (new_line, some(hunks)) = rest.cut('\n') else return false
  name_in(old_line, "--- ") == some("a/" + system.raw_name_bytes(path))
    and name_in(new_line, "+++ ") == some("b/" + system.raw_name_bytes(path))
    and diff.apply_exactly(before, hunks) == some(after)
}

// The file that a header's line names. It's none if the name could be misread.
spec fn name_in(line: [u8], marker: [u8]) -> [u8]? {
  label = line.strip_prefix(marker) else return none
  if every byte in label { '!' <= byte <= '~' and byte != '"' and byte != '\\' } { return label }
  if label[0] == '"' { unquoted(label[1..]) } else { none }
}

// Reads what follows an opening quote, with C's escapes. The closing quote has to come last.
spec fn unquoted(text: [u8]) -> [u8]? {
  match text {
    ['"'] => some([])
    ['\\', '"' | '\\', ..] => diff.prepended([text[1]], unquoted(text[2..]))
    ['\\', '0'..='3', '0'..='7', '0'..='7', ..] => {
      byte = u8(64 * (text[1] - '0') + 8 * (text[2] - '0') + (text[3] - '0'))
      diff.prepended([byte], unquoted(text[4..]))
    }
    ['"' | '\\', ..] => none
    [' '..='~', ..] => diff.prepended([text[0]], unquoted(text[1..]))
    else => none
  }
}

pub fn for_file(path: Str, before: [u8], after: [u8]) -> List<u8> {
  claim changes_file(result, path, before, after)

  name = system.raw_name_bytes(path)
  old_line = header_line("--- ", concat(["a/", name]))
  new_line = header_line("+++ ", concat(["b/", name]))
  concat([old_line, "\n", new_line, "\n", diff.unified(before, after, context_lines)])
}

// Quotes a name as git does. A space needs quotes too, or `patch` takes it for the end of the name.
fn header_line(marker: [u8], name: [u8]) -> List<u8> {
  claim name_in(result, marker) == some(name)
  claim result.has('\n') == marker.has('\n')

  if name.all(byte => byte is '!'..='~' and byte is not '"' | '\\') {
    return concat([marker, name])
  }

  proof escapes_read_back(name)
  concat([marker, "\"", name.flat_map(byte => escape(byte)), "\""])
}

fn escape(byte: u8) -> List<u8> {
  match byte {
    '"' | '\\' => ['\\', byte]
    ' '..='~' => [byte]
    else => ['\\', '0' + byte / 64, '0' + byte / 8 % 8, '0' + byte % 8]
  }
}

proof fn escapes_read_back(name: [u8]) {
  claim unquoted(name.flat_map(byte => escape(byte)) + "\"") == some(name)
  claim not name.flat_map(byte => escape(byte)).has('\n')

  if name.size > 0 {
    escapes_read_back(name[1..])
    flat_map_join([name[0]], name[1..], byte => escape(byte))
    prove name == [name[0]] + name[1..]
    escape_reads_back(name[0], name[1..].flat_map(byte => escape(byte)) + "\"")
  }
}

proof fn escape_reads_back(byte: u8, rest: [u8]) {
  claim unquoted(escape(byte) + rest) == diff.prepended([byte], unquoted(rest))
  claim not escape(byte).has('\n')
}

test "a patch names its file, and marks a missing newline" {
  expect for_file("p/x.go", "a\nb", "a\nc").utf8() == """
    --- a/p/x.go
    +++ b/p/x.go
    @@ -1,2 +1,2 @@
     a
    -b
    \\ No newline at end of file
    +c
    \\ No newline at end of file

    """
}

expect header_line("--- ", "a/my file.go").utf8() == `--- "a/my file.go"`
expect header_line("--- ", "a/é\n\".go").utf8() == `--- "a/\303\251\012\".go"`
