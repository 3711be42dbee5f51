// Writes patches that `git apply` and `patch -p1` accept. The spec functions say how those read
// one.
import diff
import system
import ./sources { Source }

const context_lines = 3

// Whether the patch has a part for each file that differs, in order, and nothing else.
pub spec fn changes_files(patch: [u8], before: [Source], after: [Source]) -> Bool {
  if before.size != after.size { return false }
  if before.is_empty() { return patch.is_empty() }
  last = before.size - 1
  if before[last] == after[last] { return changes_files(patch, before[..last], after[..last]) }
  any start in 0..=patch.size {
    changes_files(patch[..start], before[..last], after[..last])
      and changes_file(patch[start..], before[last], after[last])
  }
}

// Whether this is a header that names the file, and then hunks that turn `before` into `after`.
// They have to apply exactly, at the lines that they give.
spec fn changes_file(patch: [u8], before: Source, after: Source) -> Bool {
  opaque
  (old_line, some(rest)) = patch.cut('\n') else return false
  (new_line, some(hunks)) = rest.cut('\n') else return false
  name_in(old_line, "--- ") == some("a/" + system.raw_name_bytes(before.path))
    and name_in(new_line, "+++ ") == some("b/" + system.raw_name_bytes(after.path))
    and diff.apply_exactly(before.bytes, hunks) == some(after.bytes)
}

// The file that a header's line names. It's none if the name could be misread.
spec fn name_in(line: [u8], marker: [u8]) -> [u8]? {
  label = line.strip_prefix(marker) else return none
  if every byte in label { '!' <= byte <= '~' and byte != '"' and byte != '\\' } { return label }
  if label[0] == '"' { unquoted(label[1..]) } else { none }
}

// Reads what follows an opening quote, with C's escapes. The closing quote has to come last.
spec fn unquoted(text: [u8]) -> [u8]? {
  match text {
    ['"'] => some([])
    ['\\', '"' | '\\', ..] => diff.prepended([text[1]], unquoted(text[2..]))
    ['\\', '0'..='3', '0'..='7', '0'..='7', ..] => {
      byte = u8(64 * (text[1] - '0') + 8 * (text[2] - '0') + (text[3] - '0'))
      diff.prepended([byte], unquoted(text[4..]))
    }
    ['"' | '\\', ..] => none
    [' '..='~', ..] => diff.prepended([text[0]], unquoted(text[1..]))
    else => none
  }
}

pub fn for_files(before: [Source], after: [Source]) -> List<u8> {
  require before.size == after.size
  claim changes_files(result, before, after)

  var text = List<u8>()
  for id, file in before {
    // The text so far is a whole patch for the files so far.
    invariant changes_files(text, before[..id], after[..id])

    if file == after[id] { continue }
    part = for_file(file, after[id])
    proof one_more_file(text, part, before[..id + 1], after[..id + 1])
    text.extend(part)
  }

  text
}

fn for_file(before: Source, after: Source) -> List<u8> {
  claim changes_file(result, before, after)

  old_line = header_line("--- ", concat(["a/", system.raw_name_bytes(before.path)]))
  new_line = header_line("+++ ", concat(["b/", system.raw_name_bytes(after.path)]))
  concat([old_line, "\n", new_line, "\n", diff.unified(before.bytes, after.bytes, context_lines)])
}

// Quotes a name as git does. A space needs quotes too, or `patch` takes it for the end of the name.
fn header_line(marker: [u8], name: [u8]) -> List<u8> {
  claim name_in(result, marker) == some(name)
  claim result.has('\n') == marker.has('\n')

  if name.all(byte => byte is '!'..='~' and byte is not '"' | '\\') {
    return concat([marker, name])
  }

  proof escapes_read_back(name)
  concat([marker, "\"", name.flat_map(byte => escape(byte)), "\""])
}

fn escape(byte: u8) -> List<u8> {
  match byte {
    '"' | '\\' => ['\\', byte]
    ' '..='~' => [byte]
    else => ['\\', '0' + byte / 64, '0' + byte / 8 % 8, '0' + byte % 8]
  }
}

proof fn one_more_file(earlier: [u8], part: [u8], before: [Source], after: [Source]) {
  spec last = before.size - 1

  require before.size == after.size > 0, before[last] != after[last]
  require changes_files(earlier, before[..last], after[..last])
  require changes_file(part, before[last], after[last])

  claim changes_files(earlier + part, before, after)
}

proof fn escapes_read_back(name: [u8]) {
  claim unquoted(name.flat_map(byte => escape(byte)) + "\"") == some(name)
  claim not name.flat_map(byte => escape(byte)).has('\n')

  if name.size > 0 {
    escapes_read_back(name[1..])
    prove name == [name[0]] + name[1..]

    // The first byte's escape reads back as that byte, whatever follows it.
    escape_reads_back(name[0], name[1..].flat_map(byte => escape(byte)) + "\"")
  }
}

proof fn escape_reads_back(byte: u8, rest: [u8]) {
  claim unquoted(escape(byte) + rest) == diff.prepended([byte], unquoted(rest))
  claim not escape(byte).has('\n')
}

test "a patch names its file, and marks a missing newline" {
  before = Source { path: "p/x.go", bytes: copy "a\nb".bytes }
  expect for_file(before, Source { ..before, bytes: copy "a\nc".bytes }).utf8() == """
    --- a/p/x.go
    +++ b/p/x.go
    @@ -1,2 +1,2 @@
     a
    -b
    \\ No newline at end of file
    +c
    \\ No newline at end of file

    """
}

expect header_line("--- ", "a/my file.go").utf8() == `--- "a/my file.go"`
expect header_line("--- ", "a/é\n\".go").utf8() == `--- "a/\303\251\012\".go"`
