// Replaces a name at given offsets in a file. This is the only code that makes new source text.

// Whether `name` is at each of the offsets, which rise, and no two of those places overlap.
pub spec fn is_at_each(source: [u8], offsets: [Size], name: [u8]) -> Bool {
  (every at in offsets {
    at + name.size <= source.size and source[at..at + name.size] == name
  }) and every i in 1..offsets.size { offsets[i - 1] + name.size <= offsets[i] }
}

// Where the text that follows the first `count` names begins.
spec fn end_of(offsets: [Size], count: Int, name_size: Int) -> Int {
  if 1 <= count <= offsets.size { offsets[count - 1] + name_size } else { 0 }
}

// The source as far as the last of the first `count` names, with `name` in place of each.
spec fn replaced_through(
  source: [u8],
  offsets: [Size],
  count: Int,
  old_size: Int,
  name: [u8],
) -> [u8] {
  if not 1 <= count <= offsets.size { return [] }
  between = source.slice(end_of(offsets, count - 1, old_size), offsets[count - 1]) else []
  replaced_through(source, offsets, count - 1, old_size, name) + between + name
}

// The source with `name` in place of the `old_size` bytes at each offset.
pub spec fn replaced(source: [u8], offsets: [Size], old_size: Int, name: [u8]) -> [u8] {
  rest = source.slice(end_of(offsets, offsets.size, old_size), source.size) else []
  replaced_through(source, offsets, offsets.size, old_size, name) + rest
}

// Returns none unless the old name is at each offset.
pub fn replace_at(source: [u8], offsets: [Size], old_name: [u8], new_name: [u8]) -> List<u8>? {
  claim (result is not none) == is_at_each(source, offsets, old_name)
  claim if result is some(text) { text == replaced(source, offsets, old_name.size, new_name) }

  // Nothing is lost: with the old name in those same places, the text is the source again.
  claim if result is not none { replaced(source, offsets, old_name.size, old_name) == source }

  var text = List<u8>(), done = 0
  for count, at in offsets {
    invariant done == end_of(offsets, count, old_name.size) and done <= source.size
    invariant is_at_each(source, offsets[..count], old_name)
    invariant text == replaced_through(source, offsets, count, old_name.size, new_name)
    invariant source[..done] == replaced_through(source, offsets, count, old_name.size, old_name)

    end = at + old_name.size
    if at < done or end > source.size or source[at..end] != old_name { return none }
    text.extend(source[done..at])
    text.extend(new_name)
    done = end
  }

  text.extend(source[done..])
  text
}
