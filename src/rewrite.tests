test "only the given offsets are replaced" {
  expect replace_at("n = n + n\r\n", [0, 8], "n", "count") == copy "count = n + count\r\n".bytes
}

test "offsets that miss the name, overlap or are out of order are refused" {
  expect replace_at("ab ab", [1], "ab", "c") is none
  expect replace_at("ab ab", [4], "ab", "c") is none
  expect replace_at("aaa", [0, 1], "aa", "c") is none
  expect replace_at("ab ab", [3, 0], "ab", "c") is none
}

test "what's between the names is kept" (gaps: List<List<u8>>, was: List<u8>, now: List<u8>) {
  var offsets = List<Size>()
  for count in 1..gaps.size { offsets.push(gaps[..count].join(was).size) }
  expect replace_at(gaps.join(was), offsets, was, now) == gaps.join(now)
}
