test "the format, worked by hand" {
  // The checksum is from zlib.
  expect seal([0xe0], 1)
    == ['X', 'W', 'D', '1', 1, 0, 0, 0, 0, 0, 0, 0, 0xe0, 1, 0, 0, 0, 0x58, 0xb0, 0xe8, 0x6b]
}

test "opening undoes sealing" (automaton: List<u8>, word_count: u32) {
  file = seal(automaton, word_count)
  contents = open(file)
  expect contents.padded_automaton.size == automaton.size + trailer_size
  expect contents.padded_automaton.starts_with(automaton)
  expect contents.word_count == word_count
}

test "a refusal says what's wrong" {
  file = seal([1, 2, 3], 4)
  for size in 0..file.size { expect open(file[..size]) fails :truncated }
  expect open(file + [0]) fails :trailing_bytes
  expect open("a list\nof words\nthat was never packed\n") fails :wrong_format
}

test "any flipped bit is refused" {
  var file = seal([1, 2, 3], 4)
  at = each(0..23)
  file[at] ^= u8(1) << each(0..8)
  if at < header_size {
    expect not is_accepted(file)
  } else {
    expect open(file) fails :bad_checksum
  }
}
