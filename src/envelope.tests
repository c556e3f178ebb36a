test "the format, worked by hand" {
  // The checksum is from zlib.
  expect seal([0xe0], 1)
    == ['X', 'W', 'D', '1', 1, 0, 0, 0, 0, 0, 0, 0, 0xe0, 1, 0, 0, 0, 0x58, 0xb0, 0xe8, 0x6b]
}

test "opening undoes sealing" (automaton: List<u8>, word_count: u32) {
  file = seal(automaton, word_count)
  contents = open(file)
  expect contents.automaton == automaton
  expect contents.word_count == word_count
  expect contents.scores.is_empty()
}

test "scores follow the word count, unless they're all 50" {
  file = seal([9], 3, [0, 50, 100])
  expect file[..file.size - 4]
    == concat(["XWD2", [1, 0, 0, 0, 0, 0, 0, 0, 9, 3, 0, 0, 0, 0, 50, 100]])
  expect open(file).scores == [0, 50, 100]
  expect seal([9], 3, [50, 50, 50]) == seal([9], 3)
}

test "wrong scores are refused, though the checksum is right" {
  expect open(seal([9], 2, [0, each(101, 255)])) fails :bad_score
  expect open(seal([9], 2, [0])) fails :truncated
  expect open(seal([9], 2, [0, 0, 0])) fails :trailing_bytes
}

fn sample(has_scores: Bool) -> List<u8> {
  if has_scores { seal([1, 2, 3], 4, [0, 7, 50, 100]) } else { seal([1, 2, 3], 4) }
}

test "a refusal says what's wrong" {
  file = sample(each(false, true))
  for size in 0..file.size { expect open(file[..size]) fails :truncated }
  expect open(file + [0]) fails :trailing_bytes
  expect open("a list\nof words\nthat was never packed\n") fails :wrong_format
}

test "any flipped bit is refused" {
  var file = sample(false)
  at = each(0..23)
  file[at] ^= u8(1) << each(0..8)
  if at < header_size {
    expect not is_accepted(file)
  } else {
    expect open(file) fails :bad_checksum
  }
}

test "and so it is in a file with scores" {
  var file = sample(true)
  file[each(0..27)] ^= u8(1) << each(0..8)
  expect not is_accepted(file)
}
