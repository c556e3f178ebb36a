import random
import ./dictionary as dictionaries
import ./envelope
import ./invent
import ./samples { ShortWord, packed }

fn all_words(file: [u8]) -> List<Text> {
  var found = List<Text>()
  each_word(dictionaries.open(file), word => found.push(word.utf8_lossy()))
  found
}

test "the words that come out are the ones that went in" (list: List<ShortWord>) {
  texts = list.map(word => word.text())
  expect all_words(packed(texts)) == Set.of(texts).keys().sorted()
}

test "a word can be far longer than the stack is deep" {
  long = "ab".repeat(100_000)
  expect all_words(packed([long, "b"])) == [long, "b"]
}

fn matches(file: [u8], pattern: Str) -> List<Text> {
  var found = List<Text>()
  parsed = patterns.parse(pattern) else panic("not a pattern")
  each_match(dictionaries.open(file), parsed, word => found.push(word.utf8_lossy()))
  found
}

// The plain version.
fn scan(list: [Text], pattern: Str) -> List<Text> {
  Set.of(list.filter(word => fits(word, pattern))).keys().sorted()
}

fn fits(word: Str, pattern: Str) -> Bool {
  if word.size != pattern.size { return false }
  for i, symbol in pattern.bytes {
    if symbol != '?' and symbol != word[i] { return false }
  }

  true
}

// Replaces the letters whose bits are set with blanks.
fn blank_out(word: Str, blanks: u64) -> Text {
  var pattern = ""
  for i in 0..word.size {
    pattern.add(if (blanks >> (i % 64)) & 1 == 1 { "?" } else { word[i..i + 1] })
  }

  pattern
}

test "a pattern finds the same words as a scan" (list: List<ShortWord>, model: ShortWord) {
  texts = list.map(word => word.text())
  file = packed(texts)
  for blanks in 0..32 {
    pattern = blank_out(model.text(), u64(blanks))
    expect matches(file, pattern) == scan(texts, pattern)
  }
}

test "and so it does among thousands of words" {
  list = invent.words(4000, 2)
  file = packed(list)
  var rng = random.new(1)
  for _ in 0..100 {
    pattern = blank_out(list[rng.below(list.size)], rng.next() | rng.next())
    expect matches(file, pattern) == scan(list, pattern)
  }
}

test "a pattern finds words of its own length, however long" {
  lengths = List.filled_by(70, i => i + 1) + [100_000]
  file = packed(lengths.filter(length => length % 3 != 0).map(length => "a".repeat(length)))
  for length in lengths {
    expect matches(file, "?".repeat(length)).size == Int(length % 3 != 0)
  }
}

// A checksum only catches accidents, so this damages the automaton and then makes the checksum fit.
test "a forged file is refused, or else is a sound list of words" (changes: [(u8, u8); 2]) {
  list: List<Text> = ["cat", "cats", "cot", "cots", "cow", "dog", "dogs", "zoo"]
  good = packed(list)
  var automaton = copy good[envelope.header_size..good.size - envelope.trailer_size]
  for (at, flipped_bits) in changes { automaton[Int(at) % automaton.size] ^= flipped_bits }

  file = envelope.seal(automaton, u32(list.size))
  _ = dictionaries.open(file) catch _ { return }
  found = all_words(file)
  expect found.is_sorted() and Set.of(found).size == list.size
  for pattern in ["???", "c???", "?o?"] { expect matches(file, pattern) == scan(found, pattern) }
}
