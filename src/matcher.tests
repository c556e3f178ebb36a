import random
import ./dictionary as dictionaries
import ./envelope
import ./invent
import ./samples { Line, ShortWord, automaton_of, packed }
import ./search

// The plain version.
fn scan(list: Map<Text, Score>, pattern: Str, min_score: Score) -> List<Text> {
  list.filter((word, score) => fits(word, pattern) and score >= min_score).keys().sorted()
}

fn fits(word: Str, pattern: Str) -> Bool {
  if word.size != pattern.size { return false }
  for i, symbol in pattern.bytes {
    if symbol != '?' and symbol != word[i] { return false }
  }

  true
}

// Replaces the letters whose bits are set with blanks.
fn blank_out(word: Str, blanks: u64) -> Text {
  var pattern = ""
  for i in 0..word.size {
    pattern.add(if (blanks >> (i % 64)) & 1 == 1 { "?" } else { word[i..i + 1] })
  }

  pattern
}

// Tries the patterns together, with plenty of room and with little, and the first few by
// themselves.
fn expect_same_as_scan(
  dictionary: Dictionary,
  list: [Text],
  queries: [Text],
  min_score: Score = 0,
) {
  last = samples.last_scores(list)
  found = queries.map(pattern => (pattern, scan(last, pattern, min_score)))
  parsed = queries.map(text => patterns.parse(text) else panic("not a pattern"))
  counts = found.map(((pattern, words)) => "{pattern}: {words.size}\n")
  expect count_lines(dictionary, parsed, min_score).utf8_lossy() == counts.join("")

  for with_scores in [false, true] {
    lines = found.map(((pattern, words)) => {
      shown = words.map(word => if with_scores {
        " {word};{last.get(word) else never}"
      } else {
        " {word}"
      })

      "{pattern}:{shown.join("")}\n"
    })

    for limits in [Limits {}, Limits { batch: 1000, room: 3000, piece: 100 }] {
      expect lines_for(dictionary, parsed, min_score, with_scores, limits) == lines.join("")
    }

    for i in 0..min(3, parsed.size) {
      expect lines_for(dictionary, parsed[i..=i], min_score, with_scores, Limits {}) == lines[i]
    }
  }
}

fn lines_for(
  dictionary: Dictionary,
  parsed: [Pattern],
  min_score: Score,
  with_scores: Bool,
  limits: Limits,
) -> Text {
  var lines = List<u8>()
  word_lines(dictionary, parsed, min_score, with_scores, limits, piece => lines.extend(piece))
  lines.utf8_lossy()
}

test "a pattern finds the same words as a scan" (list: List<ShortWord>, model: ShortWord) {
  texts = list.map(word => word.text())
  queries = List.filled_by(32, blanks => blank_out(model.text(), u64(blanks)))
  expect_same_as_scan(dictionaries.open(packed(texts)), texts, queries)
}

test "and so it does among thousands of words" {
  list = invent.words(4000, 2)
  var rng = random.new(1)
  queries = List.filled_by(100, _ => blank_out(list[rng.below(list.size)], rng.next() | rng.next()))
  expect_same_as_scan(dictionaries.open(packed(list)), list, queries)
}

test "and among several blocks of words of one length" {
  set_time_limit(120s)
  length = each(4, 17, 70)
  var rng = random.new(1)
  list =
    List.filled_by(3000, _ => List.filled_by(length, _ => 'a' + u8(rng.below(26))).utf8_lossy())
  queries = List.filled_by(20, i => blank_out(list[i], ~(u64(1) << i))) + list[..5]
  expect_same_as_scan(dictionaries.open(packed(list)), list, queries)
}

test "a floor leaves out just the words that score less" (lines: List<Line>, model: Line) {
  list = lines.map(line => line.text()) + [model.text()]
  queries = List.filled_by(32, blanks => blank_out(model.word.text(), u64(blanks)))
  floor = Score.of((model.score else 50) + each(0, 1)) else return
  expect_same_as_scan(dictionaries.open(packed(list)), list, queries, floor)
}

test "and so it does among several blocks of scored words" {
  set_time_limit(120s)
  (length, floor) = each((4, 1), (4, 100), (17, 20))
  var rng = random.new(1)
  spellings =
    List.filled_by(3000, _ => List.filled_by(length, _ => 'a' + u8(rng.below(26))).utf8_lossy())
  list = spellings.map(word => "{word};{rng.below(101)}")
  queries = List.filled_by(20, i => blank_out(spellings[i], ~(u64(1) << i)))
  expect_same_as_scan(dictionaries.open(packed(list)), list, queries, Score(floor))
}

test "more patterns than one walk takes are all answered" {
  list: List<Text> = ["at", "ax", "ox"]
  queries = List.filled_by(max_team_size + 5, i => blank_out(list[i % 3], u64(i)))
  expect_same_as_scan(dictionaries.open(packed(list)), list, queries)
}

test "a pattern finds words of its own length, however long" {
  set_time_limit(120s)
  lengths = List.filled_by(70, i => i + 1) + [100_000]
  list = lengths.filter(length => length % 3 != 0).map(length => "a".repeat(length))
  expect_same_as_scan(
    dictionaries.open(packed(list)),
    list,
    lengths.map(length => "?".repeat(length)),
  )
}

// A checksum only catches accidents, so this damages the automaton and then makes the checksum fit.
test "a forged file is refused, or else is a sound list of words" (changes: [(u8, u8); 2]) {
  list: List<Text> = ["cat", "cats", "cot", "cots", "cow", "dog", "dogs", "zoo"]
  var automaton = automaton_of(list)
  for (at, flipped_bits) in changes { automaton[Int(at) % automaton.size] ^= flipped_bits }

  dictionary = dictionaries.open(envelope.seal(automaton, u32(list.size))) catch _ { return }
  var found = List<Text>()
  search.each_word(dictionary, (word, _) => found.push(word.utf8_lossy()))
  expect found.is_sorted() and Set.of(found).size == list.size
  expect_same_as_scan(dictionary, found, ["???", "c???", "?o?"])
}

// So many copies of a pattern that fits every word, or of one that fits at most one.
type Run = wide(u8) | narrow(u8)

// Each round of answers walks the dictionary again. If pieces may be any size, it's one piece.
test "a batch only takes another round for each roomful of words that it prints" (runs: [Run; 4]) {
  list = List.filled_by(100, i => ['a' + u8(i / 10), 'a' + u8(i % 10)].utf8_lossy())
  texts = runs.flat_map(run => match run {
    :wide(count) => List.filled(Int(count) / 4, "??")
    :narrow(count) => List.filled(Int(count) * 4, "az")
  })

  parsed = texts.map(text => patterns.parse(text) else panic("not a pattern"))
  limits = Limits { batch: 200, room: 2000, piece: Size.largest() }
  var rounds = 0
  word_lines(
    dictionaries.open(packed(list)),
    parsed,
    0,
    each(false, true),
    limits,
    _ => rounds += 1,
  )

  most_printed = texts.count(text => text == "??") * list.size * " aa;100".size
  expect rounds <= texts.size.ceil_div(limits.batch) + most_printed / limits.room
}

test "answers that don't fit are printed a roomful at a time, and are the same" {
  list = List.filled_by(100, i => ['a' + u8(i / 10), 'a' + u8(i % 10)].utf8_lossy()) + ["cat"]
  texts = List.filled_by(900, i => copy ["??", "c?t", "a?", "??"][i % 4])
  parsed = texts.map(text => patterns.parse(text) else panic("not a pattern"))
  dictionary = dictionaries.open(packed(list))
  limits = Limits { batch: 400, room: 8000, piece: Size.largest() }
  word_lines(dictionary, parsed, 0, false, limits, round => {
    expect round.size <= 2 * limits.room
  })

  expect_same_as_scan(dictionary, list, texts)
}
