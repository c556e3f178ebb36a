import random
import ./dictionary { Dictionary }
import ./invent
import ./plain_packer
import ./samples { Line, ShortWord, automaton_of, packed }

// The plain way to read the words that go on from a state.
fn endings_from(opened: Dictionary, state: Size) -> List<Text> {
  var endings = List<Text>(), at = state
  while at < opened.end {
    step = opened.step_at(at)
    letter = "{Char('a' + step.letter)}"
    if step.ends_word { endings.push(letter) }
    for rest in endings_from(opened, step.target) { endings.push(letter + rest) }
    if step.is_last { break }
    at = step.next
  }

  endings
}

fn state_count(opened: Dictionary) -> Int {
  var count = 0, at: Size = 0
  while at < opened.end {
    step = opened.step_at(at)
    count += Int(step.is_last)
    at = step.next
  }

  count
}

// A minimal automaton has one state for each different set of endings that some prefix has.
fn fewest_states(sorted: [Text]) -> Int {
  var endings = Map<Text, List<Text>>()
  for word in sorted {
    for cut in 0..word.size { endings.get_or_insert(word[..cut], []).push(word[cut..]) }
  }

  Set.of(endings.values()).size
}

fn expect_exact_and_minimal(list: [Text]) {
  var sorted = list.sorted()
  sorted.dedup()

  file = packed(list)
  opened = dictionary.open(file)
  expect endings_from(opened, 0) == sorted
  expect state_count(opened) == fewest_states(sorted)
  expect_same_as_plain(list)
}

// The file can't depend on how the words are divided among drafts.
fn expect_same_as_plain(list: [Text]) {
  plain = plain_packer.pack(list)
  parsed = words.parse_list(copy list.join("\n").bytes)
  for stretch_size in [1, 1 << 16] { expect pack(parsed, stretch_size) == plain }
}

test "an automaton, worked by hand" {
  // t, then a or o to the same state, then p and s, which each end a word.
  expect automaton_of(["tap", "taps", "top", "tops"])
    == [0xc0 | 19, 0, 0b101, 0xc0 | 14, 0xe0 | 15, 0xe0 | 18]

  expect automaton_of([]) == []
}

test "any list packs into a minimal automaton of just its words" (list: List<ShortWord>) {
  expect_exact_and_minimal(list.map(word => word.text()))
}

test "so does one that's large enough for arcs of three bytes and four" {
  list = invent.words(8000, 1)
  expect automaton_of(list).size > 2 * 8192
  expect_exact_and_minimal(list)
}

test "so do words that each begin the next, through several slabs" {
  expect_same_as_plain(List.filled_by(600, i => "a".repeat(i + 1)) + ["b", "ba", "zz"])
}

test "so do long words that have far more states than the table expects" (seed: Int) {
  var rng = random.new(seed), list = List<Text>()
  for _ in 0..rng.below(12) {
    list.push(List.filled_by(rng.between(1, 80), _ => 'a' + u8(rng.below(2))).utf8_lossy())
  }

  expect_same_as_plain(list)
}

// The states after one letter are built by the packer, and the rest by drafts, in two ways. Each
// has to hash a state as the others would, or else it's stored twice.
test "an ending is stored once, whether it follows one letter or several" {
  endings: List<Text> = ["a", "b", "ab", "zb"]
  chosen = each(1..1 << endings.size)
  var list = List<Text>()
  for prefix in ["a", "ba", "bzb", "c", "zzzz"] {
    for i, ending in endings {
      if (chosen >> i) & 1 == 1 { list.push(prefix + ending) }
    }
  }

  expect_exact_and_minimal(list)
  expect_exact_and_minimal(list + ["a", "ba"])
}

test "so is one of any shape" (endings: List<ShortWord>, prefixes: [ShortWord; 3]) {
  texts = endings.map(ending => ending.text())
  starts = prefixes.map(prefix => prefix.text()) + ["c", "dd"]
  expect_exact_and_minimal(starts.flat_map(start => texts.map(ending => start + ending)))
}

test "scores don't change the automaton, and only the last ones change the file" (
  lines: List<Line>,
) {
  list = lines.map(line => line.text())
  expect_same_as_plain(list)

  last = samples.last_scores(list)
  expect envelope.open(packed(list)).automaton == automaton_of(last.keys())
  expect packed(list) == packed(last.map((word, score) => "{word};{score}"))
}
