import ./dictionary { Dictionary }
import ./invent
import ./samples { ShortWord, automaton_of, packed }

// The plain way to read the words that go on from a state.
fn endings_from(opened: Dictionary, state: Size) -> List<Text> {
  var endings = List<Text>(), at = state
  while at < opened.end {
    step = opened.step_at(at)
    letter = "{Char('a' + step.letter)}"
    if step.ends_word { endings.push(letter) }
    for rest in endings_from(opened, step.target) { endings.push(letter + rest) }
    if step.is_last { break }
    at = step.next
  }

  endings
}

fn state_count(opened: Dictionary) -> Int {
  var count = 0, at: Size = 0
  while at < opened.end {
    step = opened.step_at(at)
    count += Int(step.is_last)
    at = step.next
  }

  count
}

// A minimal automaton has one state for each different set of endings that some prefix has.
fn fewest_states(sorted: [Text]) -> Int {
  var endings = Map<Text, List<Text>>()
  for word in sorted {
    for cut in 0..word.size { endings.get_or_insert(word[..cut], []).push(word[cut..]) }
  }

  Set.of(endings.values()).size
}

fn expect_exact_and_minimal(list: [Text]) {
  var sorted = list.sorted()
  sorted.dedup()

  file = packed(list)
  opened = dictionary.open(file)
  expect endings_from(opened, 0) == sorted
  expect state_count(opened) == fewest_states(sorted)
}

test "an automaton, worked by hand" {
  // t, then a or o to the same state, then p and s, which each end a word.
  expect automaton_of(["tap", "taps", "top", "tops"])
    == [0xc0 | 19, 0, 0b101, 0xc0 | 14, 0xe0 | 15, 0xe0 | 18]

  expect automaton_of([]) == []
}

test "any list packs into a minimal automaton of just its words" (list: List<ShortWord>) {
  expect_exact_and_minimal(list.map(word => word.text()))
}

test "so does one that's large enough for arcs of three bytes and four" {
  list = invent.words(8000, 1)
  expect automaton_of(list).size > 2 * 8192
  expect_exact_and_minimal(list)
}
