import random
import ./flaws { Flaw }
import ./invent
import ./lengths
import ./samples { automaton_of }

// The first byte of an arc is its letter, plus these.
const ends_word: u8 = 0x20
const is_last: u8 = 0x40
const adjacent: u8 = 0x80

// The second byte of a two-byte arc.
fn after_arc(distance: u8) -> u8 { (distance << 2) | 1 }
fn before_end(distance: u8) -> u8 { (distance << 2) | 3 }

const a: u8 = 0
const b: u8 = 1
const c: u8 = 2

// The words ab, ac, bb and bc, if the first arc has the right address.
fn two_states(first_address: u8) -> List<u8> {
  start: List<u8> = [a, first_address, b | is_last | adjacent]
  start + [b | ends_word, before_end(0), c | ends_word | is_last | adjacent]
}

fn check(automaton: [u8], word_count: u32) {
  expect_same_verdict(automaton, word_count)
  _ = open(envelope.seal(automaton, word_count))
}

// The audit has to agree with the plain check, however the file is divided among tasks.
fn expect_same_verdict(automaton: [u8], word_count: u32) {
  padded_file = envelope.seal(automaton, word_count) + List.filled(window, u8(0))
  plain = automaton_in(padded_file, automaton.size)
  var is_sound = true
  flaws.check_arcs(plain, word_count) catch _ { is_sound = false }
  for part_size in [3, 40, 1 << 13] {
    hints = audit.hints_if_sound(plain, word_count, part_size)
    expect hints.map(all => copy all[..plain.end])
      == if is_sound { plain_hints(plain) } else { none }
  }
}

fn plain_hints(automaton: Automaton) -> List<u8> {
  var steps = List<(Size, Step)>(), at: Size = 0
  while at < automaton.end {
    steps.push((at, automaton.step_at(at)))
    at = automaton.step_at(at).next
  }

  // These are the lengths of the words through each arc, or a later one of its state.
  var hints = List.filled(automaton.end, u8(0)), onward = List.filled(automaton.end + 1, Set<Int>())
  for (start, step) in reverse steps {
    var own = Set.of(onward[step.target].map(length => length + 1))
    if step.ends_word { own.add(1) }
    for length in own { hints[start] |= lengths.bit_for(length) }
    if step.is_last { hints[start] |= lengths.is_last } else { own.add_all(onward[step.next]) }
    onward[start] = own
  }

  hints
}

test "a good automaton is accepted, with either kind of address" {
  check([], 0)
  file = envelope.seal(two_states(each(after_arc(1), before_end(3))), 4)
  expect open(file).step_at(0)
    == Step { letter: a, ends_word: false, is_last: false, next: 2, target: 3 }
}

test "an arc that points astray is refused, though the checksum is right" {
  own_state = before_end(6)
  next_arc = after_arc(0)
  inside_an_arc = after_arc(2)
  inside_a_state = after_arc(3)
  past_the_end = after_arc(5)
  before_the_start = before_end(7)
  address = each(own_state, next_arc, inside_an_arc, inside_a_state, past_the_end, before_the_start)
  expect check(two_states(address), 4) fails Flaw.stray_arc
}

test "other flaws are refused, each by its name" {
  closing = ends_word | is_last | adjacent
  expect check([26 | closing], 1) fails Flaw.bad_letter
  expect check([b | ends_word, before_end(0), a | closing], 2) fails Flaw.bad_letter
  expect check([a | ends_word, before_end(0), a | closing], 2) fails Flaw.bad_letter
  expect check([a | is_last | adjacent], 0) fails Flaw.dead_end
  expect check([a | ends_word | adjacent], 1) fails Flaw.unfinished_state
  expect check([a | ends_word | is_last], 1) fails Flaw.unfinished_state
  expect check(
    [a | ends_word | is_last, before_end(0), b | closing],
    1,
  ) fails Flaw.unreachable_state
  expect check(two_states(after_arc(1)), each(3, 5)) fails Flaw.wrong_word_count
}

test "a small file can't pass off an endless supply of words as a few" {
  // Each state doubles the words, so a count that wrapped around would come to 0.
  doubling: List<u8> = [a, after_arc(1), b | is_last | adjacent]
  automaton = doubling.repeat(40) + [c | ends_word | is_last | adjacent]
  expect check(automaton, 0) fails Flaw.wrong_word_count
}

test "the audit agrees with the plain check on any bytes" (bytes: List<u8>, word_count: u8) {
  expect_same_verdict(bytes, u32(word_count % 4))
}

test "and on a small automaton with any one bit flipped" {
  var automaton = automaton_of(["cat", "cats", "cot", "cots", "cow", "dog", "dogs", "zoo"])
  automaton[each(0..automaton.size)] ^= u8(1) << each(0..8)
  for word_count in 5..12 { expect_same_verdict(automaton, u32(word_count)) }
}

test "and on one that takes several rounds" {
  good = automaton_of(invent.words(3000, 1))
  expect good.size > 1 << 13
  check(good, 3000)

  var rng = random.new(1)
  for _ in 0..40 {
    var automaton = copy good
    automaton[rng.below(good.size)] ^= u8(1) << rng.below(8)
    expect_same_verdict(automaton, 3000)
  }
}

test "an arc of eight bytes is accepted, though a shorter one would do" {
  check([a | ends_word | is_last, 0x40, 0, 0, 0, 0, 0, 0], 1)
  check([a | ends_word | is_last, 0xc0, 0, 0, 0, 0, 0, 0], 1)
}
