// A word's score is found by its number in alphabetical order, and its number by counting the words
// that come after it, along its path. For that, opening a file with scores notes how many words go
// through each arc or a later one of its state. Like the length hints, these counts aren't saved.
must not panic

import ./automata { Automaton }
import ./lengths

// There's a count for each byte of the automaton and for its end, which is 0 unless an arc starts
// there.
pub fn count_words(automaton: Automaton, hints: [u8]) -> List<u32> {
  proved require automaton.is_sound(automaton.words_from(0)), lengths.are_hints(automaton, hints)
  proved require automaton.words_from(0) <= u32.max_value()
  claim are_counts(automaton, result)
  claim terminates

  var counts = List.filled(automaton.end + 1, u32(0))
  for at in reverse 0..automaton.end {
    invariant every i, count in counts {
      count == if i >= at and automaton.starts_arc(i) { automaton.words_from(i) } else { 0 }
    }

    proof if automaton.starts_arc(at) { lengths.arc_has_a_length(automaton, at) }
    if hints[at] == 0 { continue }

    proof words_add_up(automaton, at)
    step = automaton.step_at(at)
    later = if step.is_last { u32(0) } else { counts[step.next] }
    counts[at] = u32(step.ends_word) + counts[step.target] + later
  }

  counts
}

pub spec fn are_counts(automaton: Automaton, counts: [u32]) -> Bool {
  counts.size == automaton.end + 1 and every at, count in counts {
    count == if automaton.starts_arc(at) { automaton.words_from(at) } else { 0 }
  }
}

// This counts from 0.
pub spec fn number_of(automaton: Automaton, word: [u8]) -> Int {
  longer = automaton.words_from(state_after(automaton, word))
  automaton.words_from(0) - 1 - longer - words_beyond(automaton, word)
}

// How many words come after the prefix, and don't begin with it.
pub spec fn words_beyond(automaton: Automaton, prefix: [u8]) -> Int {
  opaque

  decreases prefix.size
  claim result >= 0

  if prefix.size == 0 { return 0 }
  words_beyond(automaton, prefix[..prefix.size - 1])
    + later_words(automaton, last_arc(automaton, prefix))
}

// How many words go through the later arcs of this one's state.
pub spec fn later_words(automaton: Automaton, at: Int) -> Int {
  if automaton.is_last(at) { 0 } else { automaton.words_from(automaton.next(at)) }
}

pub spec fn state_after(automaton: Automaton, prefix: [u8]) -> Int {
  opaque

  decreases prefix.size

  last = prefix.last() else return 0
  automaton.target(arc_for(automaton, state_after(automaton, prefix[..prefix.size - 1]), last))
}

pub spec fn last_arc(automaton: Automaton, prefix: [u8]) -> Int {
  last = prefix.last() else return automaton.end
  arc_for(automaton, state_after(automaton, prefix[..prefix.size - 1]), last)
}

// The arc with this letter, from `at` to the end of its state, or else the automaton's end.
pub spec fn arc_for(automaton: Automaton, at: Int, letter: Int) -> Int {
  opaque

  decreases max(automaton.end - at, 0)

  if at >= automaton.end { return automaton.end }
  if 'a' + automaton.letter(at) == letter { return at }
  if automaton.is_last(at) { automaton.end } else { arc_for(automaton, automaton.next(at), letter) }
}

pub proof fn words_add_up(automaton: Automaton, at: Int) {
  require automaton.is_sound(automaton.words_from(0)), automaton.starts_arc(at)

  spec target = automaton.target(at)
  claim automaton.words_from(at)
    == Int(automaton.ends_word(at)) + automaton.words_from(target) + later_words(automaton, at)
  claim automaton.words_from(at) <= automaton.words_from(0)
  claim automaton.is_last(at) or automaton.starts_arc(automaton.next(at))
  claim target > at and automaton.starts_state(target)
  claim automaton.starts_arc(target) or automaton.words_from(target) == 0

  automata.no_arc_has_more_words(automaton, automaton.words_from(0), at)
  automata.arcs_adjoin(automaton, at)
}

pub proof fn path_goes_on(automaton: Automaton, prefix: [u8], letter: u8) {
  spec at = arc_for(automaton, state_after(automaton, prefix), letter)
  claim last_arc(automaton, prefix + [letter]) == at
  claim state_after(automaton, prefix + [letter]) == automaton.target(at)
  claim words_beyond(automaton, prefix + [letter])
    == words_beyond(automaton, prefix) + later_words(automaton, at)
}

// The arc is one of the state's.
pub spec fn is_in_state(automaton: Automaton, state: Int, at: Int) -> Bool {
  opaque

  claim result or state != at

  every letter in 'a' + automaton.letter(at)..256 {
    arc_for(automaton, state, letter) == arc_for(automaton, at, letter)
  }
}

pub proof fn next_is_in_state(automaton: Automaton, state: Int, at: Int) {
  require automaton.is_sound(automaton.words_from(0)), automaton.starts_arc(at)
  require is_in_state(automaton, state, at), not automaton.is_last(at)
  claim is_in_state(automaton, state, automaton.next(at))

  automata.arcs_adjoin(automaton, at)
}

pub spec fn ends_with_arc(automaton: Automaton, prefix: [u8], at: Int) -> Bool {
  opaque

  claim if result { automaton.starts_arc(at) and prefix.size > 0 }

  automaton.starts_arc(at) and last_arc(automaton, prefix) == at
}

pub proof fn arc_is_taken(automaton: Automaton, prefix: [u8], at: Int) {
  require automaton.starts_arc(at), is_in_state(automaton, state_after(automaton, prefix), at)

  spec letter = u8('a' + automaton.letter(at))
  claim ends_with_arc(automaton, prefix + [letter], at)
  claim state_after(automaton, prefix + [letter]) == automaton.target(at)
}
