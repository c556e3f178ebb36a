// A hint for each arc, of how long the words through it are, so that a walk can pass over an arc
// which leads to none of the right length. Opening a file works these out, and they aren't saved.
//
// There's a byte for each byte of the automaton, and it's 0 unless an arc starts there. Bit 0 says
// that a word ends with the arc's letter, bit 1 that one ends with the next, and so on. Bit 6
// stands for all the longer ones too.
must not panic

import ./automata { Automaton }

// The top bit is set on the last arc of a state.
pub const is_last: u8 = 0x80

const longest: u8 = 0x40

// `letters` counts the arc's own.
pub fn bit_for(letters: Size) -> u8 {
  require letters > 0
  claim result & is_last == 0

  if letters < 7 { u8(1) << (letters - 1) } else { longest }
}

// Returns the lengths through an arc, given those of all its target's arcs together.
pub inline fn through(after: u8, ends_word: Bool) -> u8 {
  ((after & ~longest) <<% 1) | (after & longest) | u8(ends_word)
}

// They go on for a while past the automaton's end.
pub spec fn are_hints(automaton: Automaton, hints: [u8]) -> Bool {
  hints.size >= automaton.end + 64 and every at, own in hints { own == hint(automaton, at) }
}

pub spec fn hint(automaton: Automaton, at: Int) -> u8 {
  if not automaton.starts_arc(at) { return 0 }
  through_arc(automaton, at) | if automaton.is_last(at) { is_last } else { 0 }
}

pub spec fn through_arc(automaton: Automaton, at: Int) -> u8 {
  through(from_arc(automaton, automaton.target(at)), automaton.ends_word(at))
}

// The lengths through this arc, or a later one of its state.
pub spec fn from_arc(automaton: Automaton, at: Int) -> u8 {
  opaque

  decreases max(automaton.end - at, 0)
  claim result < is_last

  if at >= automaton.end or automaton.target(at) <= at { return 0 }
  later = if automaton.is_last(at) { u8(0) } else { from_arc(automaton, automaton.next(at)) }
  later | through(from_arc(automaton, automaton.target(at)), automaton.ends_word(at))
}

// A walk that passes over an arc because of its hint misses no word.
pub proof fn hides_no_word(automaton: Automaton, at: Int, word: [u8]) {
  require automaton.starts_arc(at), automaton.has_word_through(at, word), word.size <= 1 << 48
  claim hint(automaton, at) & bit_for(word.size) != 0

  if word.size > 1 { has_bit_for(automaton, automaton.target(at), word[1..]) }
  through_adds_a_letter(
    from_arc(automaton, automaton.target(at)),
    automaton.ends_word(at),
    word.size,
  )
}

proof fn has_bit_for(automaton: Automaton, at: Int, word: [u8]) {
  require automaton.has_word_from(at, word), 0 < word.size <= 1 << 48
  decreases max(automaton.end - at, 0)
  claim from_arc(automaton, at) & bit_for(word.size) != 0

  if automaton.has_word_through(at, word) {
    if word.size > 1 { has_bit_for(automaton, automaton.target(at), word[1..]) }
    through_adds_a_letter(
      from_arc(automaton, automaton.target(at)),
      automaton.ends_word(at),
      word.size,
    )
  } else {
    has_bit_for(automaton, automaton.next(at), word)
  }
}

proof fn through_adds_a_letter(after: u8, ends_word: Bool, letters: Size) {
  require letters > 0, if letters == 1 { ends_word } else { after & bit_for(letters - 1) != 0 }
  claim through(after, ends_word) & bit_for(letters) != 0
}

// A hint has its lowest bit only if a word ends there, and any other only if the arc leads on.
pub proof fn tells_of_a_word(automaton: Automaton, at: Int, letters: Size) {
  require letters > 0, hint(automaton, at) & bit_for(letters) != 0
  claim if letters == 1 { automaton.ends_word(at) } else { automaton.target(at) < automaton.end }

  unfold from_arc(automaton, automaton.target(at))
}

// Every arc leads to a word of some length, so the hints also show where the arcs start.
pub proof fn arc_has_a_length(automaton: Automaton, at: Int) {
  require automaton.is_sound(automaton.words_from(0)), automaton.starts_arc(at)
  decreases automaton.end - at
  claim through_arc(automaton, at) != 0 and hint(automaton, at) != 0

  if automaton.target(at) < automaton.end { arc_has_a_length(automaton, automaton.target(at)) }
  unfold from_arc(automaton, automaton.target(at))
}
