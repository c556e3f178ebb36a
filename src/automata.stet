// The automaton in a packed file, and what makes one sound. Both checks of a file's arcs are proved
// against these definitions.
//
// The automaton is a run of states, with the start state first. A state is its arcs, in
// alphabetical order, and is known by its offset. Every arc points forward, so there are no cycles.
// The one state that has no arcs takes no bytes, and its offset is the end of the automaton.
must not panic

part proofs/automata

import ./arcs
import ./patterns { alphabet_size }

// The bytes go on past the end, so that even the last arc can be read with one load.
pub data Automaton { bytes: [u8], end: Size } where end + arcs.max_size <= bytes.size, end < 1 << 48

// An arc, with its address worked out.
pub data Step {
  letter: u8 where it < 32,
  ends_word: Bool,
  is_last: Bool,
  next: Size,  // the offset just after this arc
  target: Int,
}

pub inline fn Automaton.step_at(self, at: Size) -> Step {
  require at < @end
  claim result.letter == @letter(at) and result.ends_word == @ends_word(at)
  claim result.is_last == @is_last(at) and result.next == @next(at) and result.target == @target(at)

  (arc, size) = arcs.decode(@bytes.load_le64(at))
  next = at + size
  target = if arc.anchor is :after_arc { next + arc.distance } else { @end - arc.distance }
  Step { letter: arc.letter, ends_word: arc.ends_word, is_last: arc.is_last, next, target }
}

// Its arcs end with a whole state, each of them is sound, some arc leads to each state but the
// first, and it has that many words.
pub spec fn Automaton.is_sound(self, word_count: Int) -> Bool {
  @starts_state(@end)
    and (every at in 0..@end {
      if @starts_arc(at) { @is_in_order(at) and @leads_on(at) }
    })
    and (every state in 1..@end {
      if @starts_state(state) { @is_reached(state, 0, @end) }
    })
    and @words_from(0) == word_count
}

// The arc has a letter, which comes after that of the arc before it in its state.
pub spec fn Automaton.is_in_order(self, at: Int) -> Bool {
  @lowest_letter(at) <= @letter(at) < alphabet_size
}

pub spec fn Automaton.lowest_letter(self, at: Int) -> Int {
  claim 0 <= result <= 32

  if at <= 0 or @is_last(@arc_over(at - 1)) { 0 } else { @letter(@arc_over(at - 1)) + 1 }
}

// The arc leads forward to the start of a state, and to some word.
pub spec fn Automaton.leads_on(self, at: Int) -> Bool {
  target = @target(at)
  target > at and @starts_state(target) and (target < @end or @ends_word(at))
}

// An arc that starts between these offsets leads to the state.
pub spec fn Automaton.is_reached(self, state: Int, from: Int, to: Int) -> Bool {
  any at in from..to { @starts_arc(at) and @target(at) == state }
}

// The word is spelled by a path from the start state, whose last arc ends a word.
pub spec fn Automaton.has_word(self, word: [u8]) -> Bool { @has_word_from(0, word) }

// The word goes through this arc, or a later one of its state.
pub spec fn Automaton.has_word_from(self, at: Int, word: [u8]) -> Bool {
  opaque

  decreases max(@end - at, 0)

  if at >= @end or @target(at) <= at or word.size == 0 { return false }
  rest_follows = if word.size == 1 {
    @ends_word(at)
  } else {
    @has_word_from(@target(at), word[1..])
  }

  (word[0] == 'a' + @letter(at) and rest_follows)
    or (not @is_last(at) and @has_word_from(@next(at), word))
}

// The word goes through this very arc.
pub spec fn Automaton.has_word_through(self, at: Int, word: [u8]) -> Bool {
  word.size > 0
    and word[0] == 'a' + @letter(at)
    and if word.size == 1 { @ends_word(at) } else { @has_word_from(@target(at), word[1..]) }
}

// How many words go through this arc, or a later one of its state.
pub spec fn Automaton.words_from(self, at: Int) -> Int {
  opaque

  decreases max(@end - at, 0)
  claim result >= 0

  if at >= @end or @target(at) <= at { return 0 }
  later = if @is_last(at) { 0 } else { @words_from(@next(at)) }
  Int(@ends_word(at)) + @words_from(@target(at)) + later
}

pub spec fn Automaton.starts_arc(self, at: Int) -> Bool { 0 <= at < @end and @arc_over(at) == at }

pub spec fn Automaton.starts_state(self, at: Int) -> Bool {
  0 <= at <= @end and @arc_over(at) == at and @lowest_letter(at) == 0
}

// Where the arc that has this byte starts, if they're read one after another from the first.
pub spec fn Automaton.arc_over(self, at: Int) -> Int {
  opaque

  decreases max(at, 0)
  claim if at >= 0 { 0 <= result <= at < @next(result) }

  if at <= 0 { return 0 }
  earlier = @arc_over(at - 1)
  if at < @next(earlier) { earlier } else { at }
}

// Where the first arc that isn't before this byte starts.
pub spec fn Automaton.arc_from(self, at: Int) -> Int {
  opaque

  claim if at >= 0 { at <= result < at + arcs.max_size }

  if @arc_over(at) == at { at } else { @next(@arc_over(at)) }
}

// These are the parts of the arc that's read at an offset.

pub spec fn Automaton.letter(self, at: Int) -> Int {
  opaque

  claim 0 <= result < 32

  arcs.decode(@load(at)).0.letter
}

pub spec fn Automaton.ends_word(self, at: Int) -> Bool {
  opaque
  arcs.decode(@load(at)).0.ends_word
}

pub spec fn Automaton.is_last(self, at: Int) -> Bool {
  opaque
  arcs.decode(@load(at)).0.is_last
}

pub spec fn Automaton.next(self, at: Int) -> Int {
  opaque

  claim at < result <= at + arcs.max_size

  at + arcs.decode(@load(at)).1
}

pub spec fn Automaton.target(self, at: Int) -> Int {
  opaque

  claim if 0 <= at < @end { -(1 << 48) < result < 1 << 50 }

  arcs.decoded_target(@load(at), at, @end)
}

pub spec fn Automaton.load(self, at: Int) -> u64 {
  opaque
  if 0 <= at < @end { @bytes.load_le64(at) } else { 0 }
}
