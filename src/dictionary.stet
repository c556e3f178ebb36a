// A packed file that has been checked, and can be walked as it stands.
//
// The automaton is a run of states, with the start state first. A state is its arcs, in
// alphabetical order, and is known by its offset. Every arc points forward, so there are no cycles.
// The one state that has no arcs takes no bytes, and its offset is the end of the automaton.
import ./arcs
import ./audit
import ./envelope
import ./patterns { alphabet_size }

pub table Flaw      | message: Str {
  stray_arc         | "an arc points astray"
  bad_letter        | "an arc's letter is invalid or out of order"
  dead_end          | "an arc leads to no word"
  unfinished_state  | "its last state is incomplete"
  unreachable_state | "it has a state that no arc leads to"
  wrong_word_count  | "it doesn't hold as many words as it says"
}

// A walk reads this many bytes at once, from the start of any state.
pub const window = 32

pub type Dictionary {
  padded_file: List<u8>,
  hints: List<u8>,  // See src/lengths.stet.
  pub readonly end: Size,
  pub readonly word_count: u32,
} where envelope.header_size + end + window <= padded_file.size

pub fn Dictionary.file(self) -> [u8] { @padded_file[..@padded_file.size - window] }

// These both go on for a window past the automaton's end.
pub inline fn Dictionary.bytes(self) -> [u8] {
  @padded_file[envelope.header_size..][..@end + window]
}

pub inline fn Dictionary.hints(self) -> [u8] { @hints[..@end + window] }

// An arc, with its address worked out.
pub data Step {
  letter: u8 where it < 32,
  ends_word: Bool,
  is_last: Bool,
  next: Size,  // the offset just after this arc
  target: Int,
}

// Keeps the file's bytes, once they've passed every check.
pub fn open(take file: List<u8>) -> Dictionary {
  contents = envelope.open(file)
  (end, word_count) = (contents.padded_automaton.size - envelope.trailer_size, contents.word_count)
  var dictionary = unchecked(file, end, word_count)
  dictionary.hints = audit.hints_if_sound(dictionary.bytes(), end, word_count) else {
    dictionary.check_arcs()
    panic("the audit refused a sound file")
  }

  dictionary
}

fn unchecked(take file: List<u8>, end: Size, word_count: u32) -> Dictionary {
  file.reserve_exact(window)
  file.grow_by(window, 0)
  Dictionary { padded_file: file, hints: [], end, word_count }
}

pub inline fn Dictionary.step_at(self, at: Size) -> Step {
  require at < @end

  (arc, size) = arcs.decode(@padded_file.load_le64(envelope.header_size + at))
  next = at + size
  target = if arc.anchor is :after_arc { next + arc.distance } else { @end - arc.distance }
  Step { letter: arc.letter, ends_word: arc.ends_word, is_last: arc.is_last, next, target }
}

// The plain check, which only runs to name the flaw in a file that the audit has refused.
// Reads each state once, in order. By then it has seen every arc that may lead to that state.
fn Dictionary.check_arcs(self) {
  claim terminates
  claim never panics

  // For each offset that's still ahead, this is how many prefixes lead there. Each prefix begins a
  // different word, so a count that overflows is more than any file can say that it holds.
  var prefixes = List.filled(@end, u32(0)), words = u32(0)
  if edit prefixes.first() is some(start) { start = 1 }

  var at: Size = 0
  while at < @end {
    decreases @end - at

    arriving = replace(edit prefixes[at], 0)
    if arriving == 0 { fail Flaw.unreachable_state }

    var lowest_letter = 0
    loop {
      step = @step_at(at)
      if step.next > @end or (step.next == @end and not step.is_last) { fail Flaw.unfinished_state }
      if not (lowest_letter <= step.letter < alphabet_size) { fail Flaw.bad_letter }
      if not (step.next <= step.target <= @end) { fail Flaw.stray_arc }

      if step.ends_word { words = add_counts(words, arriving) }
      if step.target < @end {
        prefixes[step.target] = add_counts(prefixes[step.target], arriving)
      } else if not step.ends_word {
        fail Flaw.dead_end
      }

      lowest_letter = step.letter + 1
      at = step.next
      if step.is_last { break }
    }
  }

  // Each state has cleared its own count, so any that's left is in the middle of a state.
  if prefixes.any(count => count > 0) { fail Flaw.stray_arc }
  if words != @word_count { fail Flaw.wrong_word_count }
}

fn add_counts(a: u32, b: u32) -> u32 { a.checked_add(b) else fail Flaw.wrong_word_count }
