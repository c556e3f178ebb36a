// A packed file that has been checked, and can be walked as it stands.
must not panic

import ./audit
import ./automata { Automaton, Step }
import ./envelope
import ./flaws
import ./lengths

// A walk reads this many bytes at once, from the start of any state.
pub const window = 32

// Every command gets its words from one of these, so none can answer from an unsound file.
pub type Dictionary {
  padded_file: List<u8>,
  hints: List<u8>,  // See src/lengths.stet.
  pub readonly end: Size,
  pub readonly word_count: u32,
} where envelope.header_size + end + window <= padded_file.size, end + window <= hints.size
  claim automaton_in(@padded_file, @end).is_sound(@word_count)
  claim lengths.are_hints(automaton_in(@padded_file, @end), @hints)

pub fn Dictionary.file(self) -> [u8] { @padded_file[..@padded_file.size - window] }

// These both go on for a window past the automaton's end.
pub inline fn Dictionary.bytes(self) -> [u8] { @automaton().bytes }
pub inline fn Dictionary.hints(self) -> [u8] { @hints[..@end + window] }

pub inline fn Dictionary.automaton(self) -> Automaton { automaton_in(@padded_file, @end) }

pub inline fn Dictionary.step_at(self, at: Size) -> Step {
  require at < @end

  @automaton().step_at(at)
}

// Keeps the file's bytes, once they've passed every check.
pub fn open(take file: List<u8>) -> Dictionary {
  claim if succeeds { result.file() == file and envelope.is_accepted(file) }

  // Nothing else is refused.
  claim every padded: List<u8> {
    if envelope.is_accepted(file) and padded == file + repeated_byte(0, window) {
      succeeds == automaton_in(padded, file.size - 20).is_sound(file.load_le32(file.size - 8))
    }
  }

  claim never panics
  claim terminates

  contents = envelope.open(file)
  (end, word_count) = (contents.padded_automaton.size - envelope.trailer_size, contents.word_count)
  file.reserve_exact(window)
  file.grow_by(window, 0)

  automaton = automaton_in(file, end)
  hints = audit.hints_if_sound(automaton, word_count) else {
    flaws.check_arcs(automaton, word_count)
    never
  }

  Dictionary { padded_file: file, hints, end, word_count }
}

inline fn automaton_in(padded_file: [u8], end: Size) -> Automaton {
  require envelope.header_size + end + window <= padded_file.size

  Automaton { bytes: padded_file[envelope.header_size..][..end + window], end }
}
