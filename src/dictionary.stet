// A packed file that has been checked, and can be walked as it stands.
must not panic

import ./audit
import ./automata { Automaton, Step }
import ./envelope
import ./flaws
import ./lengths
import ./numbering
import ./scores { Score }

// A walk reads this many bytes at once, from the start of any state.
pub const window = 32

// Every command gets its words from one of these, so none can answer from an unsound file.
pub type Dictionary {
  padded_file: List<u8>,
  hints: List<u8>,    // See src/lengths.stet.
  counts: List<u32>,  // See src/numbering.stet.
  pub readonly end: Size,
  pub readonly word_count: u32,
} where scores_start(end) + 4 + window <= padded_file.size, end + window <= hints.size
  claim automaton_in(@padded_file, @end).is_sound(@word_count)
  claim lengths.are_hints(automaton_in(@padded_file, @end), @hints)
  claim are_scores(scores_in(@padded_file, @end), @word_count)
  claim scores_in(@padded_file, @end).size == 0
    or numbering.are_counts(automaton_in(@padded_file, @end), @counts)

spec fn are_scores(bytes: [u8], word_count: Int) -> Bool {
  (bytes.size == 0 or bytes.size == word_count) and every score in bytes { score <= 100 }
}

pub fn Dictionary.file(self) -> [u8] { @padded_file[..@padded_file.size - window] }

// These both go on for a window past the automaton's end.
pub inline fn Dictionary.bytes(self) -> [u8] { @automaton().bytes }
pub inline fn Dictionary.hints(self) -> [u8] { @hints[..@end + window] }

pub inline fn Dictionary.automaton(self) -> Automaton { automaton_in(@padded_file, @end) }

pub inline fn Dictionary.step_at(self, at: Size) -> Step {
  require at < @end

  @automaton().step_at(at)
}

// If it has none, every word is unrated.
pub inline fn Dictionary.has_scores(self) -> Bool { scores_in(@padded_file, @end).size > 0 }

// The words are numbered from 0, in alphabetical order.
pub inline fn Dictionary.score_at(self, number: Size) -> Score {
  require number < @word_count

  if @has_scores() { scores_in(@padded_file, @end)[number] } else { scores.unrated }
}

// How many words go through the later arcs of this one's state.
pub inline fn Dictionary.later_words(self, at: Size) -> u32 {
  proved require @has_scores(), @automaton().starts_arc(at)
  claim result == numbering.later_words(@automaton(), at)

  proof numbering.words_add_up(@automaton(), at)
  step = @step_at(at)
  @counts[if step.is_last { @end } else { step.next }]
}

// How many words go on from this arc's target.
pub inline fn Dictionary.longer_words(self, at: Size) -> u32 {
  proved require @has_scores(), @automaton().starts_arc(at)
  claim result == @automaton().words_from(@automaton().target(at))

  @counts[@step_at(at).target]
}

// What the file says that one of its words scores.
pub spec fn Dictionary.score(self, word: [u8]) -> Int {
  scores_in(@padded_file, @end).get(numbering.number_of(@automaton(), word)) else 50
}

// Keeps the file's bytes, once they've passed every check.
pub fn open(take file: List<u8>) -> Dictionary {
  claim if succeeds { result.file() == file and envelope.is_accepted(file) }

  // Nothing else is refused.
  claim every padded: List<u8> {
    if envelope.is_accepted(file) and padded == file + repeated_byte(0, window) {
      size = Int(file.load_le64(4))
      succeeds == automaton_in(padded, size).is_sound(file.load_le32(12 + size))
    }
  }

  claim never panics
  claim terminates

  contents = envelope.open(file)
  (end, word_count) = (contents.automaton.size, contents.word_count)
  file.reserve_exact(window)
  file.grow_by(window, 0)

  automaton = automaton_in(file, end)
  hints = audit.hints_if_sound(automaton, word_count) else {
    flaws.check_arcs(automaton, word_count)
    never
  }

  counts = if scores_in(file, end).is_empty() {
    List<u32>()
  } else {
    numbering.count_words(automaton, hints)
  }

  Dictionary { padded_file: file, hints, counts, end, word_count }
}

inline fn automaton_in(padded_file: [u8], end: Size) -> Automaton {
  require envelope.header_size + end + window <= padded_file.size

  Automaton { bytes: padded_file[envelope.header_size..][..end + window], end }
}

// The scores lie between the word count and the checksum, which are four bytes each.
inline fn scores_start(end: Size) -> Int { envelope.header_size + end + 4 }

inline fn scores_in(padded_file: [u8], end: Size) -> [u8] {
  require scores_start(end) + 4 + window <= padded_file.size

  padded_file[scores_start(end)..padded_file.size - window - 4]
}
