// The plain check of an automaton's arcs. It only runs to name the flaw in a file that the fast one
// in src/audit.stet has refused.
must not panic

part proofs/flaws

import ./automata { Automaton }
import ./patterns { alphabet_size }

pub table Flaw      | message: Str {
  stray_arc         | "an arc points astray"
  bad_letter        | "an arc's letter is invalid or out of order"
  dead_end          | "an arc leads to no word"
  unfinished_state  | "its last state is incomplete"
  unreachable_state | "it has a state that no arc leads to"
  wrong_word_count  | "it doesn't hold as many words as it says"
}

// Reads each state once, in order. By then it has seen every arc that may lead to that state.
pub fn check_arcs(automaton: Automaton, word_count: u32) {
  claim succeeds == automaton.is_sound(word_count)
  claim terminates

  // For each offset that's still ahead, this is how many prefixes lead there. Each prefix begins a
  // different word, so a count that overflows is more than any file can say that it holds.
  var prefixes = List.filled(automaton.end, u32(0)), words = u32(0)
  if edit prefixes.first() is some(start) { start = 1 }

  var at: Size = 0
  while at < automaton.end {
    invariant automaton.starts_state(at)
    invariant has_read(automaton, prefixes, at, at - 1)

    // Each word has been counted, or else begins with a prefix that's waiting at a later state.
    invariant words + waiting(automaton, prefixes, automaton.end) == automaton.words_from(0)
    decreases automaton.end - at

    spec state = at
    proof waiting_changes(automaton, prefixes, at, 0, automaton.end)
    arriving = replace(edit prefixes[at], 0)
    if arriving == 0 { fail Flaw.unreachable_state }

    var lowest_letter = 0
    loop {
      invariant state <= at and automaton.starts_arc(at)

      // Within a state, the rest of its own words are still to come too.
      invariant words
          + waiting(automaton, prefixes, automaton.end)
          + arriving * automaton.words_from(at)
        == automaton.words_from(0)
      decreases automaton.end - at

      step =
        check_arc(automaton, word_count, at, lowest_letter, arriving, edit prefixes, edit words)
      lowest_letter = step.letter + 1
      at = step.next
      if step.is_last { break }
    }
  }

  // Each state has cleared its own count, so any that's left is in the middle of a state.
  proof all_read(automaton, word_count, prefixes)
  if prefixes.any(count => count > 0) { fail Flaw.stray_arc }
  if words != word_count { fail Flaw.wrong_word_count }
}

// Checks an arc of a state that so many prefixes arrive at, and passes them on to its target.
fn check_arc(
  automaton: Automaton,
  word_count: u32,
  at: Size,
  lowest_letter: Int,
  arriving: u32,
  edit prefixes: [u32],
  edit words: u32,
) -> automata.Step {
  proved require automaton.starts_arc(at), lowest_letter == automaton.lowest_letter(at)
  proved require arriving > 0, has_read(automaton, prefixes, at, at)
  proved require words
      + waiting(automaton, prefixes, automaton.end)
      + arriving * automaton.words_from(at)
    == automaton.words_from(0)
  spec next = automaton.next(at)
  claim if fails { not automaton.is_sound(word_count) }
  claim if succeeds {
    result.next == next
      and result.is_last == automaton.is_last(at)
      and if result.is_last {
        automaton.starts_state(next)
          and has_read(automaton, prefixes, next, next - 1)
          and words + waiting(automaton, prefixes, automaton.end) == automaton.words_from(0)
      } else {
        automaton.starts_arc(next)
          and automaton.lowest_letter(next) == result.letter + 1
          and has_read(automaton, prefixes, next, next)
          and words
              + waiting(automaton, prefixes, automaton.end)
              + arriving * automaton.words_from(next)
            == automaton.words_from(0)
      }
  }

  (step, end) = (automaton.step_at(at), automaton.end)
  proof automata.arcs_adjoin(automaton, at)
  if step.next > end or (step.next == end and not step.is_last) { fail Flaw.unfinished_state }
  if not (lowest_letter <= step.letter < alphabet_size) { fail Flaw.bad_letter }
  if not (step.next <= step.target <= end) { fail Flaw.stray_arc }

  proof prefixes_pass_on(automaton, word_count, prefixes, at, arriving)
  spec before = prefixes
  if step.ends_word { words = add_counts(words, arriving) }
  if step.target < end {
    proof if prefixes[step.target] + arriving <= u32.max_value() {
      waiting_changes(automaton, prefixes, step.target, u32(prefixes[step.target] + arriving), end)
    }

    prefixes[step.target] = add_counts(prefixes[step.target], arriving)
  } else if not step.ends_word {
    fail Flaw.dead_end
  }

  proof arc_is_read(automaton, before, prefixes, at)
  step
}

fn add_counts(a: u32, b: u32) -> u32 { a.checked_add(b) else fail Flaw.wrong_word_count }
