// What makes a grid finished. This checks the answers of the filler's search, and shares only the
// proved lookup of a word with it.
import ./automata { Automaton }
import ./dictionary { Dictionary }
import ./grids { Grid, Slot, Square, are_different }
import ./scores { Score }
import ./search

pub fn is_solution(filled: Grid, puzzle: Grid, dictionary: Dictionary) -> Bool {
  claim result == is_finished(filled, puzzle, dictionary.automaton())
  claim never panics
  claim terminates

  entries = filled.entries()
  spec slots = filled.slots()
  prove every slot: Slot { filled.has_slot(slot) == slots.has(slot) }
  proof entries_stand_for_slots(filled, dictionary.automaton(), slots, entries)
  completes(filled, puzzle)
    and entries.all(word => is_listed(word, dictionary))
    and not has_repeat(entries)
}

pub spec fn is_finished(filled: Grid, puzzle: Grid, automaton: Automaton) -> Bool {
  is_completion(filled, puzzle) and has_listed_words(filled, automaton) and has_no_repeat(filled)
}

spec fn has_listed_words(grid: Grid, automaton: Automaton) -> Bool {
  every slot: Slot {
    if grid.has_slot(slot) { automaton.has_word(grid.word_in(slot)) }
  }
}

spec fn has_no_repeat(grid: Grid) -> Bool {
  every one: Slot {
    every other: Slot {
      if grid.has_slot(one) and grid.has_slot(other) and one != other {
        grid.word_in(one) != grid.word_in(other)
      }
    }
  }
}

proof fn entries_stand_for_slots(
  grid: Grid,
  automaton: Automaton,
  slots: [Slot],
  entries: [List<u8>],
) {
  require are_different(slots), every slot: Slot { grid.has_slot(slot) == slots.has(slot) }
  require entries.size == slots.size, every i, slot in slots { entries[i] == grid.word_in(slot) }
  claim has_listed_words(grid, automaton) == every word in entries { automaton.has_word(word) }
  claim has_no_repeat(grid) == are_different(entries)

  prove every slot in slots { grid.has_slot(slot) }
}

// It has the puzzle's shape, blocks and letters, and a letter in each blank.
spec fn is_completion(filled: Grid, puzzle: Grid) -> Bool {
  if filled.width != puzzle.width or filled.squares.size != puzzle.squares.size { return false }
  every at, given in puzzle.squares {
    if given is :blank { filled.squares[at] is :letter(_) } else { filled.squares[at] == given }
  }
}

fn completes(filled: Grid, puzzle: Grid) -> Bool {
  if filled.width != puzzle.width or filled.squares.size != puzzle.squares.size { return false }
  for at, given in puzzle.squares {
    square = filled.squares[at]
    is_right = if given is :blank { square is :letter(_) } else { square == given }
    if not is_right { return false }
  }

  true
}

fn has_repeat(words: [List<u8>]) -> Bool {
  claim result == not are_different(words)

  var seen = Set<List<u8>>()
  for at, word in words {
    invariant every earlier in seen { words[..at].has(earlier) }

    if seen.has(word) { return true }
    seen.add(word)
  }

  false
}

fn is_listed(word: [u8], dictionary: Dictionary) -> Bool {
  claim result == dictionary.automaton().has_word(word)
  claim never panics
  claim terminates

  search.score_of(dictionary, word) is not none
}

// Returns the lowest score among the entries that the setter didn't write in full, or 100 if there
// are none.
pub fn weakest_score(filled: Grid, puzzle: Grid, dictionary: Dictionary) -> Score {
  proved require is_finished(filled, puzzle, dictionary.automaton())
  claim is_weakest(filled, puzzle, dictionary, result)

  var weakest: Score = scores.highest
  for slot in filled.slots() {
    if puzzle.has_blank(slot) {
      weakest = min(weakest, search.score_of(dictionary, filled.entry(slot)) else never)
    }
  }

  weakest
}

pub spec fn is_weakest(filled: Grid, puzzle: Grid, dictionary: Dictionary, score: Int) -> Bool {
  reaches(filled, puzzle, dictionary, score)
    and (score == 100 or not reaches(filled, puzzle, dictionary, score + 1))
}

// No word under the floor was chosen.
pub spec fn reaches(filled: Grid, puzzle: Grid, dictionary: Dictionary, floor: Int) -> Bool {
  every slot: Slot {
    if filled.has_slot(slot) and puzzle.word_in(slot).has('.') {
      dictionary.score(filled.word_in(slot)) >= floor
    }
  }
}
