// What makes a grid finished. This shares nothing with the filler's search, whose answers it
// checks.
import ./automata { Automaton }
import ./dictionary { Dictionary }
import ./grids { Grid, Square }

pub fn is_solution(filled: Grid, puzzle: Grid, dictionary: Dictionary) -> Bool {
  claim result
    == (is_completion(filled, puzzle)
      and every word in filled.entries() { is_listed(word, dictionary) }
      and are_distinct(filled.entries()))

  entries = filled.entries()
  completes(filled, puzzle)
    and entries.all(word => is_listed(word, dictionary))
    and not has_repeat(entries)
}

// It has the puzzle's shape, blocks and letters, and a letter in each blank.
spec fn is_completion(filled: Grid, puzzle: Grid) -> Bool {
  if filled.width != puzzle.width or filled.squares.size != puzzle.squares.size { return false }
  every at, given in puzzle.squares {
    if given is :blank { filled.squares[at] is :letter(_) } else { filled.squares[at] == given }
  }
}

spec fn are_distinct(words: [List<u8>]) -> Bool {
  every i in 0..words.size {
    every j in 0..i { words[i] != words[j] }
  }
}

fn completes(filled: Grid, puzzle: Grid) -> Bool {
  if filled.width != puzzle.width or filled.squares.size != puzzle.squares.size { return false }
  for at, given in puzzle.squares {
    square = filled.squares[at]
    is_right = if given is :blank { square is :letter(_) } else { square == given }
    if not is_right { return false }
  }

  true
}

fn has_repeat(words: [List<u8>]) -> Bool {
  claim result == not are_distinct(words)

  var seen = Set<List<u8>>()
  for at, word in words {
    invariant every earlier in seen { words[..at].has(earlier) }

    if seen.has(word) { return true }
    seen.add(word)
  }

  false
}

fn is_listed(word: [u8], dictionary: Dictionary) -> Bool {
  claim result == dictionary.automaton().has_word(word)
  claim never panics
  claim terminates

  automaton = dictionary.automaton()
  prove automaton.is_sound(dictionary.word_count)
  proof automata.first_state(automaton)
  var state: Size = 0
  for i, letter in word {
    invariant automaton.starts_state(state)
    invariant automaton.has_word(word) == automaton.has_word_from(state, word[i..])

    proof unfold automaton.has_word_from(state, word[i..])
    step = automaton.step_at(find_arc(automaton, state, letter) else return false)
    if i + 1 == word.size { return step.ends_word }
    prove word[i..][1..] == word[i + 1..]
    state = step.target
  }

  proof unfold automaton.has_word_from(state, word[word.size..])
  false
}

// Returns the state's arc that has this letter.
fn find_arc(automaton: Automaton, state: Size, letter: u8) -> Size? {
  proved require automaton.is_sound(automaton.words_from(0)), automaton.starts_state(state)
  claim if result is some(at) {
    automaton.starts_arc(at) and 'a' + automaton.letter(at) == letter
  }

  claim every word: List<u8> {
    if word.first() == letter {
      automaton.has_word_from(state, word)
        == (result is some(at) and automaton.has_word_through(at, word))
    }
  }

  var at = state
  while at < automaton.end {
    invariant automaton.starts_arc(at) or at == automaton.end
    invariant every word: List<u8> {
      if word.first() == letter {
        automaton.has_word_from(state, word) == automaton.has_word_from(at, word)
      }
    }

    decreases automaton.end - at

    step = automaton.step_at(at)
    proof automata.one_arc_per_letter(automaton, at)
    if 'a' + step.letter == letter { return at }
    if step.is_last { return none }
    at = step.next
  }

  none
}
