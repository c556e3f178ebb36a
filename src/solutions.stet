// What makes a grid finished. This shares nothing with the filler's search, whose answers it
// checks.
import ./dictionary { Dictionary }
import ./grids { Grid, Square }

pub fn is_solution(filled: Grid, puzzle: Grid, dictionary: Dictionary) -> Bool {
  claim result
    == (is_completion(filled, puzzle)
      and every word in filled.entries() { is_listed(word, dictionary) }
      and are_distinct(filled.entries()))

  entries = filled.entries()
  completes(filled, puzzle)
    and entries.all(word => is_listed(word, dictionary))
    and not has_repeat(entries)
}

// It has the puzzle's shape, blocks and letters, and a letter in each blank.
spec fn is_completion(filled: Grid, puzzle: Grid) -> Bool {
  if filled.width != puzzle.width or filled.squares.size != puzzle.squares.size { return false }
  every at, given in puzzle.squares {
    if given is :blank { filled.squares[at] is :letter(_) } else { filled.squares[at] == given }
  }
}

spec fn are_distinct(words: [List<u8>]) -> Bool {
  every i in 0..words.size {
    every j in 0..i { words[i] != words[j] }
  }
}

fn completes(filled: Grid, puzzle: Grid) -> Bool {
  if filled.width != puzzle.width or filled.squares.size != puzzle.squares.size { return false }
  for at, given in puzzle.squares {
    square = filled.squares[at]
    is_right = if given is :blank { square is :letter(_) } else { square == given }
    if not is_right { return false }
  }

  true
}

fn has_repeat(words: [List<u8>]) -> Bool {
  claim result == not are_distinct(words)

  var seen = Set<List<u8>>()
  for at, word in words {
    invariant every earlier in seen { words[..at].has(earlier) }

    if seen.has(word) { return true }
    seen.add(word)
  }

  false
}

fn is_listed(word: [u8], dictionary: Dictionary) -> Bool {
  var at = 0, ends_word = false
  for letter in word {
    if at == dictionary.end { return false }

    var step = dictionary.step_at(at)
    while 'a' + step.letter != letter {
      if step.is_last { return false }
      step = dictionary.step_at(step.next)
    }

    (at, ends_word) = (step.target, step.ends_word)
  }

  ends_word
}
