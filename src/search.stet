// Lists the words, or looks one up, by walking a dictionary's bytes. Words can be any length, so
// nothing here recurses.
import ./automata { Automaton }
import ./dictionary { Dictionary }
import ./numbering
import ./scores { Score }

// An arc that's still to be tried, and how many letters come before it.
data Branch { at: Size, depth: Size }

// Visits every word and its score, in alphabetical order.
pub fn each_word<E>(dictionary: Dictionary, visit: fn([u8], Score) fails E) {
  var word = List<u8>(), branches = List<Branch>(), number: Size = 0
  if dictionary.end > 0 { branches.push(Branch { at: 0, depth: 0 }) }
  while branches.pop() is some(branch) {
    step = dictionary.step_at(branch.at)
    word.truncate(branch.depth)
    word.push('a' + step.letter)
    if step.ends_word {
      visit(word, dictionary.score_at(number))
      number += 1
    }

    if not step.is_last { branches.push(Branch { at: step.next, depth: branch.depth }) }
    if step.target < dictionary.end { branches.push(Branch { at: step.target, depth: word.size }) }
  }
}

// Returns none if the word isn't listed.
pub fn score_of(dictionary: Dictionary, word: [u8]) -> Score? {
  claim (result is not none) == dictionary.automaton().has_word(word)
  claim if result is some(score) { score == dictionary.score(word) }
  claim never panics
  claim terminates

  (automaton, has_scores) = (dictionary.automaton(), dictionary.has_scores())
  var state: Size = 0, number = Int(dictionary.word_count) - 1
  for i, letter in word {
    invariant automaton.starts_state(state) and state == numbering.state_after(automaton, word[..i])
    invariant automaton.has_word(word) == automaton.has_word_from(state, word[i..])
    invariant if has_scores {
      number == dictionary.word_count - 1 - numbering.words_beyond(automaton, word[..i])
        and number + 1 >= automaton.words_from(state)
    }

    at = try find_arc(automaton, state, letter)
    proof numbering.words_add_up(automaton, at)
    proof numbering.path_goes_on(automaton, word[..i], letter)
    step = automaton.step_at(at)
    if has_scores { number -= dictionary.later_words(at) }
    if i + 1 == word.size {
      if not step.ends_word { return none }
      if not has_scores { return scores.unrated }
      return dictionary.score_at(number - dictionary.longer_words(at))
    }

    state = step.target
  }

  none
}

// Returns the state's arc that has this letter.
fn find_arc(automaton: Automaton, state: Size, letter: u8) -> Size? {
  proved require automaton.is_sound(automaton.words_from(0)), automaton.starts_state(state)
  claim if result is some(at) {
    automaton.starts_arc(at)
      and 'a' + automaton.letter(at) == letter
      and at == numbering.arc_for(automaton, state, letter)
      and automaton.words_from(at) <= automaton.words_from(state)
  }

  claim every word: List<u8> {
    if word.first() == letter {
      automaton.has_word_from(state, word)
        == (result is some(at) and automaton.has_word_through(at, word))
    }
  }

  var at = state
  while at < automaton.end {
    invariant every word: List<u8> {
      if word.first() == letter {
        automaton.has_word_from(state, word) == automaton.has_word_from(at, word)
      }
    }

    invariant numbering.arc_for(automaton, at, letter)
      == numbering.arc_for(automaton, state, letter)
    decreases automaton.end - at

    proof numbering.words_add_up(automaton, at)
    step = automaton.step_at(at)
    proof automata.one_arc_per_letter(automaton, at)
    if 'a' + step.letter == letter { return at }
    if step.is_last { return none }
    at = step.next
  }

  none
}
