// Lemmas about how an automaton's arcs lie, and how its words add up.
part of automata

// The next arc starts where this one ends, and none starts inside it.
pub proof fn arcs_adjoin(automaton: Automaton, at: Int) {
  require automaton.starts_arc(at)

  spec next = automaton.next(at)
  claim every inside in at..next { automaton.arc_over(inside) == at }
  claim automaton.arc_over(next) == next
  claim automaton.lowest_letter(next)
    == if automaton.is_last(at) { 0 } else { automaton.letter(at) + 1 }
}

// The byte at `at` is in an arc.
pub proof fn is_in_arc(automaton: Automaton, at: Int) {
  require 0 <= at < automaton.end
  decreases at
  claim automaton.starts_arc(automaton.arc_over(at))

  if at > 0 { is_in_arc(automaton, at - 1) }
}

pub proof fn first_state(automaton: Automaton) { claim automaton.starts_state(0) }

// A sound arc doesn't run past the end, or lead into itself.
pub proof fn target_follows_arc(automaton: Automaton, at: Int) {
  require automaton.starts_arc(at), automaton.leads_on(at)
  claim automaton.next(at) <= automaton.target(at)

  arcs_adjoin(automaton, at)
}

pub proof fn arcs_have_words(automaton: Automaton, word_count: Int, at: Int) {
  require automaton.is_sound(word_count), automaton.starts_arc(at)
  decreases automaton.end - at
  claim automaton.words_from(at) > 0

  if automaton.target(at) < automaton.end {
    arcs_have_words(automaton, word_count, automaton.target(at))
  }
}

pub proof fn arc_from_moves_on(automaton: Automaton, at: Int) {
  require 0 <= at < automaton.end
  claim (automaton.arc_from(at) == at) == automaton.starts_arc(at)
  claim automaton.arc_from(at + 1)
    == if automaton.starts_arc(at) { automaton.next(at) } else { automaton.arc_from(at) }
}

// What an arc's bits are, for code that reads them without `arcs.decode`.
pub proof fn reads_arc(automaton: Automaton, at: Int) {
  spec head = automaton.load(at)
  claim automaton.letter(at) == head & 31
  claim (head >> 5) & 3 == 2 * Int(automaton.is_last(at)) + Int(automaton.ends_word(at))
  claim automaton.target(at) == arcs.decoded_target(head, at, automaton.end)
}

// Each word through an arc is one of the automaton's, so no count is more than the whole.
pub proof fn no_arc_has_more_words(automaton: Automaton, word_count: Int, at: Int) {
  require automaton.is_sound(word_count), automaton.starts_arc(at)
  decreases at
  claim automaton.words_from(at) <= word_count

  if at == 0 { return }

  if automaton.starts_state(at) {
    prove every earlier in 0..automaton.end {
      if automaton.starts_arc(earlier) and automaton.target(earlier) == at {
        automaton.words_from(at) <= word_count
      }
    } by {
      no_arc_has_more_words(automaton, word_count, earlier)
    }
  } else {
    earlier = automaton.arc_over(at - 1)
    is_in_arc(automaton, at - 1)
    no_arc_has_more_words(automaton, word_count, earlier)
  }
}

// A word that begins with this arc's letter can't go through a later arc of its state.
pub proof fn one_arc_per_letter(automaton: Automaton, at: Int) {
  require automaton.is_sound(automaton.words_from(0)), automaton.starts_arc(at)

  spec next = automaton.next(at)
  claim automaton.is_last(at) or automaton.starts_arc(next)
  claim every word: List<u8> {
    automaton.has_word_from(at, word)
      == if word.size > 0 and word[0] == 'a' + automaton.letter(at) {
        automaton.has_word_through(at, word)
      } else {
        not automaton.is_last(at) and automaton.has_word_from(next, word)
      }
  } by {
    if not automaton.is_last(at) { no_lower_letter(automaton, next, word) }
  }

  arcs_adjoin(automaton, at)
}

pub proof fn no_lower_letter(automaton: Automaton, at: Int, word: [u8]) {
  require automaton.is_sound(automaton.words_from(0)), automaton.starts_arc(at)
  decreases automaton.end - at
  claim if automaton.has_word_from(at, word) {
    word.size > 0 and word[0] >= 'a' + automaton.lowest_letter(at)
  }

  arcs_adjoin(automaton, at)
  if not automaton.is_last(at) { no_lower_letter(automaton, automaton.next(at), word) }
}

pub proof fn reads_letter(automaton: Automaton, at: Int) {
  require 0 <= at < automaton.end
  claim automaton.letter(at) == automaton.bytes[at] & 31
}
