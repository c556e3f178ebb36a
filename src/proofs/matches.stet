// A plain search for the words that fit a query, which tries every arc. A walk is proved to find
// the same ones.
part of walks

// The words that fit, and go on from the prefix by this arc or a later one of its state.
spec fn matches_from(automaton: Automaton, query: Query, at: Int, prefix: [u8]) -> [List<u8>] {
  opaque

  decreases (max(automaton.end - at, 0), 1)

  if at >= automaton.end { return [] }
  later = if automaton.is_last(at) {
    []
  } else {
    matches_from(automaton, query, automaton.next(at), prefix)
  }

  matches_through(automaton, query, at, prefix) + later
}

spec fn matches_through(automaton: Automaton, query: Query, at: Int, prefix: [u8]) -> [List<u8>] {
  opaque

  decreases (max(automaton.end - at, 0), 0)

  word = extended(automaton, prefix, at)
  if at >= automaton.end or automaton.target(at) <= at { return [] }
  if word.size < query.letters.size {
    return matches_from(automaton, query, automaton.target(at), word)
  }

  if automaton.ends_word(at) and query.fits(word) { [word] } else { [] }
}

spec fn extended(automaton: Automaton, prefix: [u8], at: Int) -> [u8] {
  prefix + [u8('a' + automaton.letter(at))]
}

spec fn goes_on_from(word: [u8], prefix: [u8]) -> Bool {
  prefix.size < word.size and word[..prefix.size] == prefix
}

proof fn has_match_from(automaton: Automaton, query: Query, at: Int, prefix: [u8], word: [u8]) {
  require prefix.size < query.letters.size, automaton.is_sound(automaton.words_from(0))
  require automaton.starts_arc(at) or at == automaton.end
  decreases (automaton.end - at, 1)
  claim matches_from(automaton, query, at, prefix).has(word)
    == (goes_on_from(word, prefix)
      and query.fits(word)
      and automaton.has_word_from(at, word[prefix.size..]))

  if at < automaton.end {
    automata.one_arc_per_letter(automaton, at)
    has_match_through(automaton, query, at, prefix, word)
    if not automaton.is_last(at) {
      has_match_from(automaton, query, automaton.next(at), prefix, word)
    }
  }
}

proof fn has_match_through(automaton: Automaton, query: Query, at: Int, prefix: [u8], word: [u8]) {
  require prefix.size < query.letters.size, automaton.is_sound(automaton.words_from(0))
  require automaton.starts_arc(at)
  decreases (automaton.end - at, 0)
  claim matches_through(automaton, query, at, prefix).has(word)
    == (goes_on_from(word, prefix)
      and query.fits(word)
      and automaton.has_word_through(at, word[prefix.size..]))

  longer = extended(automaton, prefix, at)

  if longer.size < query.letters.size {
    has_match_from(automaton, query, automaton.target(at), longer, word)
  }
}

proof fn matches_are_in_order(automaton: Automaton, query: Query, at: Int, prefix: [u8]) {
  require prefix.size < query.letters.size, automaton.is_sound(automaton.words_from(0))
  require automaton.starts_arc(at) or at == automaton.end
  decreases automaton.end - at
  claim are_in_order(matches_from(automaton, query, at, prefix))

  if at == automaton.end { return }

  own = matches_through(automaton, query, at, prefix)
  if prefix.size + 1 < query.letters.size {
    matches_are_in_order(automaton, query, automaton.target(at), extended(automaton, prefix, at))
  }

  if automaton.is_last(at) { return }

  automata.arcs_adjoin(automaton, at)
  later = matches_from(automaton, query, automaton.next(at), prefix)
  matches_are_in_order(automaton, query, automaton.next(at), prefix)
  prove every one in own {
    every other in later { comes_before(one, other) }
  } by {
    has_match_through(automaton, query, at, prefix, one)
    has_match_from(automaton, query, automaton.next(at), prefix, other)
    automata.no_lower_letter(automaton, automaton.next(at), other[prefix.size..])
  }
}

pub proof fn plain_search_is_right(automaton: Automaton, query: Query) {
  require automaton.is_sound(automaton.words_from(0))
  claim query.has_matches(automaton, matches_from(automaton, query, 0, []))

  matches_are_in_order(automaton, query, 0, [])
  prove every word: List<u8> {
    matches_from(automaton, query, 0, []).has(word)
      == (automaton.has_word(word) and query.fits(word))
  } by {
    has_match_from(automaton, query, 0, [], word)
  }
}
