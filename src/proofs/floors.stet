// How a word that was found is scored, and why dropping the weak ones loses no other.
part of walks

spec fn strong(dictionary: Dictionary, query: Query, words: [List<u8>]) -> [List<u8>] {
  opaque

  claim result.size <= words.size

  words.filter(word => dictionary.score(word) >= query.min_score)
}

spec fn prefixes(branches: [Branch]) -> [List<u8>] { branches.map(branch => branch.prefix) }

proof fn strong_words_join(
  dictionary: Dictionary,
  query: Query,
  words: [List<u8>],
  more: [List<u8>],
) {
  claim strong(dictionary, query, words + more)
    == strong(dictionary, query, words) + strong(dictionary, query, more)
  claim if query.min_score == 0 { strong(dictionary, query, words) == words }
}

proof fn strong_words_stay_in_order(dictionary: Dictionary, query: Query, words: [List<u8>]) {
  require are_in_order(words)
  decreases words.size
  claim are_in_order(strong(dictionary, query, words))

  if words.last() is some(last) {
    earlier = words[..words.size - 1]
    strong_words_stay_in_order(dictionary, query, earlier)
    strong_words_join(dictionary, query, earlier, [last])
    prove every word in strong(dictionary, query, earlier) { comes_before(word, last) }
  }
}

proof fn strong_matches_are_the_answer(dictionary: Dictionary, query: Query) {
  spec matches = matches_from(dictionary.automaton(), query, 0, [])
  claim query.has_answer(dictionary, strong(dictionary, query, matches))

  plain_search_is_right(dictionary.automaton(), query)
  strong_words_stay_in_order(dictionary, query, matches)
  unfold strong(dictionary, query, matches)
}

// One of the last level's nodes and its ancestors are the arcs that a lookup of its letters takes.
spec fn is_path(automaton: Automaton, nodes: [u64], levels: [Level], index: Int) -> Bool {
  opaque

  decreases levels.size

  last = levels.last() else return true
  node = nodes.get(last.start + index) else 0
  is_path(automaton, nodes, levels[..levels.size - 1], parent_of(node))
    and numbering.ends_with_arc(
      automaton,
      spelling(automaton.bytes, nodes, levels, index),
      offset_of(node),
    )
}

proof fn path_goes_back(automaton: Automaton, nodes: [u64], levels: [Level], index: Int) {
  require levels.size > 0, is_path(automaton, nodes, levels, index)

  spec node = nodes.get(levels[levels.size - 1].start + index) else 0
  spec word = spelling(automaton.bytes, nodes, levels, index)
  spec prefix = spelling(automaton.bytes, nodes, levels[..levels.size - 1], parent_of(node))
  claim automaton.starts_arc(offset_of(node))
  claim is_path(automaton, nodes, levels[..levels.size - 1], parent_of(node))
  claim numbering.state_after(automaton, word) == automaton.target(offset_of(node))
  claim numbering.words_beyond(automaton, word)
    == numbering.words_beyond(automaton, prefix) + numbering.later_words(automaton, offset_of(node))

  unfold is_path(automaton, nodes, levels, index)
}

// These nodes could take the place of the last level's.
spec fn Walk.could_end_with(self, automaton: Automaton, nodes: [u64], branches: [Branch]) -> Bool {
  @levels.size >= 2
    and nodes.size == branches.size
    and has_nodes(automaton, nodes, 0, branches, @levels[@levels.size - 2].branches)
    and every branch in branches { branch.prefix.size == @levels.size - 1 }
}

proof fn word_is_judged(
  dictionary: Dictionary,
  query: Query,
  walk: Walk,
  kept: [u64],
  branches: [Branch],
  word: Int,
) {
  spec automaton = dictionary.automaton()
  spec last = walk.levels[query.letters.size]

  require walk.is_valid(automaton, query), walk.levels.size == query.letters.size + 1
  require walk.could_end_with(automaton, kept, branches), 0 <= word < last.branches.size

  spec branch = last.branches[word]
  claim is_path(automaton, walk.nodes, walk.levels[1..], word)
  claim spelling(automaton.bytes, walk.nodes, walk.levels[1..], word) == branch.prefix
  claim walk.nodes.get(last.start + word) is some(node)
    and walk.could_end_with(automaton, kept + [node], branches + [branch])
  claim strong(dictionary, query, prefixes(last.branches[..word + 1]))
    == strong(dictionary, query, prefixes(last.branches[..word]))
      + if dictionary.score(branch.prefix) >= query.min_score { [branch.prefix] } else { [] }

  prefix_is_spelled(automaton, query, walk.nodes, walk.targets, walk.levels, word)
  strong_words_join(dictionary, query, prefixes(last.branches[..word]), [branch.prefix])
  unfold strong(dictionary, query, [branch.prefix])
}

proof fn last_level_is_replaced(
  automaton: Automaton,
  query: Query,
  before: Walk,
  after: Walk,
  kept: [u64],
) {
  spec depth = query.letters.size
  spec last = after.levels[depth]

  require before.is_valid(automaton, query),
    before.levels.size == depth + 1,
    after.levels.size == depth + 1
  require identical(after.levels[..depth], before.levels[..depth]), after.targets == before.targets
  require before.could_end_with(automaton, kept, last.branches)
  require last.start == before.levels[depth].start,
    last.next == last.start,
    last.end == last.start + kept.size
  require last.end <= after.nodes.size, after.nodes.size == before.nodes.size
  require every i in 0..last.start { after.nodes[i] == before.nodes[i] }
  require every i, node in kept { after.nodes[last.start + i] == node }

  claim after.is_valid(automaton, query)

  levels_stay(automaton, query, before, after.nodes, after.targets, before.levels[..depth])
}
