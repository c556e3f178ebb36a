// How the words that were found are read off their levels, from the last to the first.
part of walks

// Which node the word goes through, in the last of the first `depth` levels.
spec fn Found.ancestor(self, word: Int, depth: Int) -> Int {
  opaque

  decreases max(@levels.size - depth, 0)

  if depth < 0 or depth >= @levels.size { return word }
  parent_of(@node(depth, @ancestor(word, depth + 1)))
}

spec fn Found.node(self, position: Int, index: Int) -> u64 {
  level = @levels.get(position) else return 0
  @nodes.get(level.start + index) else 0
}

spec fn Found.are_ancestors(self, ancestors: [u16], depth: Int) -> Bool {
  ancestors.size == @count and every word, own in ancestors { own == @ancestor(word, depth) }
}

proof fn spelling_size(bytes: [u8], nodes: [u64], levels: [Level], index: Int) {
  decreases levels.size
  claim spelling(bytes, nodes, levels, index).size == levels.size

  if levels.last() is some(last) {
    spelling_size(
      bytes,
      nodes,
      levels[..levels.size - 1],
      parent_of(nodes.get(last.start + index) else 0),
    )
  }
}

proof fn ancestor_spells_prefix(found: Found, word: Int, depth: Int) {
  require 0 <= depth <= found.levels.size
  decreases found.levels.size - depth
  claim spelling(found.bytes, found.nodes, found.levels[..depth], found.ancestor(word, depth))
    .is_prefix_of(spelling(found.bytes, found.nodes, found.levels, word))

  if depth < found.levels.size { ancestor_spells_prefix(found, word, depth + 1) }
}

proof fn ancestor_has_letter(found: Found, word: Int, position: Int) {
  require 0 <= position < found.levels.size

  spec node = found.node(position, found.ancestor(word, position + 1))
  claim found.letter(word, position) == letter_for(found.bytes, node) - 'a'
  claim found.ancestor(word, position) == parent_of(node)

  ancestor_spells_prefix(found, word, position + 1)
  spelling_size(
    found.bytes,
    found.nodes,
    found.levels[..position + 1],
    found.ancestor(word, position + 1),
  )
}

// The number's lowest bytes are the word's letters between these positions.
spec fn Found.is_spelled(self, word: Int, from: Int, to: Int, eight: u64) -> Bool {
  every k in 0..letters_per_plane {
    if from + k < min(to, @levels.size) { byte_in(eight, k) == @letter(word, from + k) }
  }
}

proof fn letter_is_spelled(found: Found, word: Int, position: Int, to: Int, eight: u64) {
  spec letter = found.letter(word, position)

  require found.is_spelled(word, position + 1, to, eight), 0 <= letter < 32

  spec longer = (eight <<% 8) | u64(letter)
  claim found.is_spelled(word, position, to, longer)

  prove byte_in(longer, 0) == letter
}

proof fn letter_is_in_plane(found: Found, word: Int, position: Int, eight: u64) {
  spec from = position / letters_per_plane * letters_per_plane

  require 0 <= position < found.levels.size,
    found.is_spelled(word, from, from + letters_per_plane, eight)

  claim byte_in(eight, position % letters_per_plane) == found.letter(word, position)
}

spec fn run_arc(run: u32) -> Int { Int(run >> 16) }

spec fn run_end(run: u32) -> Int { Int(run & 0xffff) }

// All the words since the run before go through this one's arc.
spec fn Found.is_run(self, before: u32, run: u32, depth: Int) -> Bool {
  run_end(before) < run_end(run)
    and every word in run_end(before)..run_end(run) { @ancestor(word, depth) == run_arc(run) }
}

// The runs from 1 to `run_count` cover the first so many words.
spec fn Found.are_runs(self, runs: [u32], run_count: Int, depth: Int, word_count: Int) -> Bool {
  0 <= run_count < runs.size
    and run_end(runs[0]) == 0
    and run_end(runs[run_count]) == word_count
    and every i in 1..run_count + 1 { @is_run(runs[i - 1], runs[i], depth) }
}

proof fn run_has_letter(found: Found, position: Int, from: Int, to: Int, arc: Int) {
  require 0 <= position < found.levels.size, 0 <= from <= to
  require every word in from..to { found.ancestor(word, position + 1) == arc }
  decreases to - from

  spec node = found.node(position, arc)
  claim every word in from..to { found.ancestor(word, position) == parent_of(node) }
  claim every letter in 0..alphabet_size {
    found.uses_of(letter, position, to) - found.uses_of(letter, position, from)
      == if letter == letter_for(found.bytes, node) - 'a' { to - from } else { 0 }
  }

  if from < to {
    run_has_letter(found, position, from, to - 1, arc)
    ancestor_has_letter(found, to - 1, position)
  }
}
