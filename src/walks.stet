// Finds the words that fit a pattern by walking a dictionary's bytes, many branches at a time.
//
// Each level of the walk has some of the arcs that stand for one position of the pattern. Their
// targets are worked out together, and then each of those states is read in one step, as a vector.
// Once the next level is full, it's followed to the end before this one goes on. So the walk takes
// little memory, and finds the words in alphabetical order.
part proofs/states, proofs/matches, proofs/levels, proofs/spelling, proofs/floors

import masks
import ./arcs
import ./automata { Automaton }
import ./dictionary { Dictionary, window }
import ./lengths
import ./numbering
import ./patterns { Letters, alphabet_size }
import ./scores { Score }

// The words that have one of `letters` at every position, and one of `marked` at some position, and
// score at least `min_score`. The marks let one walk find just the words that a slot has lost: a
// survey marks the letters that were ruled out, and subtracts those words from its tallies. Any
// other query marks every first letter.
pub data Query { letters: [Letters], marked: [Letters], min_score: Score }
  where letters.size > 0, marked.size <= letters.size

const any_first_letter: [Letters; 1] = [patterns.any_letter]

pub fn Query.of(pattern: [Letters], min_score: Score) -> Query {
  // Its mark asks nothing more of a word.
  claim every word: List<u8> {
    if word.first() is some('a'..='z') {
      result.fits(word)
        == (word.size == pattern.size
          and every i, letter in word { has_bit32(pattern[i], Int(letter) - 'a') })
    }
  }

  Query { letters: pattern, marked: any_first_letter, min_score }
}

pub spec fn Query.fits(self, word: [u8]) -> Bool {
  word.size == @letters.size and @allows(word) and @has_mark(word)
}

spec fn Query.allows(self, prefix: [u8]) -> Bool {
  every i, letter in prefix { has_bit32(@letters.get(i) else 0, Int(letter) - 'a') }
}

spec fn Query.has_mark(self, prefix: [u8]) -> Bool {
  any i, letter in prefix { has_bit32(@marked.get(i) else 0, Int(letter) - 'a') }
}

// These are just the dictionary's words that fit and score enough, each once and in alphabetical
// order.
pub spec fn Query.has_answer(self, dictionary: Dictionary, words: [List<u8>]) -> Bool {
  (every word: List<u8> {
    words.has(word)
      == (dictionary.automaton().has_word(word)
        and @fits(word)
        and dictionary.score(word) >= @min_score)
  }) and are_in_order(words)
}

// The same, whatever they score.
pub spec fn Query.has_matches(self, automaton: Automaton, words: [List<u8>]) -> Bool {
  (every word: List<u8> {
    words.has(word) == (automaton.has_word(word) and @fits(word))
  }) and are_in_order(words)
}

spec fn are_in_order(words: [List<u8>]) -> Bool {
  every j in 0..words.size {
    every i in 0..j { comes_before(words[i], words[j]) }
  }
}

spec fn comes_before(one: [u8], other: [u8]) -> Bool {
  opaque

  any i in 0..min(one.size, other.size) { one[..i] == other[..i] and one[i] < other[i] }
}

// A node has an offset in the file, and above it the index in the level before of the arc that led
// there. Its top bit says whether a marked letter did.
const parent_shift = 48
const offset_mask: u64 = (1 << parent_shift) - 1
const parent_mask: u64 = 0x7fff
const marked_shift = 63

const lanes = 8

// A state's bytes are fetched this many states before they're read.
const lookahead = 16

// A level is full at this many arcs, or fewer for a long pattern. One state can take it beyond.
const max_width = 1024
const max_nodes = 16 * max_width

fn width_for(length: Size) -> Size { (max_nodes / length).clamp(1, max_width) }

// A walk finds no more words than this at a time.
pub fn max_found(length: Size) -> Size { width_for(length) + alphabet_size }

// The level's nodes are from `start` to `end`, and those before `next` have been followed.
data Level { start: Size, next: Size, end: Size, branches: ProofOnly<List<Branch>> }

// What a node stands for: the letters that lead through its arc, and the state after them.
spec data Branch { prefix: List<u8>, state: Int }

// This only holds scratch space, so one can be used for many walks.
pub type Walk {
  nodes: List<u64> = [],    // for arcs
  targets: List<u64> = [],  // for the states that those lead to
  levels: List<Level> = [],
  visited: ProofOnly<List<List<u8>>> = proof_only([]),  // the words that the latest run passed on
}

pub fn Walk.new() -> Walk { Walk {} }

// Some of the words that were found, as the last level's arcs.
pub type Found {
  dictionary: read Dictionary,
  bytes: [u8],
  nodes: [u64],
  levels: [Level],
  pub readonly count: Size,
}

inline fn Found.of(dictionary: Dictionary, nodes: [u64], levels: [Level]) -> Found {
  last = levels[levels.size - 1]
  Found {
    dictionary,
    bytes: dictionary.bytes(),
    nodes,
    levels: levels[1..],
    count: last.end - last.start,
  }
}

pub spec fn Found.words(self) -> [List<u8>] {
  range_list(0, @count).map(index => spelling(@bytes, @nodes, @levels, index))
}

// The letters that lead through one of the last level's nodes.
spec fn spelling(bytes: [u8], nodes: [u64], levels: [Level], index: Int) -> List<u8> {
  opaque

  decreases levels.size

  last = levels.last() else return []
  node = nodes.get(last.start + index) else 0
  spelling(bytes, nodes, levels[..levels.size - 1], parent_of(node)) + [letter_for(bytes, node)]
}

spec fn letter_for(bytes: [u8], node: u64) -> u8 {
  u8('a' + ((bytes.get(offset_of(node)) else 0) & 31))
}

// Visits the words in alphabetical order, some at a time.
pub inline fn Walk.run<E>(
  edit self,
  dictionary: Dictionary,
  query: Query,
  visit: fn(Found) fails E,
) {
  spec automaton = dictionary.automaton()
  claim if succeeds { query.has_answer(dictionary, @visited) }

  @begin(dictionary, query)
  while @find_more(dictionary, query) {
    invariant @visited + strong(dictionary, query, pending(automaton, query, @levels))
      == strong(dictionary, query, matches_from(automaton, query, 0, []))

    @drop_weak_words(dictionary, query)
    found = Found.of(dictionary, @nodes, @levels)
    proof last_level_is_found(automaton, query, self, found)
    prove every word in 0..found.count { is_path(automaton, found.nodes, found.levels, word) } by {
      prefix_is_spelled(automaton, query, @nodes, @targets, @levels, word)
    }

    @visited = proof_only(@visited + found.words())
    visit(found)
    @levels.pop()
  }

  proof strong_matches_are_the_answer(dictionary, query)
}

// Takes the words that score too little out of the last level.
fn Walk.drop_weak_words(edit self, dictionary: Dictionary, query: Query) {
  spec automaton = dictionary.automaton()
  spec last = query.letters.size
  proved require @is_valid(automaton, query), @levels.size == last + 1
  claim @is_valid(automaton, query) and @visited == old @visited
  claim @levels.size == last + 1
    and strong(dictionary, query, pending(automaton, query, old @levels))
      == prefixes(@levels[last].branches)
        + strong(dictionary, query, pending(automaton, query, @levels[..last]))

  found = Found.of(dictionary, @nodes, @levels)
  proof last_level_is_found(automaton, query, self, found)
  proof strong_words_join(
    dictionary,
    query,
    found.words(),
    pending(automaton, query, @levels[..last]),
  )
  if query.min_score == 0 { return }

  start = @levels[query.letters.size].start
  spec before = self
  spec all = @levels[last].branches
  var kept = List<u64>()
  var branches: ProofOnly<List<Branch>> = proof_only([])
  for word in 0..found.count {
    // What's kept so far would make a sound last level.
    invariant before.could_end_with(automaton, kept, branches)
    invariant prefixes(branches) == strong(dictionary, query, prefixes(all[..word]))

    proof word_is_judged(dictionary, query, before, kept, branches, word)
    if found.score(word) >= query.min_score {
      kept.push(@nodes[start + word])
      branches = proof_only(branches + [all[word]])
    }
  }

  @nodes[start..start + kept.size].copy_from(kept)
  @levels[query.letters.size] = Level { start, next: start, end: start + kept.size, branches }
  proof last_level_is_replaced(automaton, query, before, self, kept)
}

fn Walk.begin(edit self, dictionary: Dictionary, query: Query) {
  spec automaton = dictionary.automaton()
  claim @is_valid(automaton, query) and @levels.size <= 1 and @visited.size == 0
  claim pending(automaton, query, @levels) == matches_from(automaton, query, 0, [])

  @visited = proof_only([])
  @levels.clear()

  // The first level has only a pretend arc to the start state.
  if dictionary.end > 0 {
    @targets.grow_to(1, 0)
    @targets[0] = 0
    @levels.push(Level {
      start: 0,
      next: 0,
      end: 1,
      branches: proof_only([Branch { prefix: [], state: 0 }]),
    })
  }

  proof walk_begins(automaton, query, self)
}

// Goes on until the last level has some words, or there are no more. This isn't `simd`, so that
// the loops which it calls aren't inlined, and each has the registers to itself.
fn Walk.find_more(edit self, dictionary: Dictionary, query: Query) -> Bool {
  spec automaton = dictionary.automaton()
  proved require @is_valid(automaton, query), @levels.size <= query.letters.size
  claim @is_valid(automaton, query) and @visited == old @visited
  claim pending(automaton, query, @levels) == pending(automaton, query, old @levels)
  claim if result {
    @levels.size == query.letters.size + 1
  } else {
    pending(automaton, query, @levels).size == 0
  }

  width = width_for(query.letters.size)
  while @levels.last() is some(parents) {
    if parents.next == parents.end {
      @levels.pop()
    } else {
      @descend(dictionary, query, width)
      if @levels.size > query.letters.size { return true }
    }
  }

  false
}

// Follows some more of the last level's nodes, and adds a level for the arcs that they lead to.
inline fn Walk.descend(edit self, dictionary: Dictionary, query: Query, width: Size) {
  spec automaton = dictionary.automaton()
  proved require @is_valid(automaton, query), 0 < @levels.size <= query.letters.size
  claim @is_valid(automaton, query)
    and @levels.size <= old @levels.size + 1
    and @visited == old @visited
  claim pending(automaton, query, @levels) == pending(automaton, query, old @levels)

  position = @levels.size - 1
  (next, start) = (@levels[position].next, @levels[position].end)
  spec before = self
  @nodes.grow_to(start + width + alphabet_size + lookahead, 0)
  @targets.grow_to(@nodes.size, 0)

  filter = query.filter_at(position)
  (followed, count) =
    follow(dictionary, @targets[next..], start - next, filter, width, edit @nodes[start..])
  spec found = @nodes[start..start + count]

  spec parents = @levels[position].branches
  proof states_are_followed(automaton, query, before, followed)
  @levels[position].next += followed
  spec followed_levels = @levels
  if count > 0 and position + 1 < query.letters.size {
    marked = query.marked.get(position) else 0
    find_targets(dictionary, @nodes[start..], count, marked, edit @targets[start..])
  }

  proof levels_stay(automaton, query, before, @nodes, @targets, before.levels)
  proof level_moves_on(automaton, query, @nodes, @targets, before.levels, followed_levels, followed)
  if count > 0 {
    branches: ProofOnly<List<Branch>> = proof_only(children(automaton, parents, found))
    level = Level { start, next: start, end: start + count, branches }
    proof level_is_added(automaton, query, @nodes, @targets, @levels, level)
    @levels.push(level)
  }
}

data Filter { if_marked: Letters, if_unmarked: Letters, length_bit: u8 }

// A word that has no marked letter yet needs one here, if this is its last chance.
fn Query.filter_at(self, position: Size) -> Filter {
  require position < @letters.size

  letters = @letters[position]
  marked = @marked.get(position) else 0
  Filter {
    if_marked: letters,
    if_unmarked: if position + 1 < @marked.size { letters } else { letters & marked },
    length_bit: lengths.bit_for(@letters.size - position),
  }
}

// Reads up to `count` states, until `width` arcs have passed the filter. Returns how many there
// were of each.
simd fn follow(
  dictionary: Dictionary,
  states: [u64],
  count: Size,
  filter: Filter,
  width: Size,
  edit found: [u64],
) -> (Size, Size) {
  require count + lookahead <= states.size, width + alphabet_size + 2 <= found.size
  spec automaton = dictionary.automaton()
  claim result.0 <= count and result.1 <= found.size
  claim found[..result.1] == wanted_in_all(automaton, filter, states[..result.0])

  var tables = [u8(0); 2 * 32]
  letters = u64(filter.if_unmarked) | (u64(filter.if_marked) << 32)
  for k in 0..64 {
    tables[k] = if (letters >> k) & 1 == 1 { filter.length_bit } else { 0 }
  }

  hints = dictionary.hints()
  bytes = dictionary.bytes()[..hints.size]
  var size: Size = 0
  for i in 0..count {
    // It has found the wanted arcs of the states so far.
    invariant size <= found.size and found[..size] == wanted_in_all(automaton, filter, states[..i])

    ahead = Int(states[i + lookahead] & offset_mask)
    hints.prefetch(ahead)
    bytes.prefetch(ahead)

    size =
      read_state(dictionary.automaton(), filter, bytes, hints, tables, states[i], edit found, size)
    if size >= width { return (i + 1, size) }
  }

  (count, size)
}

// Adds a node for each of the state's wanted arcs after the first `from`, and returns the new size.
inline fn read_state(
  automaton: Automaton,
  filter: Filter,
  bytes: [u8],
  hints: [u8],
  tables: [u8; 64],
  state: u64,
  edit found: [u64],
  from: Size,
) -> Size {
  proved require can_read(automaton, filter, bytes, hints, tables), from <= found.size
  spec all = (old found)[..from] + wanted_from(automaton, filter, state)
  claim result <= found.size and found[..result] == all

  var node = state, size = from
  var (wanted, lasts) = read_window(automaton, filter, bytes, hints, tables, node)

  // Few states have more than two, and a branch on how many would be hard to predict.
  second = wanted & (wanted -% 1)
  found[size] = node +% u64(wanted.trailing_zeros())
  found[size + 1] = node +% u64(second.trailing_zeros())
  if second & (second -% 1) == 0 and lasts != 0 {
    proof two_at_most(node, wanted)
    return size + wanted.count_ones()
  }

  loop {
    spec later = wanted_after(automaton, filter, node, lasts)

    invariant size <= found.size and found[..size] + nodes_for(node, wanted) + later == all

    while wanted != 0 {
      invariant size <= found.size and found[..size] + nodes_for(node, wanted) + later == all

      proof unfold nodes_for(node, wanted)
      found[size] = node +% u64(wanted.trailing_zeros())
      wanted &= wanted - 1
      size += 1
    }

    if lasts != 0 { return size }
    node +%= window
    (wanted, lasts) = read_window(automaton, filter, bytes, hints, tables, node)
  }
}

// Returns a bit for each byte that starts a wanted arc of this state, and for each that starts the
// last arc of any.
inline fn read_window(
  automaton: Automaton,
  filter: Filter,
  bytes: [u8],
  hints: [u8],
  tables: [u8; 64],
  node: u64,
) -> (u32, u32) {
  proved require can_read(automaton, filter, bytes, hints, tables)
  claim wanted_from(automaton, filter, node)
    == nodes_for(node, result.0) + wanted_after(automaton, filter, node, result.1)

  at = Int(node & offset_mask)
  (heads, own_hints) = (bytes[at..at + window], hints[at..at + window])
  lasts = masks.bitmask_x32(k => i8.wrap(own_hints[k]) < 0)
  half = u8(node >> marked_shift) << 5
  unwanted = masks.bitmask_x32(k => tables[(heads[k] & 31) | half] & own_hints[k] == 0)
  prove every k in 0..window {
    has_bit32(lasts, k) == ends_state(automaton, at + k)
      and has_bit32(unwanted, k) != is_wanted(automaton, filter, is_marked(node), at + k)
  } by {
    byte_is_read(automaton, filter, bytes, hints, tables, node, at + k)
  }

  proof window_is_read(automaton, filter, node, unwanted, lasts, 0)
  (~unwanted & (lasts ^ (lasts -% 1)), lasts)
}

// Works out the state that each arc leads to. The last row may run on past `count`.
simd fn find_targets(
  dictionary: Dictionary,
  nodes: [u64],
  count: Size,
  marked: Letters,
  edit targets: [u64],
) {
  require count + lanes <= nodes.size, nodes.size == targets.size, count <= parent_mask
  spec automaton = dictionary.automaton()
  claim every i in 0..count { is_target(automaton, marked, nodes[i], i, targets[i]) }

  bytes = dictionary.bytes()
  for i in 0..count { targets[i] = bytes.load_le64(Int(nodes[i] & offset_mask)) }

  for number in 0..count.ceil_div(lanes) {
    spec done = min(number * lanes, count)

    invariant every j in 0..done { is_target(automaton, marked, nodes[j], j, targets[j]) }
    invariant every j in done..count { is_head(automaton, nodes[j], targets[j]) }

    first = number * lanes
    var row = [u64(0); lanes]
    for k in 0..lanes {
      row[k] =
        target_node(dictionary.automaton(), marked, nodes[first + k], first + k, targets[first + k])
    }

    for k in 0..lanes { targets[first + k] = row[k] }
  }
}

// `head` is the bytes at the node's offset, and `index` is where the node is in its level.
inline fn target_node(
  automaton: Automaton,
  marked: Letters,
  node: u64,
  index: Size,
  head: u64,
) -> u64 {
  claim if index <= parent_mask and is_head(automaton, node, head) {
    is_target(automaton, marked, node, index, result)
  }

  has_mark = (node >> marked_shift) | (u64(marked) >> Int(head & 31))
  target = arcs.target(head, node & offset_mask, u64(automaton.end))
  proof node_is_joined(target, u64(index), has_mark)
  prove (has_mark & 1 == 1) == (is_marked(node) or has_bit32(marked, Int(head & 31)))
  target | (u64(index) <<% parent_shift) | (has_mark <<% marked_shift)
}

inline fn letter_of(bytes: [u8], node: u64) -> u8 { bytes[Int(node & offset_mask)] & 31 }

inline fn parent_of(node: u64) -> u16 { u16((node >> parent_shift) & parent_mask) }

// Letters are kept eight to a number, with the first in the lowest byte and 0 for a.
pub const letters_per_plane = 8

pub fn plane_count(length: Size) -> Size { length.ceil_div(letters_per_plane) }

// This counts from 0 for a.
pub spec fn Found.letter(self, word: Int, position: Int) -> Int {
  opaque

  claim if @words().get(word) is some(own) and own.get(position) is some(letter) {
    'a' + result == letter
  }

  Int(spelling(@bytes, @nodes, @levels, word).get(position) else 0) - 'a'
}

pub simd fn Found.score(self, word: Size) -> Score {
  spec automaton = @dictionary.automaton()
  spec letters = spelling(automaton.bytes, @nodes, @levels, word)
  proved require @levels.size > 0, is_path(automaton, @nodes, @levels, word)
  claim result == @dictionary.score(letters)

  if not @dictionary.has_scores() { return scores.unrated }

  proof path_goes_back(automaton, @nodes, @levels, word)
  last_arc = Int(@nodes[@levels[@levels.size - 1].start + word] & offset_mask)
  var number = Int(@dictionary.word_count) - 1 - @dictionary.longer_words(last_arc)
  var ancestor: Size = word
  for depth, level in reverse @levels {
    // The levels that are left spell the start of the word.
    invariant is_path(automaton, @nodes, @levels[..depth], ancestor)
    invariant numbering.number_of(automaton, letters)
      == number - numbering.words_beyond(
        automaton,
        spelling(automaton.bytes, @nodes, @levels[..depth], ancestor),
      )

    proof path_goes_back(automaton, @nodes, @levels[..depth + 1], ancestor)
    node = @nodes[level.start + ancestor]
    number -= @dictionary.later_words(Int(node & offset_mask))
    ancestor = parent_of(node)
  }

  @dictionary.score_at(number)
}

// Writes word i's first eight letters to `planes[first + i]`, its next eight `stride` after, and so
// on.
pub simd fn Found.spell(self, edit planes: [u64], first: Size, stride: Size) {
  require @count <= stride
  claim every position in 0..@levels.size {
    every word in 0..@count {
      planes.get(first + position / letters_per_plane * stride + word) is some(eight)
        and byte_in(eight, position % letters_per_plane) == @letter(word, position)
    }
  }

  var all_ancestors = [u16(0); max_width + alphabet_size]
  edit ancestors = all_ancestors[..@count]
  for i, edit ancestor in ancestors { ancestor = u16.wrap(i) }

  for number in reverse 0..plane_count(@levels.size) {
    invariant every done in number..plane_count(@levels.size) {
      every word in 0..@count {
        planes.get(first + done * stride + word) is some(eight)
          and @is_spelled(
            word,
            done * letters_per_plane,
            done * letters_per_plane + letters_per_plane,
            eight,
          )
      }
    }

    @spell_plane(number, edit ancestors, edit planes[first + number * stride..][..ancestors.size])
  }

  prove every position in 0..@levels.size {
    every word in 0..@count {
      planes.get(first + position / letters_per_plane * stride + word) is some(eight)
        and byte_in(eight, position % letters_per_plane) == @letter(word, position)
    }
  } by {
    letter_is_in_plane(
      self,
      word,
      position,
      planes[first + position / letters_per_plane * stride + word],
    )
  }
}

// Goes back through the levels that one plane has letters for.
inline fn Found.spell_plane(self, number: Size, edit ancestors: [u16], edit plane: [u64]) {
  spec from = number * letters_per_plane
  spec to = min(from + letters_per_plane, @levels.size)
  proved require from < to, @are_ancestors(ancestors, to), plane.size == @count
  claim @are_ancestors(ancestors, from)
  claim every word, eight in plane { @is_spelled(word, from, from + letters_per_plane, eight) }

  bytes = @bytes
  plane.fill(0)
  for position in reverse number * letters_per_plane
      ..min((number + 1) * letters_per_plane, @levels.size) {
    level = @levels[position]
    nodes = @nodes[level.start..level.end]
    for i, edit ancestor in ancestors {
      invariant every word, own in ancestors {
        own == @ancestor(word, if word < i { position } else { position + 1 })
      }

      invariant every word, eight in plane {
        @is_spelled(word, if word < i { position } else { position + 1 }, to, eight)
      }

      node = nodes[ancestor]
      proof ancestor_has_letter(self, i, position)
      proof letter_is_spelled(self, i, position, to, plane[i])
      plane[i] = (plane[i] <<% 8) | u64(letter_of(bytes, node))
      ancestor = parent_of(node)
    }
  }
}

// Adds one to `uses[position][letter]` for each letter of each word. Words that begin alike are
// next to each other, so each arc is looked at only once.
pub simd fn Found.tally(self, edit uses: [[u32; alphabet_size]]) {
  claim every position in 0..@levels.size {
    position < uses.size and every letter, count in uses[position] {
      count == (old uses)[position][letter] + @uses_of(letter, position, @count)
    }
  }

  // Each run of words has an arc's index in its high half, and in its low half how many words there
  // are up to its end.
  var runs = [u32(0); max_width + alphabet_size + 1], run_count: Int = @count
  for i in 0..@count {
    invariant i < runs.size and every run in 0..i + 1 {
      run_end(runs[run]) == run and (run == 0 or run_arc(runs[run]) == run - 1)
    }

    runs[i + 1] = (u32(i) << 16) | u32(i + 1)
  }

  for position in reverse 0..@levels.size {
    invariant @are_runs(runs, run_count, position, @count)

    run_count = @tally_level(position, edit runs, run_count, edit uses[position])
  }
}

// Counts each run's letter, and merges the runs that have the same parent. Returns how many remain.
inline fn Found.tally_level(
  self,
  position: Size,
  edit runs: [u32],
  run_count: Int,
  edit counts: [u32; alphabet_size],
) -> Int {
  proved require position < @levels.size, @are_runs(runs, run_count, position + 1, @count)
  claim @are_runs(runs, result, position, @count)
  claim every letter, count in counts {
    count == (old counts)[letter] + @uses_of(letter, position, @count)
  }

  (bytes, level) = (@bytes, @levels[position])
  nodes = @nodes[level.start..level.end]
  var merged = 0, words_before: u32 = 0, latest_parent = u32.max_value()
  for i in 1..run_count + 1 {
    invariant 0 <= merged < i and words_before == run_end((old runs)[i - 1])
    invariant every later in i..runs.size { runs[later] == (old runs)[later] }
    invariant @are_runs(runs, merged, position, words_before)
    invariant latest_parent
      == if merged == 0 { Int(u32.max_value()) } else { run_arc(runs[merged]) }
    invariant every letter, count in counts {
      count == (old counts)[letter] + @uses_of(letter, position, words_before)
    }

    (node, words_so_far) = (nodes[runs[i] >> 16], runs[i] & 0xffff)
    prove @is_run((old runs)[i - 1], (old runs)[i], position + 1)
    proof run_has_letter(self, position, words_before, words_so_far, run_arc(runs[i]))
    counts[letter_of(bytes, node)] += words_so_far - words_before
    parent = u32(parent_of(node))
    merged += Int(parent != latest_parent)
    run = (parent << 16) | words_so_far
    prove run_arc(run) == parent and run_end(run) == words_so_far
    prove @is_run(runs[merged - 1], run, position)
    runs[merged] = run
    (words_before, latest_parent) = (words_so_far, parent)
  }

  merged
}

// How many of the first so many words have this letter at the position.
spec fn Found.uses_of(self, letter: Int, position: Int, word_count: Int) -> Int {
  range_list(0, word_count).count(word => @letter(word, position) == letter)
}

spec fn byte_in(eight: u64, index: Int) -> Int {
  require 0 <= index < 8

  Int((eight >> (8 * index)) & 0xff)
}
