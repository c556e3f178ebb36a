// Builds the states for a stretch of the sorted words, one word at a time (Daciuk, Mihov, Watson
// and Watson, 2000). Each stretch can be drafted on a core of its own.
//
// Only the states along the latest word can still gain edges. Once the words have moved past one,
// it's finished, and is merged with an identical state if a small cache has one. That catches the
// common endings. The packer then merges the rest, so the cache can't change the file.
import ./arcs { ends_word_bit, head_bits, is_last_bit }
import ./scores { Score }
import ./words { Slab, WordList }

// An edge has an arc's head in its lowest bits, and its target above them.
pub type Edge = u64

// A state's edges run from `first` to where the next state's begin.
pub data State { first: Size = 0, hash: u64 = 0 }

// A state's hash is the sum of these for its edges. It depends only on the words that follow the
// state, so it's the same in every draft. The head is taken without its is_last bit.
//
// A product alone would factor out of the sum. States with the letters a and d would then collide
// with those that have b and c, and so would any two with the same targets in another order.
pub inline fn edge_hash(head: u64, target_hash: u64) -> u64 {
  product = (target_hash.rotate_left(29) +% head +% 1) *% golden_ratio
  (product ^ (product >> 32)) *% golden_ratio
}

const golden_ratio: u64 = 0x9e37_79b9_7f4a_7c15

// What a group's first two letters lead to, and how many states the draft has by the group's end.
pub data Root { group: Size, ends_word: Bool = false, state: Size = 0, state_count: Size = 0 }

// Each state comes after its targets, and state 0 has no edges. Both lists have spare room, and the
// first spare state says where the edges end.
pub data Draft {
  states: List<State> = [State {}, State {}],
  state_count: Size = 1,
  edges: List<Edge> = [],
  roots: List<Root> = [],
  scores: List<Score> = [],  // one for each word
}

// A state along the latest word. Its edges so far are those from `first` in the path's.
data OpenState { first: Size = 0, hash: u64 = 0, ends_word: u64 = 0 }

// The states are indexed by how many letters lead to them, from the group's root at 2 to `depth`.
type Path { states: List<OpenState>, depth: Size = 2, edges: List<Edge> = [], edge_count: Size = 0 }

const cache_bits = 12

// For each value of a hash's top bits, this has the latest state with one edge, along with that
// edge, and the latest of the rest, along with where its edges are.
type Cache {
  lone: [(Edge, Size); 1 << cache_bits] = [(0, 0); 1 << cache_bits],
  forked: [(Size, Size); 1 << cache_bits] = [(0, 0); 1 << cache_bits],
}

// Room is made for this many words at a time.
const slab_size = 256

// Starts again with the words of these groups, and keeps the memory.
pub fn Draft.redo(edit self, list: WordList, first_group: Size, end_group: Size) {
  @state_count = 1
  @roots.clear()
  @scores.clear()

  var cache = Cache {}
  for number in first_group..end_group {
    if list.group_size(number) == 0 { continue }

    group = list.sorted_group(number)
    var root = Root { group: number }, path = Path { states: List.filled(3, OpenState {}) }
    for first in 0..group.size() by slab_size {
      slab = group.slab(first, slab_size)
      @make_room(slab, edit path)
      @add(slab, edit path, edit root, edit cache)
      for word in slab.spellings { @scores.push(word.score) }
    }

    @roots.push(Root { ..root, state_count: @state_count })
  }
}

fn Draft.make_room(edit self, slab: Slab, edit path: Path) {
  var new_edges = 0, longest = 0, shared_letters = path.depth
  for word in slab.spellings {
    new_edges += max(word.size - shared_letters, 0)
    longest = max(longest, word.size)
    shared_letters = word.shared_with_next
  }

  unfinished = path.edge_count + path.depth + new_edges
  @states.grow_to(@state_count + unfinished + 1, State {})
  @edges.grow_to(@states[@state_count].first + unfinished, 0)
  path.states.grow_to(longest + 1, OpenState {})
  path.edges.grow_to(unfinished, 0)
}

// Whether a state is new is hard to predict. So each is stored, and only counted if it's new.
simd fn Draft.add(edit self, slab: Slab, edit path: Path, edit root: Root, edit cache: Cache) {
  edit states = @states[..]
  edit edges = @edges[..]
  edit open_states = path.states[..]
  edit open_edges = path.edges[..]
  var count: Int = @state_count, size: Int = states[count].first
  var depth: Int = path.depth, open_count: Int = path.edge_count
  for spelling in slab.spellings {
    if spelling.size <= 2 {
      root.ends_word = true
      continue
    }

    word = slab.text[spelling.start..][..spelling.size]
    while depth < spelling.shared_with_next {
      depth += 1
      open_states[depth] = OpenState { first: open_count }
    }

    if depth == word.size {
      open_states[depth].ends_word = ends_word_bit
      continue
    }

    // No other word shares the rest of this one, so each of those states has just one edge.
    var edge = u64(word[word.size - 1] - 1) | ends_word_bit
    var hash = edge_hash(edge, 0)
    for code in reverse word[depth..word.size - 1] {
      edit cached = cache.lone[Int(hash >> (64 - cache_bits))]
      is_new = cached.0 != edge
      edges[size] = edge | is_last_bit
      states[count] = State { first: size, hash }
      state = if is_new { count } else { cached.1 }
      cached = (edge, state)
      count += Int(is_new)
      size += Int(is_new)
      (edge, hash) = ((u64(state) << head_bits) | u64(code - 1), edge_hash(u64(code - 1), hash))
    }

    // The edge in hand is the last of each state that the next word doesn't pass through.
    while depth > spelling.shared_with_next {
      open = open_states[depth]
      hash +%= open.hash
      edit cached = cache.forked[Int(hash >> (64 - cache_bits))]
      (other, other_state) = cached
      var differences = u64(other_state == 0), i = 0
      open_edges[open_count] = edge | is_last_bit
      loop {
        own = open_edges[open.first + i]
        differences |= edges[other + i] ^ own
        edges[size + i] = own
        i += 1
        if own & is_last_bit != 0 { break }
      }

      states[count] = State { first: size, hash }
      state = if differences != 0 { count } else { other_state }
      cached = (if differences != 0 { size } else { other }, state)
      count += Int(differences != 0)
      size += i & -Int(differences != 0)
      open_count = open.first
      depth -= 1
      head = u64(word[depth] - 1) | open.ends_word
      (edge, hash) = ((u64(state) << head_bits) | head, edge_hash(head, hash))
      if depth < 2 { break }
    }

    // After a group's last word, this is the edge to its root.
    open_edges[open_count] = edge
    open_count += 1
    open_states[depth].hash +%= hash
  }

  if depth < 2 { root.state = Int(open_edges[0] >> head_bits) }
  states[count].first = size
  (@state_count, path.depth, path.edge_count) = (count, depth, open_count)
}
