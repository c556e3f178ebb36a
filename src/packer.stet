// Builds the minimal automaton for a sorted list of words, one word at a time (Daciuk, Mihov,
// Watson and Watson, 2000).
//
// Only the states along the latest word can still gain arcs. Once the words have moved past one,
// it's finished: it's merged with an identical state if there is one, and otherwise written out.
// That puts each state after its targets, so the bytes are written backward and reversed at the
// end. Until then a state is known by how many bytes before the end it starts.
import ./arcs
import ./envelope
import ./words { WordList }

// The file has 32 bits for its word count.
pub type TooManyWords {}

data Edge { letter: u8, ends_word: Bool, target: Size }

type Packer {
  // The edges of the states along the latest word, and where each of those states begins in this
  // list. Each state's last edge leads to the next state, and gets its target when that's finished.
  open_edges: List<Edge> = [],
  open_states: List<Size> = [0],
  // Where each finished state was written. The state with no edges takes no bytes.
  finished: Map<List<Edge>, Size> = Map.of_pairs([(List<Edge>(), 0)]),
  reversed_bytes: List<u8> = [],
}

// Returns the packed file. The words can be in any order, and may repeat.
pub fn pack(list: WordList) -> List<u8> {
  var packer = Packer {}, previous = List<u8>(), count = 0
  for group in 0..words.group_count {
    list.sorted_group(group).each_word((word, _) => {
      packer.add(word, previous.common_prefix(word).size)
      previous.clear()
      previous.extend(word)
      count += 1
    })
  }

  envelope.seal(packer.finish(), u32.of(count) else fail TooManyWords {})
}

// Adds a word that sorts after the latest one, and begins with that many of the same letters.
fn Packer.add(edit self, word: [u8], shared_letters: Size) {
  @finish_states_after(shared_letters)
  for i in shared_letters..word.size {
    @open_edges.push(Edge { letter: word[i] - 1, ends_word: i == word.size - 1, target: 0 })
    @open_states.push(@open_edges.size)
  }
}

fn Packer.finish(take self) -> List<u8> {
  @finish_states_after(0)

  // No other state has words as long as the start state's, so it's never merged.
  write_state(@open_edges, edit @reversed_bytes)
  @reversed_bytes.reverse()
  @reversed_bytes
}

fn Packer.finish_states_after(edit self, letters: Size) {
  while @open_states.size > letters + 1 {
    first = @open_states.pop() else never
    edges = @open_edges[first..]
    target = @finished.get_or_insert_by(edges, () => {
      write_state(edges, edit @reversed_bytes)
      @reversed_bytes.size
    })

    @open_edges[first - 1].target = target
    @open_edges.truncate(first)
  }
}

fn write_state(edges: [Edge], edit reversed_bytes: List<u8>) {
  for i, edge in reverse edges {
    gap = reversed_bytes.size - edge.target
    (bytes, size) = arcs.encode(arcs.Arc {
      letter: edge.letter,
      ends_word: edge.ends_word,
      is_last: i == edges.size - 1,
      anchor: if gap <= edge.target { :after_arc } else { :before_end },
      distance: min(gap, edge.target),
    })

    reversed_bytes.extend(bytes.be_bytes()[arcs.max_size - size..])
  }
}
