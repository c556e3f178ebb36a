// The plain version of the packer, which keeps each finished state in a map. The fast one has to
// write the same bytes.
import ./arcs
import ./envelope
import ./samples

data Edge { letter: u8, ends_word: Bool, target: Size }

type Packer {
  // The edges of the states along the latest word, and where each of those states begins in this
  // list. Each state's last edge leads to the next state, and gets its target when that's finished.
  open_edges: List<Edge> = [],
  open_states: List<Size> = [0],
  // Where each finished state was written. The state with no edges takes no bytes.
  finished: Map<List<Edge>, Size> = Map.of_pairs([(List<Edge>(), 0)]),
  reversed_bytes: List<u8> = [],
}

// Returns the packed file. The words can be in any order, and may repeat or have scores.
pub fn pack(list: [Text]) -> List<u8> {
  scores = samples.last_scores(list)
  sorted = scores.keys()

  var packer = Packer {}, previous: [u8] = []
  for word in sorted {
    packer.add(word, previous.common_prefix(word).size)
    previous = word
  }

  envelope.seal(packer.finish(), u32(sorted.size), scores.values())
}

// Adds a word that sorts after the latest one, and begins with that many of the same letters.
fn Packer.add(edit self, word: [u8], shared_letters: Size) {
  @finish_states_after(shared_letters)
  for i in shared_letters..word.size {
    @open_edges.push(Edge { letter: word[i] - 'a', ends_word: i == word.size - 1, target: 0 })
    @open_states.push(@open_edges.size)
  }
}

fn Packer.finish(take self) -> List<u8> {
  @finish_states_after(0)

  // No other state has words as long as the start state's, so it's never merged.
  write_state(@open_edges, edit @reversed_bytes)
  @reversed_bytes.reverse()
  @reversed_bytes
}

fn Packer.finish_states_after(edit self, letters: Size) {
  while @open_states.size > letters + 1 {
    first = @open_states.pop() else never
    edges = @open_edges[first..]
    target = @finished.get_or_insert_by(edges, () => {
      write_state(edges, edit @reversed_bytes)
      @reversed_bytes.size
    })

    @open_edges[first - 1].target = target
    @open_edges.truncate(first)
  }
}

fn write_state(edges: [Edge], edit reversed_bytes: List<u8>) {
  for i, edge in reverse edges {
    gap = reversed_bytes.size - edge.target
    (bytes, size) = arcs.encode(arcs.Arc {
      letter: edge.letter,
      ends_word: edge.ends_word,
      is_last: i == edges.size - 1,
      anchor: if gap <= edge.target { :after_arc } else { :before_end },
      distance: min(gap, edge.target),
    })

    reversed_bytes.extend(bytes.be_bytes()[arcs.max_size - size..])
  }
}
