// Packs a word list into its minimal automaton. Other cores draft the states for each stretch of
// the sorted words, while this one merges them into the register.
import ./arcs { ends_word_bit, head_bits, is_last_bit }
import ./drafts { Draft, Edge, State }
import ./envelope
import ./registers { Register }
import ./words { WordList }

// The file has 32 bits for its word count.
pub type TooManyWords {}

// A state that can span several drafts. Its edges lead to places in the register.
type TopState { edges: List<Edge> = [], hash: u64 = 0 }

// The latest first letter, whether it's a word, and the state that it leads to.
type Initial { letter: u8, ends_word: Bool = false, state: TopState = TopState {} }

type Packer {
  register: Register,
  start: TopState = TopState {},
  initial: Initial = Initial { letter: 0 },
  scores: List<u8> = [],  // one for each word
}

const drafts_per_round = 4

// Returns the packed file. Each draft is given at least `stretch_size` bytes of words.
pub fn pack(list: WordList, stretch_size: Size = 1 << 16) -> List<u8> {
  var cuts: List<Size> = [0], letters: Size = 0, at_last_cut: Size = 0
  for group in 0..words.group_count {
    letters += list.group_size(group)
    if letters - at_last_cut >= stretch_size or group == words.group_count - 1 {
      cuts.push(group + 1)
      at_last_cut = letters
    }
  }

  // A list usually has fewer states than words, and no letter adds more than one arc.
  var packer = Packer { register: Register(list.count, letters * arcs.max_size) }
  var rounds = List.filled(2, List.filled(drafts_per_round, Draft {}))
  _ = rounds.pipeline(
    (cuts.size - 1).ceil_div(drafts_per_round),
    (round, edit batch) => {
      own_cuts = cuts[round * drafts_per_round..]
      batch.truncate(own_cuts.size - 1)
      batch.parallel_each((i, edit draft) => draft.redo(list, own_cuts[i], own_cuts[i + 1]))
      true
    },
    (_, edit batch) => for draft in batch { packer.add(draft) },
  )

  packer.finish_initial()
  _ = packer.start.finish(edit packer.register)
  word_count = u32.of(packer.scores.size) else fail TooManyWords {}
  envelope.seal(packer.register.finish(), word_count, packer.scores)
}

fn Packer.add(edit self, draft: Draft) {
  @scores.extend(draft.scores)

  var places = List.filled(draft.state_count, Size(0)), done: Size = 1
  for root in draft.roots {
    (first_letter, second_letter) = words.letters_of(root.group)
    if first_letter != @initial.letter {
      @finish_initial()
      @initial = Initial { letter: first_letter }
    }

    @register.add(draft.states[..=root.state_count], draft.edges, edit places, done)
    done = root.state_count
    if second_letter is some(letter) {
      @initial.state.add(letter, root.ends_word, places[root.state], draft.states[root.state].hash)
    } else {
      @initial.ends_word = true
    }
  }
}

fn Packer.finish_initial(edit self) {
  place = @initial.state.finish(edit @register)
  if place > 0 or @initial.ends_word {
    @start.add(@initial.letter, @initial.ends_word, place, @initial.state.hash)
  }
}

fn TopState.add(edit self, letter: u8, ends_word: Bool, place: Size, hash: u64) {
  head = u64(letter) | (u64(ends_word) * ends_word_bit)
  @edges.push((u64(place) << head_bits) | head)
  @hash +%= drafts.edge_hash(head, hash)
}

// Returns its place.
fn TopState.finish(edit self, edit register: Register) -> Size {
  edit last = @edges.last() else return 0
  last |= is_last_bit
  register.add_one(@edges, @hash)
}
