import random
import ./drafts { Draft }
import ./words

test "states whose hashes are the same are told apart by their edges" {
  // The last of these hashes has its home at the table's end, so its entries wrap around.
  hash = each(0, u64(1) << 63, u64.max_value())
  var register = Register(0, 1000), places = List<Size>()
  for _ in 0..2 {
    for letter in 0..26 {
      word_end = u64(letter) | arcs.ends_word_bit | arcs.is_last_bit
      place = register.add_one([word_end], hash)
      longer = register.add_one([word_end | (u64(place) << head_bits)], hash)
      places.extend([place, longer])
    }
  }

  expect Set.of(places).size == 52 and places[..52] == places[52..]
}

// Returns a list whose stems each go on with a few letters, and then with one of a few endings. So
// their states differ only in which letters they have, or in which ending follows which.
fn nearly_alike_words(edit rng: random.Rng) -> Text {
  var letters = List.filled_by(rng.between(6, 26), i => Char('a' + u8(i)))
  branch_count = rng.between(2, 6)
  kinds: List<Text> = ["", "s", "ed", "er", "ing", "ous"]
  var endings = List.filled_by(branch_count, _ => kinds[rng.below(kinds.size)]), text = ""
  for number in 0..26 * 26 {
    rng.shuffle(edit letters)
    rng.shuffle(edit endings)
    stem = "re{Char('a' + u8(number / 26))}{Char('a' + u8(number % 26))}"
    for i, ending in endings { text.add("{stem}{letters[i]}{ending}\n") }
  }

  text
}

// How many entries are passed over in finding each state once.
fn Register.search_steps(self) -> Int {
  var steps = 0
  for slot, entry in @table {
    if entry != 0 {
      steps += (slot - home(entry & ~@place_mask, @table.size)).floor_mod(@table.size)
    }
  }

  steps
}

// Otherwise packing takes quadratic time. In a table that's at most a quarter full, states that are
// scattered at random pass over one entry in every six searches.
test "a state is found in a step or two, however alike the others are" (seed: Int) {
  var rng = random.new(seed), draft = Draft {}
  draft.redo(words.parse_list(nearly_alike_words(edit rng).into_bytes()), 0, words.group_count)

  var register = Register(4 * draft.state_count, 1 << 20)
  var places = List.filled(draft.state_count, Size(0))
  register.add(draft.states[..=draft.state_count], draft.edges, edit places, 1)
  expect register.search_steps() <= register.state_count
}
