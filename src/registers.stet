// Writes out an automaton's states, and merges each with an identical one if it has written that.
//
// Each state comes after its targets, so the bytes are written backward and reversed at the end.
// Until then a state is known by its place, which is how many bytes before the end it starts.
import masks
import ./arcs { head_bits, head_mask }
import ./drafts { Edge, State }

// A search of the table looks at this many entries at once.
const row_size = 8

// Looking a state up would wait for memory twice: for its row of the table, and then for the bytes
// of the twin that's there. So each is fetched this many states early, the row first.
const row_lookahead = 16
const twin_lookahead = 6

// The bytes start with this many zeros, so that even the first arc can be read with one load.
const padding = arcs.max_size

pub type Register {
  bytes: List<u8> = List.filled(padding, 0),  // There's spare room after the first `size`.
  size: Size = 0,
  // An entry has a state's place in the bits of `place_mask`, and the top of its hash above them.
  // It's 0 if it's free. States are compared by their bytes, so no more has to be kept.
  table: List<u64>,
  place_mask: u64,
  state_count: Size = 0,
}

// The table grows if there are more states than expected.
pub fn Register.new(expected_states: Size, max_size: Size) -> Register {
  // Writing the zeros has the system supply the pages now, on all cores, and not one at a time.
  var table = List.filled(expected_states + row_size, u64(0))
  table.parallel_chunks(1 << 16, (_, edit part) => part.fill(0))
  Register { table, place_mask: (u64(1) << max_size.bit_width()) - 1 }
}

// Returns the automaton.
pub fn Register.finish(take self) -> List<u8> {
  var automaton = take @bytes
  automaton.truncate(padding + @size)
  automaton.reverse()
  automaton.truncate(@size)
  automaton
}

// Adds a state whose edges lead to places, and returns its own.
pub fn Register.add_one(edit self, edges: [Edge], hash: u64) -> Size {
  // This is a draft in which the state follows one for each of its targets.
  var places = edges.map(edge => Size(Int(edge >> head_bits))) + [0]
  numbered = List.filled_by(edges.size, i => (u64(i) << head_bits) | (edges[i] & head_mask))
  states = List.filled(edges.size, State {}) + [State { hash }, State { first: edges.size }]
  @add(states, numbered, edit places, edges.size)
  places[edges.size]
}

// Adds a draft's states from the number `from`, and notes their places. The last of `states` only
// says where the edges end.
pub simd fn Register.add(
  edit self,
  states: [State],
  edges: [Edge],
  edit places: [Size],
  from: Size,
) {
  @make_room(states.size - 1 - from, states[states.size - 1].first - states[from].first)
  edit table = @table[..]
  edit bytes = @bytes[..]
  place_mask = @place_mask
  var size: Int = @size, state_count: Int = @state_count
  for number in from..states.size - 1 {
    if number + row_lookahead < states.size {
      ahead = home(states[number + row_lookahead].hash & ~place_mask, table.size)
      table.prefetch(ahead)
      table.prefetch(ahead + row_size - 1)

      // By now a nearer state's row has arrived, and its twin is most likely the first there.
      twin =
        table[home(states[number + twin_lookahead].hash & ~place_mask, table.size)] & place_mask
      bytes.prefetch(Int(twin))
    }

    // Most states are new, so each is written at once, and taken back if it wasn't.
    own = edges[states[number].first..states[number + 1].first]
    var place = size
    for edge in reverse own {
      (head, target) = (edge & head_mask, places[Int(edge >> head_bits)])
      gap = place - target
      (arc, arc_size) = arcs.join(head, (u64.wrap(min(gap, target)) <<% 1) | u64(gap > target))
      bytes.store_be64(padding + place, arc <<% (64 - 8 * arc_size))
      place += arc_size
    }

    tag = states[number].hash & ~place_mask
    slot = find(table, tag, place_mask, other => has_edges(bytes, other, own, places))
    if table[slot] == 0 {
      table[slot] = tag | u64(place)
      size = place
      state_count += 1
    }

    places[number] = Int(table[slot] & place_mask)
  }

  (@size, @state_count) = (size, state_count)
}

fn Register.make_room(edit self, state_count: Size, edge_count: Size) {
  @bytes.grow_to(padding + @size + (edge_count + 1) * arcs.max_size, 0)

  needed = @state_count + state_count
  if needed + row_size <= @table.size * 7 / 8 { return }

  var larger = List.filled(2 * (needed + row_size), u64(0))
  for entry in @table {
    if entry != 0 {
      larger[find(larger, entry & ~@place_mask, @place_mask, _ => false)] = entry
    }
  }

  @table = larger
}

// The tags are in order along the table, so it's copied in order when it grows.
inline fn home(tag: u64, table_size: Size) -> Int { Int(tag.mul_high(u64(table_size - row_size))) }

// Returns the slot of the entry with this tag whose place passes the test, or else a free slot.
inline fn find(table: [u64], tag: u64, place_mask: u64, is_same: fn(Size) -> Bool) -> Size {
  var first = home(tag, table.size)
  loop {
    row = table[first..first + row_size]
    var stops: u64 = 0
    for k in 0..row_size {
      stops |= u64((row[k] == 0) | (row[k] ^ tag <= place_mask)) << k
    }

    while stops != 0 {
      k = masks.first_set_bit(stops)
      if row[k] == 0 or is_same(Int(row[k] & place_mask)) { return first + k }
      stops = masks.clear_first_set_bit(stops)
    }

    first = if first + row_size == table.size {
      0
    } else {
      min(first + row_size, table.size - row_size)
    }
  }
}

inline fn has_edges(bytes: [u8], place: Size, edges: [Edge], places: [Size]) -> Bool {
  var at: Int = place
  for edge in edges {
    // With the padding, these are the eight bytes that end at `at`.
    loaded = bytes.load_be64(at)
    (arc, size) = arcs.decode(loaded)
    at -= size
    target = if arc.anchor is :after_arc { at - arc.distance } else { arc.distance }
    if (edge ^ loaded) & head_mask != 0 or target != places[Int(edge >> head_bits)] { return false }
  }

  true
}
