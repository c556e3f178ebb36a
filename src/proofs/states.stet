// What reading a state finds.
part of walks

spec fn offset_of(node: u64) -> Int { Int(node & offset_mask) }

spec fn is_marked(node: u64) -> Bool { node >> marked_shift == 1 }

spec fn ends_state(automaton: Automaton, at: Int) -> Bool {
  automaton.starts_arc(at) and automaton.is_last(at)
}

spec fn is_wanted(automaton: Automaton, filter: Filter, has_mark: Bool, at: Int) -> Bool {
  opaque

  claim if result { automaton.starts_arc(at) }

  automaton.starts_arc(at)
    and has_bit32(
      if has_mark { filter.if_marked } else { filter.if_unmarked },
      automaton.letter(at),
    )
    and lengths.hint(automaton, at) & filter.length_bit != 0
}

// The nodes for the wanted arcs, from this node's byte to the end of its state.
spec fn wanted_from(automaton: Automaton, filter: Filter, node: u64) -> [u64] {
  opaque

  decreases max(automaton.end - offset_of(node), 0)

  at = offset_of(node)
  if at >= automaton.end { return [] }
  later = if ends_state(automaton, at) { [] } else { wanted_from(automaton, filter, node +% 1) }
  if is_wanted(automaton, filter, is_marked(node), at) { [node] + later } else { later }
}

// Those past the node's window, unless that has the state's last arc.
spec fn wanted_after(automaton: Automaton, filter: Filter, node: u64, lasts: u32) -> [u64] {
  if lasts != 0 { [] } else { wanted_from(automaton, filter, node +% window) }
}

spec fn wanted_in_all(automaton: Automaton, filter: Filter, states: [u64]) -> [u64] {
  states.flat_map(state => wanted_from(automaton, filter, state))
}

// A node for each of a window's bits.
spec fn nodes_for(node: u64, bits: u32) -> [u64] {
  opaque

  decreases bits

  if bits == 0 { return [] }
  [node +% u64(bits.trailing_zeros())] + nodes_for(node, bits & (bits -% 1))
}

proof fn two_at_most(node: u64, bits: u32) {
  spec second = bits & (bits -% 1)

  require second & (second -% 1) == 0

  claim bits.count_ones() <= 2
  claim nodes_for(node, bits)
    == [
      node +% u64(bits.trailing_zeros()),
      node +% u64(second.trailing_zeros()),
    ][..bits.count_ones()]

  prove bits.count_ones() == Int(bits != 0) + Int(second != 0) by bits
  unfold nodes_for(node, bits) 3
}

spec fn table_entry(filter: Filter, index: Int) -> u8 {
  is_set = if index < 32 {
    has_bit32(filter.if_unmarked, index)
  } else {
    has_bit32(filter.if_marked, index - 32)
  }

  if is_set { filter.length_bit } else { 0 }
}

spec fn can_read(
  automaton: Automaton,
  filter: Filter,
  bytes: [u8],
  hints: [u8],
  tables: [u8],
) -> Bool {
  opaque

  claim if result {
    bytes.size == automaton.end + window and bytes.size < 1 << 48
  }

  bytes == automaton.bytes
    and bytes.size == automaton.end + window
    and bytes.size < 1 << 48
    and hints.size == bytes.size
    and (every at, hint in hints { hint == lengths.hint(automaton, at) })
    and tables.size == 64
    and every index, entry in tables { entry == table_entry(filter, index) }
}

proof fn byte_is_read(
  automaton: Automaton,
  filter: Filter,
  bytes: [u8],
  hints: [u8],
  tables: [u8],
  node: u64,
  at: Int,
) {
  require can_read(automaton, filter, bytes, hints, tables), 0 <= at < bytes.size

  spec index = (bytes[at] & 31) | (u8(node >> marked_shift) <<% 5)
  claim at < hints.size and index < tables.size
  claim (i8.wrap(hints[at]) < 0) == ends_state(automaton, at)
  claim (tables[index] & hints[at] != 0) == is_wanted(automaton, filter, is_marked(node), at)

  if at < automaton.end { automata.reads_letter(automaton, at) }
}

// A node's offset can be moved on without changing the rest of it.
proof fn moves_on(node: u64, distance: Int) {
  require distance >= 0, offset_of(node) + distance < 1 << 48

  spec moved = node +% u64(distance)
  claim offset_of(moved) == offset_of(node) + distance
  claim is_marked(moved) == is_marked(node) and parent_of(moved) == parent_of(node)
}

proof fn window_is_read(
  automaton: Automaton,
  filter: Filter,
  node: u64,
  unwanted: u32,
  lasts: u32,
  from: Int,
) {
  spec at = offset_of(node)

  require 0 <= from < window, from <= lasts.trailing_zeros(), at + window < 1 << 48
  require every k in 0..window {
    has_bit32(lasts, k) == ends_state(automaton, at + k)
      and has_bit32(unwanted, k) != is_wanted(automaton, filter, is_marked(node), at + k)
  }

  decreases window - from

  spec wanted = ~unwanted & (lasts ^ (lasts -% 1))
  spec left = wanted & (u32.max_value() <<% from)
  claim wanted_from(automaton, filter, node +% u64(from))
    == nodes_for(node, left) + wanted_after(automaton, filter, node, lasts)

  rest = left & ~(u32(1) << from)
  moves_on(node, from)
  moves_on(node, from + 1)
  prove node +% u64(from) +% 1 == node +% u64(from + 1)
  prove if has_bit32(unwanted, from) {
    left == rest
  } else {
    left != 0 and left.trailing_zeros() == from and left & (left -% 1) == rest
  } by bits

  prove if has_bit32(lasts, from) {
    rest == 0 and lasts != 0
  } else {
    from < lasts.trailing_zeros()
  } by bits

  unfold nodes_for(node, left)
  unfold nodes_for(node, 0)
  unfold wanted_from(automaton, filter, node +% u64(from))
  if at + from >= automaton.end { unfold wanted_from(automaton, filter, node +% u64(from + 1)) }
  if from + 1 == window {
    prove rest == 0 and (has_bit32(lasts, from) or lasts == 0) by bits
  } else if not has_bit32(lasts, from) {
    prove rest == wanted & (u32.max_value() <<% (from + 1)) by bits
    window_is_read(automaton, filter, node, unwanted, lasts, from + 1)
  }
}
