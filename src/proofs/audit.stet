// What each stage of the audit has worked out, in terms of src/automata.stet.
part of audit

spec fn mark_for(automaton: Automaton, at: Int) -> u8 {
  if not automaton.starts_arc(at) { return 0 }
  if automaton.starts_state(at) { starts_arc | starts_state } else { starts_arc }
}

spec fn are_in_order(automaton: Automaton, from: Int, to: Int) -> Bool {
  every at in from..to {
    if automaton.starts_arc(at) { automaton.is_in_order(at) }
  }
}

spec fn are_whole_states(automaton: Automaton, from: Int, to: Int) -> Bool {
  automaton.starts_state(to) and are_in_order(automaton, from, to)
}

proof fn parts_are_whole(automaton: Automaton, bounds: [Int], verdicts: [Bool], count: Int) {
  require 0 < count <= verdicts.size, bounds.size == verdicts.size + 1, bounds[0] == 0
  require every k in 1..bounds.size { 0 <= bounds[k - 1] <= bounds[k] }
  require every k, verdict in verdicts {
    automaton.starts_state(bounds[k])
      and verdict == are_whole_states(automaton, bounds[k], bounds[k + 1])
  }

  decreases count
  claim are_whole_states(automaton, 0, bounds[count]) == every k in 0..count { verdicts[k] }

  if count > 1 { parts_are_whole(automaton, bounds, verdicts, count - 1) }
}

// How many states start before this offset.
spec fn state_number(automaton: Automaton, at: Int) -> Int {
  opaque

  decreases max(at, 0)
  claim 0 <= result <= max(at, 0) and result <= automaton.end + 1

  if at <= 0 {
    0
  } else {
    state_number(automaton, at - 1) + Int(automaton.starts_state(at - 1))
  }
}

spec fn are_blocks(automaton: Automaton, blocks: [Block]) -> Bool {
  every number, block in blocks { is_block(automaton, block, number * block_size) }
}

spec fn is_block(automaton: Automaton, block: Block, first: Int) -> Bool {
  block.states_before == state_number(automaton, first)
    and (every k in 0..block_size { has_bit(block.arcs, k) == automaton.starts_arc(first + k) })
    and every k in 0..block_size {
      has_bit(block.states, k) == automaton.starts_state(first + k)
    }
}

// A block's bits from `from` up count the states that start in the rest of it.
proof fn states_ahead(automaton: Automaton, states: u64, first: Int, from: Int) {
  require first >= 0, 0 <= from < block_size
  require every k in 0..block_size { has_bit(states, k) == automaton.starts_state(first + k) }
  decreases block_size - from
  claim (states >> from).count_ones()
    == state_number(automaton, first + block_size) - state_number(automaton, first + from)

  unfold state_number(automaton, first + from + 1)
  lowest_bit_counts(states, from)
  if from + 1 < block_size { states_ahead(automaton, states, first, from + 1) }
}

proof fn lowest_bit_counts(bits: u64, from: Int) {
  require 0 <= from < 64
  claim (bits >> from).count_ones()
    == Int(has_bit(bits, from)) + if from < 63 { (bits >> (from + 1)).count_ones() } else { 0 }
}
