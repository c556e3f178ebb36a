// What each stage of the audit has worked out, in terms of src/automata.stet.
part of audit

spec fn mark_for(automaton: Automaton, at: Int) -> u8 {
  if not automaton.starts_arc(at) { return 0 }
  if automaton.starts_state(at) { starts_arc | starts_state } else { starts_arc }
}

spec fn are_in_order(automaton: Automaton, from: Int, to: Int) -> Bool {
  every at in from..to {
    if automaton.starts_arc(at) { automaton.is_in_order(at) }
  }
}

spec fn are_whole_states(automaton: Automaton, from: Int, to: Int) -> Bool {
  automaton.starts_state(to) and are_in_order(automaton, from, to)
}

proof fn parts_are_whole(automaton: Automaton, bounds: [Int], verdicts: [Bool], count: Int) {
  require 0 < count <= verdicts.size, bounds.size == verdicts.size + 1, bounds[0] == 0
  require every k in 1..bounds.size { 0 <= bounds[k - 1] <= bounds[k] }
  require every k, verdict in verdicts {
    automaton.starts_state(bounds[k])
      and verdict == are_whole_states(automaton, bounds[k], bounds[k + 1])
  }

  decreases count
  claim are_whole_states(automaton, 0, bounds[count]) == every k in 0..count { verdicts[k] }

  if count > 1 { parts_are_whole(automaton, bounds, verdicts, count - 1) }
}

// How many states start before this offset.
spec fn state_number(automaton: Automaton, at: Int) -> Int {
  opaque

  decreases max(at, 0)
  claim 0 <= result <= max(at, 0) and result <= automaton.end + 1

  if at <= 0 {
    0
  } else {
    state_number(automaton, at - 1) + Int(automaton.starts_state(at - 1))
  }
}

spec fn are_blocks(automaton: Automaton, blocks: [Block]) -> Bool {
  every number, block in blocks { is_block(automaton, block, number * block_size) }
}

spec fn is_block(automaton: Automaton, block: Block, first: Int) -> Bool {
  block.states_before == state_number(automaton, first)
    and (every k in 0..block_size { has_bit(block.arcs, k) == automaton.starts_arc(first + k) })
    and every k in 0..block_size {
      has_bit(block.states, k) == automaton.starts_state(first + k)
    }
}

// A block's bits from `from` up count the states that start in the rest of it.
proof fn states_ahead(automaton: Automaton, states: u64, first: Int, from: Int) {
  require first >= 0, 0 <= from < block_size
  require every k in 0..block_size { has_bit(states, k) == automaton.starts_state(first + k) }
  decreases block_size - from
  claim (states >> from).count_ones()
    == state_number(automaton, first + block_size) - state_number(automaton, first + from)

  if from + 1 < block_size { states_ahead(automaton, states, first, from + 1) }
}

// The blocks are those of a whole automaton, whose letters have passed.
spec fn covers(automaton: Automaton, blocks: [Block]) -> Bool {
  are_whole_states(automaton, 0, automaton.end)
    and blocks.size == automaton.end / block_size + 2
    and are_blocks(automaton, blocks)
}

// How many arcs start before this offset.
spec fn arc_number(automaton: Automaton, at: Int) -> Int {
  opaque

  decreases max(at, 0)
  claim result >= 0

  if at <= 0 {
    0
  } else {
    arc_number(automaton, at - 1) + Int(automaton.starts_arc(at - 1))
  }
}

// Where the arc with this number starts.
spec fn nth_arc(automaton: Automaton, number: Int) -> Int {
  opaque

  decreases max(number, 0)

  if number <= 0 { 0 } else { automaton.next(nth_arc(automaton, number - 1)) }
}

proof fn no_arcs_between(automaton: Automaton, from: Int, to: Int) {
  require 0 <= from <= to, every at in from..to { not automaton.starts_arc(at) }
  decreases to - from
  claim arc_number(automaton, from) == arc_number(automaton, to)

  if from < to { no_arcs_between(automaton, from, to - 1) }
}

// This also covers the end, as if an arc started there.
proof fn arc_is_numbered(automaton: Automaton, at: Int) {
  require 0 <= at <= automaton.end, automaton.arc_over(at) == at
  decreases at
  claim nth_arc(automaton, arc_number(automaton, at)) == at
  claim arc_number(automaton, at + 1) == arc_number(automaton, at) + Int(at < automaton.end)

  if at == 0 {} else {
    earlier = automaton.arc_over(at - 1)
    automata.is_in_arc(automaton, at - 1)
    arc_is_numbered(automaton, earlier)
  }
}

// The batch that starts at the offset `first` has this many arcs.
spec fn arcs_in_batch(automaton: Automaton, first: Int) -> Int {
  arc_number(automaton, first + batch_size) - arc_number(automaton, first)
}

spec fn batch_arc(automaton: Automaton, first: Int, index: Int) -> Int {
  nth_arc(automaton, arc_number(automaton, first) + index)
}

spec fn is_in_batch(automaton: Automaton, first: Int, at: Int) -> Bool {
  automaton.starts_arc(at) and first <= at < first + batch_size
}

spec fn are_offsets(automaton: Automaton, first: Int, offsets: [u16], count: Int) -> Bool {
  count <= offsets.size and every i in 0..count {
    batch_arc(automaton, first, i) == first + offsets[i]
      and is_in_batch(automaton, first, first + offsets[i])
  }
}

spec fn stays_inside(automaton: Automaton, at: Int) -> Bool {
  0 <= at < automaton.target(at) <= automaton.end
    and (automaton.target(at) < automaton.end or automaton.ends_word(at))
}

spec fn are_clear(flaws: [u64]) -> Bool {
  every flaw in flaws { flaw == 0 }
}

// A link's lowest 16 bits.
spec fn low_bits(automaton: Automaton, at: Int) -> Int {
  4 * at.floor_mod(batch_size) + 2 * Int(automaton.is_last(at)) + Int(automaton.ends_word(at))
}

spec fn is_decoded(automaton: Automaton, at: Int, link: u64) -> Bool {
  if stays_inside(automaton, at) {
    link == automaton.target(at) * 0x1_0000 + low_bits(automaton, at)
  } else {
    true
  }
}

spec fn are_decoded(automaton: Automaton, first: Int, links: [u64], count: Int) -> Bool {
  count <= links.size and every i in 0..count {
    is_decoded(automaton, batch_arc(automaton, first, i), links[i])
  }
}

spec fn is_link(automaton: Automaton, at: Int, link: u64) -> Bool {
  link == state_number(automaton, automaton.target(at)) * 0x1_0000 + low_bits(automaton, at)
}

spec fn all_lead_on(automaton: Automaton, from: Int, to: Int) -> Bool {
  every at in from..to {
    if automaton.starts_arc(at) { automaton.leads_on(at) }
  }
}

spec fn are_links(automaton: Automaton, first: Int, links: [u64]) -> Bool {
  first >= 0
    and first % batch_size == 0
    and links.size == arcs_in_batch(automaton, first)
    and every i, link in links {
      at = batch_arc(automaton, first, i)
      is_in_batch(automaton, first, at) and automaton.leads_on(at) and is_link(automaton, at, link)
    }
}

spec fn is_batch(automaton: Automaton, batch: Batch, number: Int) -> Bool {
  opaque

  first = number * batch_size
  batch.first == first
    and batch.is_astray != all_lead_on(automaton, first, first + batch_size)
    and (batch.is_astray or are_links(automaton, first, batch.links))
}

// Each arc that starts in the batch's stretch of the file has a link.
proof fn batch_is_read(automaton: Automaton, batch: Batch, number: Int) {
  spec first = number * batch_size
  spec count = arcs_in_batch(automaton, first)

  require number >= 0, batch.first == first
  require every i in 0..count {
    is_in_batch(automaton, first, batch_arc(automaton, first, i))
  }

  require batch.is_astray
    != every i in 0..count { automaton.leads_on(batch_arc(automaton, first, i)) }
  require batch.is_astray or are_links(automaton, first, batch.links)

  claim is_batch(automaton, batch, number)

  prove every at in first..first + batch_size {
    if automaton.starts_arc(at) {
      i = arc_number(automaton, at) - arc_number(automaton, first)
      0 <= i < count
        and batch_arc(automaton, first, i) == at
        and (batch.is_astray or automaton.leads_on(at))
    }
  } by {
    arc_is_numbered(automaton, at)
  }
}
