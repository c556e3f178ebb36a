// What the audit knows as it goes backward. An `at` is where the arcs that have been added start.
part of audit

spec fn is_added_from(
  automaton: Automaton,
  census: Census,
  hinter: Hinter,
  hints: [u8],
  batch: Int,
) -> Bool {
  opaque

  at = batch_start(automaton, batch)
  all_lead_on(automaton, batch * batch_size, automaton.end)
    and census.has_added(automaton, at)
    and hinter.has_added(automaton, at)
    and are_hints_from(automaton, hints, at)
}

spec fn batch_start(automaton: Automaton, number: Int) -> Int {
  opaque
  batch_arc(automaton, number * batch_size, 0)
}

proof fn batches_span_all(automaton: Automaton, count: Int) {
  require automaton.starts_state(automaton.end), count * batch_size >= automaton.end
  claim batch_start(automaton, 0) == 0 and batch_start(automaton, count) == automaton.end

  arc_is_numbered(automaton, automaton.end)
}

proof fn batch_spans(automaton: Automaton, batch: Batch, number: Int) {
  require is_batch(automaton, batch, number), not batch.is_astray
  claim are_links(automaton, batch.first, batch.links)
  claim batch_arc(automaton, batch.first, 0) == batch_start(automaton, number)
  claim batch_arc(automaton, batch.first, batch.links.size) == batch_start(automaton, number + 1)
}

proof fn round_is_read(automaton: Automaton, batches: [Batch], unread: Int, count: Int) {
  require 0 <= count <= batches.size <= unread
  require every i, batch in batches { is_batch(automaton, batch, unread - 1 - i) }
  decreases count
  claim all_lead_on(automaton, (unread - count) * batch_size, unread * batch_size)
    == every i in 0..count { not batches[i].is_astray }

  if count > 0 { round_is_read(automaton, batches, unread, count - 1) }
}

// The number of the state that has this byte.
spec fn state_at(automaton: Automaton, at: Int) -> Int { state_number(automaton, at + 1) - 1 }

spec fn state_total(automaton: Automaton) -> Int { state_number(automaton, automaton.end + 1) }

proof fn no_states_between(automaton: Automaton, from: Int, to: Int) {
  require 0 <= from <= to, every at in from..to { not automaton.starts_state(at) }
  decreases to - from
  claim state_number(automaton, from) == state_number(automaton, to)

  if from < to { no_states_between(automaton, from, to - 1) }
}

proof fn state_numbers_rise(automaton: Automaton, from: Int, to: Int) {
  require 0 <= from <= to
  decreases to - from
  claim state_number(automaton, from) + Int(from < to and automaton.starts_state(from))
    <= state_number(automaton, to)

  if from < to { state_numbers_rise(automaton, from, to - 1) }
}

// An arc that has passed every test but the counts.
spec fn is_good_arc(automaton: Automaton, at: Int) -> Bool {
  are_whole_states(automaton, 0, automaton.end)
    and automaton.starts_arc(at)
    and automaton.leads_on(at)
}

// Going back over an arc changes the state just if it's a last one, and leaves later states alone.
proof fn steps_back(automaton: Automaton, at: Int) {
  spec next = automaton.next(at)
  spec target = automaton.target(at)

  require is_good_arc(automaton, at)

  claim next <= target and automaton.starts_state(next) == automaton.is_last(at)
  claim automaton.is_last(at)
    or automaton.starts_arc(next) and automaton.letter(at) < automaton.letter(next)
  claim every inside in at + 1..next {
    not automaton.starts_state(inside) and not automaton.starts_arc(inside)
  }

  claim state_at(automaton, at) == state_at(automaton, next) - Int(automaton.is_last(at))
  claim 0 <= state_at(automaton, at) < state_number(automaton, target) < state_total(automaton)
  claim if automaton.starts_state(at) { state_at(automaton, at) == state_number(automaton, at) }
  claim every later in next..automaton.end + 1 {
    if automaton.starts_state(later) {
      state_at(automaton, at) < state_number(automaton, later) < state_total(automaton)
    }
  }

  automata.arcs_adjoin(automaton, at)
  automata.first_state(automaton)
  no_states_between(automaton, at + 1, next)
  state_numbers_rise(automaton, target, automaton.end + 1)
}

proof fn follows_link(automaton: Automaton, first: Int, links: [u64], index: Int) {
  spec at = batch_arc(automaton, first, index)

  require are_whole_states(automaton, 0, automaton.end), are_links(automaton, first, links)
  require 0 <= index < links.size

  claim is_good_arc(automaton, at) and automaton.next(at) == batch_arc(automaton, first, index + 1)
  claim links[index] >> 16 == state_number(automaton, automaton.target(at))
  claim first + ((links[index] & 0xffff) >> 2) == at
  claim (links[index] >> 1) & 1 == Int(automaton.is_last(at))
  claim links[index] & 1 == Int(automaton.ends_word(at))
  claim state_at(automaton, at)
    == state_at(automaton, automaton.next(at)) - Int(automaton.is_last(at))

  prove is_link(automaton, at, links[index]) and is_in_batch(automaton, first, at)
  steps_back(automaton, at)
}

spec fn Census.has_added(self, automaton: Automaton, at: Int) -> Bool {
  @state == state_at(automaton, at)
    and has_counted(automaton, @words, @sum, @all_sums, at)
    and has_reached(automaton, @is_reached, at)
}

// The counts are exact, unless some arc has more words than a file can.
spec fn has_counted(automaton: Automaton, words: [u32], sum: u64, all_sums: u64, at: Int) -> Bool {
  opaque

  claim if result { words.size == state_total(automaton) }

  words.size == state_total(automaton)
    and sum <= (32 - automaton.letter(at)) << 32
    and if all_sums <= u32.max_value() {
      sum == automaton.words_from(at) and every state in at..automaton.end + 1 {
        if automaton.starts_state(state) {
          words.get(state_number(automaton, state)) is some(count)
            and count == automaton.words_from(state)
        }
      }
    } else {
      any arc in 0..automaton.end {
        automaton.starts_arc(arc) and automaton.words_from(arc) > u32.max_value()
      }
    }
}

spec fn has_reached(automaton: Automaton, is_reached: [Bool], at: Int) -> Bool {
  opaque

  claim if result { is_reached.size == state_total(automaton) }

  is_reached.size == state_total(automaton) and every state in 0..automaton.end + 1 {
    if automaton.starts_state(state) {
      is_reached.get(state_number(automaton, state))
        == automaton.is_reached(state, at, automaton.end)
    }
  }
}

proof fn arc_is_reached(automaton: Automaton, is_reached: [Bool], at: Int) {
  spec target = state_number(automaton, automaton.target(at))

  require is_good_arc(automaton, at), has_reached(automaton, is_reached, automaton.next(at))

  claim target < is_reached.size
    and has_reached(automaton, is_reached.with_item_at(target, true), at)

  steps_back(automaton, at)
  prove every state in 0..automaton.end + 1 {
    if automaton.starts_state(state) {
      (state_number(automaton, state) == target) == (state == automaton.target(at))
    }
  } by {
    state_numbers_rise(
      automaton,
      min(state, automaton.target(at)),
      max(state, automaton.target(at)),
    )
  }
}

proof fn arc_is_counted(automaton: Automaton, words: [u32], sum: u64, all_sums: u64, at: Int) {
  spec state = state_at(automaton, at)
  spec target = state_number(automaton, automaton.target(at))
  spec added = (if automaton.is_last(at) { 0 } else { Int(sum) })
    + words[target]
    + Int(automaton.ends_word(at))

  require is_good_arc(automaton, at),
    has_counted(automaton, words, sum, all_sums, automaton.next(at))

  claim 0 <= state < target < words.size
    and added <= 1 << 37
    and has_counted(
      automaton,
      words.with_item_at(state, u32.wrap(added)),
      u64(added),
      all_sums | u64(added),
      at,
    )

  steps_back(automaton, at)
  prove (all_sums | u64(added) <= u32.max_value())
    == (all_sums <= u32.max_value() and added <= u32.max_value())
}

// Where the state with this number starts, if that's before `to`.
spec fn nth_state(automaton: Automaton, number: Int, to: Int) -> Int {
  opaque

  require 0 <= number < state_number(automaton, to)
  decreases to
  claim automaton.starts_state(result) and state_number(automaton, result) == number

  if state_number(automaton, to - 1) <= number {
    to - 1
  } else {
    nth_state(automaton, number, to - 1)
  }
}

proof fn all_reached(automaton: Automaton, is_reached: [Bool]) {
  spec end = automaton.end

  require automaton.starts_state(end),
    all_lead_on(automaton, 0, end),
    has_reached(automaton, is_reached, 0)

  claim is_reached.size > 0
  claim (every number in 1..is_reached.size { is_reached[number] }) == every state in 1..end {
    if automaton.starts_state(state) { automaton.is_reached(state, 0, end) }
  }

  automata.first_state(automaton)
  state_numbers_rise(automaton, 0, end + 1)
  if every number in 1..is_reached.size { is_reached[number] } {} else if every state in 1..end {
    if automaton.starts_state(state) { automaton.is_reached(state, 0, end) }
  } {
    // The last arc can only lead to the end.
    if end > 0 {
      automata.is_in_arc(automaton, end - 1)
      automata.target_follows_arc(automaton, automaton.arc_over(end - 1))
      prove automaton.is_reached(end, 0, end)
    }

    prove every number in 1..is_reached.size { is_reached[number] } by {
      prove automaton.is_reached(nth_state(automaton, number, end + 1), 0, end)
    }
  }
}

proof fn all_counted(automaton: Automaton, words: [u32], sum: u64, all_sums: u64, word_count: u32) {
  require has_counted(automaton, words, sum, all_sums, 0)
  claim words.size > 0
  claim if all_sums <= u32.max_value() {
    words[0] == automaton.words_from(0)
  } else {
    not automaton.is_sound(word_count)
  }

  state_numbers_rise(automaton, 0, automaton.end + 1)
  if automaton.is_sound(word_count) {
    prove every arc in 0..automaton.end {
      if automaton.starts_arc(arc) { automaton.words_from(arc) <= word_count }
    } by {
      automata.no_arc_has_more_words(automaton, word_count, arc)
    }
  }
}

spec fn Hinter.has_added(self, automaton: Automaton, at: Int) -> Bool {
  @state == state_at(automaton, at) and has_measured(automaton, @lengths, @so_far, at)
}

spec fn has_measured(automaton: Automaton, after: [u8], so_far: u8, at: Int) -> Bool {
  opaque

  after.size == state_total(automaton)
    and so_far == lengths.from_arc(automaton, at)
    and every state in at..automaton.end + 1 {
      if automaton.starts_state(state) {
        after.get(state_number(automaton, state)) == lengths.from_arc(automaton, state)
      }
    }
}

// The earlier arcs still have their marks.
spec fn are_hints_from(automaton: Automaton, hints: [u8], from: Int) -> Bool {
  opaque

  hints.size >= automaton.end + 64 and every at, hint in hints {
    hint == lengths.hint(automaton, at) or at < from and automaton.starts_arc(at)
  }
}

proof fn arc_is_measured(automaton: Automaton, after: [u8], so_far: u8, at: Int) {
  spec state = state_at(automaton, at)
  spec target = state_number(automaton, automaton.target(at))
  spec bits = lengths.from_arc(automaton, at)

  require is_good_arc(automaton, at), has_measured(automaton, after, so_far, automaton.next(at))

  claim 0 <= state < target < after.size
    and after[target] == lengths.from_arc(automaton, automaton.target(at))
    and bits
      == (if automaton.is_last(at) { u8(0) } else { so_far }) | lengths.through_arc(automaton, at)
    and has_measured(automaton, after.with_item_at(state, bits), bits, at)

  steps_back(automaton, at)
}

proof fn arc_is_hinted(automaton: Automaton, hints: [u8], at: Int) {
  require automaton.starts_arc(at), are_hints_from(automaton, hints, automaton.next(at))
  claim at < hints.size
    and are_hints_from(automaton, hints.with_item_at(at, lengths.hint(automaton, at)), at)

  automata.arcs_adjoin(automaton, at)
}
