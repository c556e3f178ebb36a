// What the plain check knows as it goes.
part of flaws

// The arcs before `at` have passed, and so have the states up to `cleared`, whose counts are gone.
spec fn has_read(automaton: Automaton, prefixes: [u32], at: Int, cleared: Int) -> Bool {
  opaque

  claim if result { prefixes.size == automaton.end }

  prefixes.size == automaton.end
    and (every arc in 0..at {
      if automaton.starts_arc(arc) { passes(automaton, arc) }
    })
    and (every state in 1..cleared + 1 {
      if automaton.starts_state(state) and state < automaton.end {
        automaton.is_reached(state, 0, automaton.end)
      }
    })
    and every offset, count in prefixes {
      (count > 0)
        == ((offset == 0 or automaton.is_reached(offset, 0, at))
          and not (offset <= cleared and automaton.starts_state(offset)))
    }
}

// The arc is sound if its target turns out to start a state.
spec fn passes(automaton: Automaton, at: Int) -> Bool {
  automaton.is_in_order(at)
    and at < automaton.target(at) <= automaton.end
    and (automaton.target(at) < automaton.end or automaton.ends_word(at))
}

// How many words begin with the prefixes that have been counted at the offsets before `to`.
spec fn waiting(automaton: Automaton, prefixes: [u32], to: Int) -> Int {
  opaque

  decreases max(to, 0)
  claim result >= 0

  if to <= 0 or to > prefixes.size { return 0 }
  waiting(automaton, prefixes, to - 1) + prefixes[to - 1] * automaton.words_from(to - 1)
}

proof fn waiting_changes(automaton: Automaton, prefixes: [u32], at: Int, count: u32, to: Int) {
  require 0 <= at < prefixes.size, 0 <= to <= prefixes.size
  decreases to

  spec each = if at < to { automaton.words_from(at) } else { 0 }
  claim waiting(automaton, prefixes.with_item_at(at, count), to)
    == waiting(automaton, prefixes, to) + count * each - prefixes[at] * each

  if to > 0 { waiting_changes(automaton, prefixes, at, count, to - 1) }
}

// How an arc divides the words of its state, and why no count overflows if the file is sound.
proof fn prefixes_pass_on(
  automaton: Automaton,
  word_count: Int,
  prefixes: [u32],
  at: Int,
  arriving: u32,
) {
  spec target = automaton.target(at)
  spec through = arriving * automaton.words_from(target)
  spec later = arriving * automaton.words_from(automaton.next(at))

  require automaton.starts_arc(at), at < target <= automaton.end, prefixes.size == automaton.end

  claim arriving * automaton.words_from(at)
    == (if automaton.ends_word(at) { Int(arriving) } else { 0 })
      + through
      + (if automaton.is_last(at) { 0 } else { later })
  claim through >= 0 and later >= 0 and (target < automaton.end or through == 0)
  claim if target < automaton.end and automaton.is_sound(word_count) {
    arriving <= through and prefixes[target] <= waiting(automaton, prefixes, automaton.end)
  }

  if target < automaton.end and automaton.is_sound(word_count) {
    automata.arcs_have_words(automaton, word_count, target)
    waiting_changes(automaton, prefixes, target, 0, automaton.end)
  }
}

proof fn arc_is_read(automaton: Automaton, before: [u32], after: [u32], at: Int) {
  spec next = automaton.next(at)

  require automaton.starts_arc(at), passes(automaton, at), next <= automaton.target(at)
  require has_read(automaton, before, at, at), after.size == before.size
  require every offset, count in after {
    if offset == automaton.target(at) { count > 0 } else { count == before[offset] }
  }

  spec cleared = if automaton.is_last(at) { next - 1 } else { next }

  require automaton.is_last(at) or next < automaton.end

  claim has_read(automaton, after, next, cleared)

  automata.arcs_adjoin(automaton, at)
}

proof fn all_read(automaton: Automaton, word_count: Int, prefixes: [u32]) {
  spec end = automaton.end

  require automaton.starts_state(end), has_read(automaton, prefixes, end, end - 1)

  claim if every count in prefixes { count == 0 } {
    waiting(automaton, prefixes, end) == 0
      and automaton.is_sound(word_count) == (automaton.words_from(0) == word_count)
  } else {
    not automaton.is_sound(word_count)
  }
}
