// The fast check of an automaton's arcs, on all cores. It accepts just the sound ones, as the plain
// check in src/flaws.stet does, but doesn't say what's wrong with the rest.
//
// First it finds where each arc and state starts. Then it goes backward, so that it has counted the
// words that follow a state by the time that it meets an arc which leads there. Some functions
// are given the automaton only so that their claims can name it.
must not panic

part proofs/audit, proofs/census

import masks
import parallel
import ./arcs
import ./automata { Automaton }
import ./lengths
import ./patterns { alphabet_size }

const lanes = 8
const block_size = 64
const blocks_per_batch = 64
const batch_size = blocks_per_batch * block_size

// Each byte of the automaton gets a byte of these marks.
const starts_arc: u8 = 1
const starts_state: u8 = 2

// The marks of 64 bytes, as bits. States are numbered from 0 in the file's order.
data Block { arcs: u64, states: u64, states_before: Size }

// The arcs that start in one stretch of the file. Each link has the number of the arc's target from
// bit 16 up, the arc's offset in the stretch from bit 2, and then is_last and ends_word.
type Batch { first: Size = 0, links: List<u64> = [], is_astray: Bool = false }

type Astray {}

// Returns the hints of src/lengths.stet if the automaton is sound. They go on past its end. A task
// is given about `part_size` bytes.
pub fn hints_if_sound(
  automaton: Automaton,
  word_count: u32,
  part_size: Size = 1 << 16,
) -> List<u8>? {
  require part_size > 0
  claim (result is not none) == automaton.is_sound(word_count)
  claim if result is some(hints) { lengths.are_hints(automaton, hints) }
  claim terminates

  end = automaton.end
  var marks = try marks_if_in_order(automaton, part_size)
  marks[end] = starts_state
  blocks = blocks_of(automaton, marks)
  marks[end] = 0

  state_count = blocks[blocks.size - 1].states_before
  proof no_states_between(automaton, end + 1, (blocks.size - 1) * block_size)
  var census = Census(automaton, state_count), hinter = Hinter(automaton, state_count)
  (batch_count, round_size) = (end.ceil_div(batch_size), part_size.ceil_div(batch_size))
  proof batches_span_all(automaton, batch_count)
  prove are_hints_from(automaton, marks, end)
  prove is_added_from(automaton, census, hinter, marks, batch_count)

  // Other cores read the next round of batches while one is added. Each arc's hint replaces its
  // marks.
  var rounds = List.filled(2, List<Batch>())
  _ = rounds.pipeline(
    batch_count.ceil_div(round_size),
    (round, edit batches) => {
      read_round(automaton, blocks, batch_count - round * round_size, round_size, edit batches)
      true
    },
    (round, edit batches) => {
      spec left = max(batch_count - round * round_size, 0)

      invariant is_added_from(automaton, census, hinter, marks, left)

      unread = batch_count - round * round_size
      prove unread == left
      add_round(automaton, batches, unread, edit census, edit hinter, edit marks)
      prove unread - batches.size == max(batch_count - (round + 1) * round_size, 0)
    },
  ) catch Astray(_) {
    return none
  }

  prove is_added_from(automaton, census, hinter, marks, 0)
  prove are_hints_from(automaton, marks, 0)
  if census.comes_to(automaton, word_count) { marks } else { none }
}

// Adds the last few of the batches that were unread.
fn add_round(
  automaton: Automaton,
  batches: [Batch],
  unread: Size,
  edit census: Census,
  edit hinter: Hinter,
  edit hints: [u8],
) {
  proved require are_whole_states(automaton, 0, automaton.end), batches.size <= unread
  proved require every i, batch in batches { is_batch(automaton, batch, unread - 1 - i) }
  proved require is_added_from(automaton, census, hinter, hints, unread)
  claim if succeeds {
    is_added_from(automaton, census, hinter, hints, unread - batches.size)
  } else {
    not all_lead_on(automaton, 0, automaton.end)
  }

  proof unfold is_added_from(automaton, census, hinter, hints, unread)
  proof round_is_read(automaton, batches, unread, batches.size)
  if batches.any(batch => batch.is_astray) { fail Astray {} }

  _ = parallel.both_complete(
    () => for i, batch in batches {
      invariant census.has_added(automaton, batch_start(automaton, unread - i))

      proof batch_spans(automaton, batch, unread - 1 - i)
      census.add(automaton, batch)
    },
    () => for i, batch in batches {
      invariant hinter.has_added(automaton, batch_start(automaton, unread - i))
      invariant are_hints_from(automaton, hints, batch_start(automaton, unread - i))

      proof batch_spans(automaton, batch, unread - 1 - i)
      hinter.add(automaton, batch, edit hints)
    },
  )

  proof unfold is_added_from(automaton, census, hinter, hints, unread - batches.size)
}

// Returns none unless the automaton is whole states, whose letters are valid and in order.
fn marks_if_in_order(automaton: Automaton, part_size: Size) -> List<u8>? {
  require part_size > 0
  claim (result is not none) == are_whole_states(automaton, 0, automaton.end)
  claim if result is some(marks) {
    marks.size == (automaton.end / block_size + 2) * block_size
      and every at, mark in marks { mark == mark_for(automaton, at) }
  }

  claim terminates

  var marks = List.filled((automaton.end / block_size + 2) * block_size, u8(0))
  bounds = part_bounds(automaton, part_size)
  verdicts = parallel.map_parts(edit marks, bounds, (part, edit own) => {
    invariant every at, mark in marks {
      mark == if at < bounds[part] { mark_for(automaton, at) } else { 0 }
    }

    mark_arcs(automaton, bounds[part], edit own)
  })

  proof parts_are_whole(automaton, bounds, verdicts, verdicts.size)
  if verdicts.has(false) { none } else { marks }
}

// Divides the automaton between its states.
fn part_bounds(automaton: Automaton, part_size: Size) -> List<Int> {
  require part_size > 0
  claim result.size >= 2 and result[0] == 0 and result[result.size - 1] == automaton.end
  claim every k in 1..result.size { 0 <= result[k - 1] <= result[k] <= automaton.end }
  claim every k in 0..result.size - 1 { automaton.starts_state(result[k]) }

  var bounds: List<Int> = [0]
  for at in part_size..automaton.end by part_size {
    invariant bounds.size > 0 and bounds[0] == 0 and bounds[bounds.size - 1] <= at

    to = min(at + part_size, automaton.end)
    if state_between(automaton, at, to) is some(state) { bounds.push(state) }
  }

  bounds.push(automaton.end)
  bounds
}

// Finds where some state starts, without reading all the arcs before it. An arc starts at one of
// any eight bytes in a row, so this reads on from each of them until they've all fallen into step.
fn state_between(automaton: Automaton, from: Size, to: Size) -> Size? {
  require from <= to <= automaton.end
  claim if result is some(state) { from < state < to and automaton.starts_state(state) }

  var may_start_arc: u64 = 0xff  // Bit 0 stands for the byte at `at`.
  for at in from..to {
    invariant has_bit(may_start_arc, automaton.arc_from(at) - at)

    if may_start_arc & 1 == 1 {
      step = automaton.step_at(at)
      if may_start_arc == 1 and step.is_last and step.next < to {
        proof automata.arcs_adjoin(automaton, at)
        return step.next
      }

      may_start_arc |= u64(1) << (step.next - at)
    }

    may_start_arc >>= 1
  }

  none
}

// Marks the bytes from the state at `first`.
simd fn mark_arcs(automaton: Automaton, first: Size, edit marks: [u8]) -> Bool {
  require first + marks.size <= automaton.end
  proved require automaton.starts_state(first)
  claim result == are_whole_states(automaton, first, first + marks.size)
  claim every i, mark in marks {
    mark
      == if automaton.starts_arc(first + i) {
        mark_for(automaton, first + i)
      } else {
        (old marks)[i]
      }
  }

  var at: Size = 0, lowest_letter = 0
  var margins = 0  // It's negative once any of them has been.
  while at < marks.size {
    invariant automaton.arc_over(first + at) == first + at
    invariant at <= marks.size or automaton.arc_over(first + marks.size) != first + marks.size
    invariant lowest_letter == automaton.lowest_letter(first + at)
    invariant (margins >= 0) == are_in_order(automaton, first, first + min(at, marks.size))
    invariant every i, mark in marks {
      mark
        == if i < at and automaton.starts_arc(first + i) {
          mark_for(automaton, first + i)
        } else {
          (old marks)[i]
        }
    }

    decreases marks.size - at

    proof automata.arcs_adjoin(automaton, first + at)
    step = automaton.step_at(first + at)
    marks[at] = starts_arc | (u8(lowest_letter == 0) * starts_state)
    at = step.next - first
    margins |= (Int(step.letter) - lowest_letter) | (alphabet_size - 1 - Int(step.letter))
    lowest_letter = Int(not step.is_last) * (Int(step.letter) + 1)
  }

  margins >= 0 and at == marks.size and lowest_letter == 0
}

// The automaton's end has to be marked as a state.
simd fn blocks_of(automaton: Automaton, marks: [u8]) -> List<Block> {
  require marks.size % block_size == 0
  proved require automaton.starts_state(automaton.end)
  proved require every at, mark in marks {
    mark == if at == automaton.end { starts_state } else { mark_for(automaton, at) }
  }

  claim result.size == marks.size / block_size and are_blocks(automaton, result)

  var blocks = List<Block>(), states_before: Size = 0
  blocks.reserve(marks.size / block_size)
  for number in 0..marks.size / block_size {
    invariant blocks.size == number and are_blocks(automaton, blocks)
    invariant states_before == state_number(automaton, number * block_size)

    row = marks.chunk(number, block_size)
    states = masks.bitmask_x64(k => row[k] & starts_state != 0)
    arc_starts = masks.bitmask_x64(k => row[k] & starts_arc != 0)
    blocks.push(Block { arcs: arc_starts, states, states_before })
    proof states_ahead(automaton, states, number * block_size, 0)
    states_before += states.count_ones()
  }

  blocks
}

// Reads up to `round_size` batches, going back from the last of those that are unread.
fn read_round(
  automaton: Automaton,
  blocks: [Block],
  unread: Size,
  round_size: Size,
  edit batches: List<Batch>,
) {
  require unread <= automaton.end.ceil_div(batch_size)
  proved require covers(automaton, blocks)
  claim batches.size == min(unread, round_size)
  claim every i, batch in batches { is_batch(automaton, batch, unread - 1 - i) }
  claim terminates

  batches.grow_to(min(unread, round_size), Batch {})
  batches.truncate(min(unread, round_size))
  batches.parallel_each((i, edit batch) => { batch.read(automaton, blocks, unread - 1 - i) })
}

// The loops are kept apart so that the one which decodes is vectorized.
simd fn Batch.read(edit self, automaton: Automaton, blocks: [Block], number: Size) {
  require number * batch_size < automaton.end
  proved require covers(automaton, blocks)
  claim is_batch(automaton, self, number)

  var offsets = [u16(0); batch_size]
  count = list_arcs(automaton, blocks, number, edit offsets)
  @first = number * batch_size
  @links.grow_to(count + lanes, 0)
  stay_inside = decode_arcs(automaton, @first, offsets, count, edit @links)
  @links.truncate(count)
  @is_astray = not (stay_inside and number_targets(automaton, blocks, @first, edit @links))
  proof batch_is_read(automaton, self, number)
}

// Notes where each of the batch's arcs starts, and returns how many it has.
inline fn list_arcs(
  automaton: Automaton,
  blocks: [Block],
  number: Size,
  edit offsets: [u16; batch_size],
) -> Size {
  spec first = number * batch_size
  proved require first < automaton.end, covers(automaton, blocks)
  claim result <= batch_size and result == arcs_in_batch(automaton, first)
  claim are_offsets(automaton, first, offsets, result)

  var count: Size = 0
  own_blocks = blocks.chunk_up_to(number, blocks_per_batch)
  for i, block in own_blocks {
    spec start = first + i * block_size

    invariant count <= i * block_size and are_offsets(automaton, first, offsets, count)
    invariant count == arc_number(automaton, start) - arc_number(automaton, first)

    var unread = block.arcs
    spec var seen = 0
    while unread != 0 {
      invariant 0 <= seen <= block_size and count <= i * block_size + seen
      invariant every k in 0..block_size {
        has_bit(unread, k) == (k >= seen and automaton.starts_arc(start + k))
      }

      invariant count == arc_number(automaton, start + seen) - arc_number(automaton, first)
      invariant are_offsets(automaton, first, offsets, count)
      decreases block_size - seen

      bit = masks.first_set_bit(unread)

      proof no_arcs_between(automaton, start + seen, start + bit)
      proof arc_is_numbered(automaton, start + bit)
      offsets[count] = u16(i * block_size + bit)
      unread = masks.clear_first_set_bit(unread)
      count += 1
      spec seen = bit + 1
    }
  }

  count
}

// Makes a link for each arc, with its target's offset. Returns whether they all lead forward within
// the automaton, and to some word.
inline fn decode_arcs(
  automaton: Automaton,
  first: Size,
  all_offsets: [u16; batch_size],
  count: Size,
  edit links: [u64],
) -> Bool {
  proved require first < automaton.end, first % batch_size == 0
  proved require count <= batch_size, count + lanes <= links.size
  proved require are_offsets(automaton, first, all_offsets, count)
  claim result == every i in 0..count { stays_inside(automaton, batch_arc(automaton, first, i)) }
  claim if result { are_decoded(automaton, first, links, count) }

  stretch = automaton.bytes[first..]
  for i, offset in all_offsets[..count] { links[i] = stretch.load_le64(offset) }

  // The last row may run past the last arc, and those lanes are left out of the verdict.
  var flaws = [u64(0); lanes]
  for row_number in 0..count.ceil_div(lanes) {
    spec done = min(row_number * lanes, count)

    invariant every j in done..count { links[j] == automaton.load(batch_arc(automaton, first, j)) }
    invariant are_clear(flaws)
      == every j in 0..done { stays_inside(automaton, batch_arc(automaton, first, j)) }
    invariant if are_clear(flaws) { are_decoded(automaton, first, links, done) }

    row_start = row_number * lanes
    offsets = all_offsets[row_start..row_start + lanes]
    decode_row(automaton, first, offsets, row_start, count, edit links, edit flaws)
  }

  not flaws.any(flaw => flaw != 0)
}

inline fn decode_row(
  automaton: Automaton,
  first: Size,
  offsets: [u16],
  row_start: Size,
  count: Size,
  edit links: [u64],
  edit flaws: [u64; lanes],
) {
  spec done = min(row_start + lanes, count)
  proved require first < automaton.end, first % batch_size == 0, offsets.size == lanes
  proved require row_start < count, row_start + lanes <= links.size
  proved require every j in row_start..done {
    at = batch_arc(automaton, first, j)
    is_in_batch(automaton, first, at)
      and at == first + offsets[j - row_start]
      and links[j] == automaton.load(at)
  }

  claim every j in 0..links.size {
    row_start <= j < row_start + lanes or links[j] == (old links)[j]
  }

  claim are_clear(flaws)
    == (are_clear(old flaws)
      and every j in row_start..done { stays_inside(automaton, batch_arc(automaton, first, j)) })
  claim every j in row_start..done {
    is_decoded(automaton, batch_arc(automaton, first, j), links[j])
  }

  edit row = links[row_start..row_start + lanes]
  var linked = [u64(0); lanes]
  for k in 0..lanes {
    invariant are_clear(flaws)
      == (are_clear(old flaws) and every j in row_start..min(row_start + k, count) {
        stays_inside(automaton, batch_arc(automaton, first, j))
      })

    (link, is_astray) = decode_arc(automaton, row[k], first, offsets[k])
    flaws[k] |= u64(is_astray & (row_start + k < count))
    linked[k] = link
  }

  for k in 0..lanes { row[k] = linked[k] }
}

inline fn decode_arc(automaton: Automaton, head: u64, first: Size, offset: u16) -> (u64, Bool) {
  spec start = first + offset
  proved require first < automaton.end, first % batch_size == 0
  claim if is_in_batch(automaton, first, start) and head == automaton.load(start) {
    result.1 != stays_inside(automaton, start) and is_decoded(automaton, start, result.0)
  }

  (at, end, flags) = (u64(first + Int(offset)), u64(automaton.end), (head >> 5) & 3)
  target = arcs.target(head, at, end)
  is_astray = (target <= at) | (target > end) | ((target == end) & (flags & 1 == 0))
  proof if is_in_batch(automaton, first, start) and head == automaton.load(start) {
    automata.reads_arc(automaton, start)
    prove if automaton.target(start) >= 0 {
      target == automaton.target(start)
    } else {
      target > end
    }
  }

  (join_link(target, offset, flags), is_astray)
}

// Only a target that's astray loses bits.
inline fn join_link(target: u64, offset: u16, flags: u64) -> u64 {
  claim if target < 1 << 48 and offset < batch_size and flags < 4 {
    result == target * 0x1_0000 + 4 * offset + flags
  }

  (target <<% 16) | (u64(offset) << 2) | flags
}

// Changes each link's target from an offset to a number. Returns whether they're all states.
inline fn number_targets(
  automaton: Automaton,
  blocks: [Block],
  first: Size,
  edit links: [u64],
) -> Bool {
  proved require covers(automaton, blocks), are_decoded(automaton, first, links, links.size)
  proved require every i in 0..links.size {
    stays_inside(automaton, batch_arc(automaton, first, i))
  }

  claim result == every i in 0..links.size { automaton.leads_on(batch_arc(automaton, first, i)) }
  claim every i, link in links { is_link(automaton, batch_arc(automaton, first, i), link) }

  var are_states: u64 = 1
  for i in 0..links.size {
    invariant are_states <= 1
    invariant (are_states == 1)
      == every j in 0..i { automaton.leads_on(batch_arc(automaton, first, j)) }

    (state, is_state) = find_state(automaton, blocks, Int(links[i] >> 16))
    are_states &= is_state
    links[i] = (u64(state) << 16) | (links[i] & 0xffff)
  }

  are_states != 0
}

// Returns how many states start before the offset, and 1 if another starts there.
inline fn find_state(automaton: Automaton, blocks: [Block], at: Int) -> (Int, u64) {
  proved require covers(automaton, blocks), 0 <= at <= automaton.end
  claim result.0 == state_number(automaton, at) and result.1 == u64(automaton.starts_state(at))

  block = blocks[at / block_size]
  ahead = block.states >> (at % block_size)
  spec first = at / block_size * block_size
  proof states_ahead(automaton, block.states, first, 0)
  proof states_ahead(automaton, block.states, first, at % block_size)
  (block.states_before + (block.states.count_ones() - ahead.count_ones()), ahead & 1)
}

// Counts the words that follow each state, and notes the states that arcs lead to.
type Census {
  words: List<u32>,
  is_reached: List<Bool>,
  state: Size,        // the one whose arcs are being added up
  sum: u64 = 0,       // of those so far
  all_sums: u64 = 0,  // every bit that any sum has had, which shows if one didn't fit a u32
}

fn Census.new(automaton: Automaton, state_count: Size) -> Census {
  proved require automaton.starts_state(automaton.end)
  proved require state_count == state_number(automaton, automaton.end + 1)
  claim result.has_added(automaton, automaton.end)

  Census {
    words: List.filled(state_count, 0),
    is_reached: List.filled(state_count, false),
    state: state_count - 1,
  }
}

simd fn Census.add(edit self, automaton: Automaton, batch: Batch) {
  proved require are_whole_states(automaton, 0, automaton.end)
  proved require are_links(automaton, batch.first, batch.links)
  proved require @has_added(automaton, batch_arc(automaton, batch.first, batch.links.size))
  claim @has_added(automaton, batch_arc(automaton, batch.first, 0))

  var state: Int = @state, sum = @sum, all_sums = @all_sums
  edit words = @words[..]
  edit is_reached = @is_reached[..words.size]
  for i, link in reverse batch.links {
    spec at = batch_arc(automaton, batch.first, i)

    invariant state == state_at(automaton, at)
    invariant has_counted(automaton, words, sum, all_sums, at)
    invariant has_reached(automaton, is_reached, at)

    proof follows_link(automaton, batch.first, batch.links, i)
    (target, is_last, ends_word) = (Int(link >> 16), (link >> 1) & 1, link & 1)
    proof arc_is_reached(automaton, is_reached, at)
    is_reached[target] = true

    // A state's last arc starts a new sum. That's hard to predict, so it's done with a mask.
    state -= Int(is_last)
    proof arc_is_counted(automaton, words, sum, all_sums, at)
    sum = (sum & (is_last -% 1)) + (u64(words[target]) + ends_word)
    all_sums |= sum
    words[state] = u32.wrap(sum)
  }

  (@state, @sum, @all_sums) = (state, sum, all_sums)
}

fn Census.comes_to(self, automaton: Automaton, word_count: u32) -> Bool {
  proved require are_whole_states(automaton, 0, automaton.end)
  proved require all_lead_on(automaton, 0, automaton.end), @has_added(automaton, 0)
  claim result == automaton.is_sound(word_count)

  proof all_reached(automaton, @is_reached)
  proof all_counted(automaton, @words, @sum, @all_sums, word_count)
  @all_sums <= u64(u32.max_value()) and @words[0] == word_count and not @is_reached[1..].has(false)
}

// Works out the lengths of the words that follow each state, in the same way.
type Hinter { lengths: List<u8>, state: Size, so_far: u8 = 0 }

fn Hinter.new(automaton: Automaton, state_count: Size) -> Hinter {
  proved require automaton.starts_state(automaton.end)
  proved require state_count == state_number(automaton, automaton.end + 1)
  claim result.has_added(automaton, automaton.end)

  Hinter { lengths: List.filled(state_count, 0), state: state_count - 1 }
}

simd fn Hinter.add(edit self, automaton: Automaton, batch: Batch, edit hints: [u8]) {
  spec from = batch_arc(automaton, batch.first, 0)
  spec to = batch_arc(automaton, batch.first, batch.links.size)
  proved require are_whole_states(automaton, 0, automaton.end)
  proved require are_links(automaton, batch.first, batch.links)
  proved require @has_added(automaton, to), are_hints_from(automaton, hints, to)
  claim @has_added(automaton, from), are_hints_from(automaton, hints, from)

  var state: Int = @state, so_far = @so_far
  edit after = @lengths[..]
  first = batch.first
  for i, link in reverse batch.links {
    spec at = batch_arc(automaton, first, i)

    invariant state == state_at(automaton, at)
    invariant has_measured(automaton, after, so_far, at) and are_hints_from(automaton, hints, at)

    proof follows_link(automaton, first, batch.links, i)
    proof arc_is_measured(automaton, after, so_far, at)
    proof arc_is_hinted(automaton, hints, at)
    (target, is_last) = (Int(link >> 16), u8((link >> 1) & 1))
    own = lengths.through(after[target], link & 1 == 1)
    hints[first + Int((link & 0xffff) >> 2)] = own | (is_last * lengths.is_last)

    state -= Int(is_last)
    so_far = (so_far & (is_last -% 1)) | own
    after[state] = so_far
  }

  (@state, @so_far) = (state, so_far)
}
