// What a walk's levels stand for, and why no step changes the words that are still to come.
part of walks

spec fn words_below(automaton: Automaton, query: Query, branches: [Branch]) -> [List<u8>] {
  branches.flat_map(branch => words_after(automaton, query, branch))
}

spec fn words_after(automaton: Automaton, query: Query, branch: Branch) -> [List<u8>] {
  opaque

  if branch.prefix.size >= query.letters.size { return [branch.prefix] }
  matches_from(automaton, query, branch.state, branch.prefix)
}

// The words that are still to come, from the deepest level up.
spec fn pending(automaton: Automaton, query: Query, levels: [Level]) -> [List<u8>] {
  opaque

  decreases levels.size

  last = levels.last() else return []
  words_below(
    automaton,
    query,
    last.branches[min(max(last.next - last.start, 0), last.branches.size)..],
  ) + pending(automaton, query, levels[..levels.size - 1])
}

spec fn child(automaton: Automaton, parents: [Branch], node: u64) -> Branch {
  opaque

  parent = parents.get(parent_of(node)) else Branch { prefix: [], state: 0 }
  Branch {
    prefix: extended(automaton, parent.prefix, offset_of(node)),
    state: automaton.target(offset_of(node)),
  }
}

spec fn children(automaton: Automaton, parents: [Branch], nodes: [u64]) -> [Branch] {
  nodes.map(node => child(automaton, parents, node))
}

spec fn Walk.is_valid(self, automaton: Automaton, query: Query) -> Bool {
  are_levels(automaton, query, @nodes, @targets, @levels)
}

spec fn are_levels(
  automaton: Automaton,
  query: Query,
  nodes: [u64],
  targets: [u64],
  levels: [Level],
) -> Bool {
  opaque

  decreases levels.size

  last = levels.last() else return true
  depth = levels.size - 1
  are_levels(automaton, query, nodes, targets, levels[..depth])
    and last.start <= last.next <= last.end
    and last.branches.size == last.end - last.start
    and (every branch in last.branches { branch.prefix.size == depth })
    and (depth == 0
      or last.start == levels[depth - 1].end
        and has_nodes(automaton, nodes, last.start, last.branches, levels[depth - 1].branches))
    and if depth < query.letters.size {
      last.end <= targets.size and has_targets(automaton, query, targets, last.start, last.branches)
    } else {
      last.next == last.start
    }
}

spec fn has_nodes(
  automaton: Automaton,
  nodes: [u64],
  start: Int,
  branches: [Branch],
  parents: [Branch],
) -> Bool {
  every i, branch in branches {
    nodes.get(start + i) is some(node)
      and parent_of(node) < parents.size
      and branch.prefix == parents[parent_of(node)].prefix + [letter_for(automaton.bytes, node)]
      and numbering.ends_with_arc(automaton, branch.prefix, offset_of(node))
  }
}

spec fn has_targets(
  automaton: Automaton,
  query: Query,
  targets: [u64],
  start: Int,
  branches: [Branch],
) -> Bool {
  every i, branch in branches {
    targets.get(start + i) is some(node)
      and offset_of(node) == branch.state
      and continues(automaton, query, node, i, branch.prefix)
  }
}

// The node is for an arc that may come after this prefix, which has that index in its level.
spec fn continues(automaton: Automaton, query: Query, node: u64, index: Int, prefix: [u8]) -> Bool {
  opaque

  automaton.starts_arc(offset_of(node))
    and parent_of(node) == index
    and is_marked(node) == query.has_mark(prefix)
    and query.allows(prefix)
    and numbering.is_in_state(automaton, numbering.state_after(automaton, prefix), offset_of(node))
}

spec fn is_head(automaton: Automaton, node: u64, head: u64) -> Bool {
  offset_of(node) >= automaton.end or head == automaton.load(offset_of(node))
}

spec fn is_target(
  automaton: Automaton,
  marked: Letters,
  node: u64,
  index: Int,
  target: u64,
) -> Bool {
  at = offset_of(node)
  not (at < automaton.target(at) < automaton.end)
    or (offset_of(target) == automaton.target(at)
      and parent_of(target) == index
      and is_marked(target) == (is_marked(node) or has_bit32(marked, automaton.letter(at))))
}

proof fn node_is_joined(offset: u64, index: u64, has_mark: u64) {
  spec node = offset | (index <<% parent_shift) | (has_mark <<% marked_shift)
  claim if offset <= offset_mask and index <= parent_mask {
    offset_of(node) == offset
      and parent_of(node) == index
      and is_marked(node) == (has_mark & 1 == 1)
  }
}

proof fn walk_begins(automaton: Automaton, query: Query, walk: Walk) {
  require walk.levels.size == Int(automaton.end > 0)
  require every level in walk.levels {
    level.start == 0
      and level.next == 0
      and level.end == 1
      and walk.targets.first() == 0
      and level.branches == [Branch { prefix: [], state: 0 }]
  }

  claim walk.is_valid(automaton, query)
  claim pending(automaton, query, walk.levels) == matches_from(automaton, query, 0, [])
}

proof fn last_level_is_found(automaton: Automaton, query: Query, walk: Walk, found: Found) {
  spec depth = query.letters.size

  require walk.is_valid(automaton, query), walk.levels.size == depth + 1
  require found.bytes == automaton.bytes,
    found.nodes == walk.nodes,
    identical(found.levels, walk.levels[1..])
  require found.count == walk.levels[depth].end - walk.levels[depth].start

  claim are_levels(automaton, query, walk.nodes, walk.targets, walk.levels[..depth])
  claim pending(automaton, query, walk.levels)
    == found.words() + pending(automaton, query, walk.levels[..depth])
  claim found.words() == prefixes(walk.levels[depth].branches)

  branches = walk.levels[depth].branches
  unfold are_levels(automaton, query, walk.nodes, walk.targets, walk.levels)
  prove every i, branch in branches { found.words()[i] == branch.prefix } by {
    prefix_is_spelled(automaton, query, walk.nodes, walk.targets, walk.levels, i)
  }
}

proof fn prefix_is_spelled(
  automaton: Automaton,
  query: Query,
  nodes: [u64],
  targets: [u64],
  levels: [Level],
  index: Int,
) {
  spec depth = levels.size - 1

  require are_levels(automaton, query, nodes, targets, levels),
    depth >= 0,
    0 <= index < levels[depth].branches.size
  decreases levels.size

  claim spelling(automaton.bytes, nodes, levels[1..], index) == levels[depth].branches[index].prefix
  claim is_path(automaton, nodes, levels[1..], index)

  if depth > 0 {
    prefix_is_spelled(
      automaton,
      query,
      nodes,
      targets,
      levels[..depth],
      parent_of(nodes[levels[depth].start + index]),
    )
  }
}

// Writing past the last level's end changes none of the levels.
proof fn levels_stay(
  automaton: Automaton,
  query: Query,
  before: Walk,
  nodes: [u64],
  targets: [u64],
  levels: [Level],
) {
  require are_levels(automaton, query, before.nodes, before.targets, levels)

  spec end = if levels.last() is some(last) { Int(last.end) } else { 0 }

  require nodes.size >= before.nodes.size, targets.size >= before.targets.size
  require every i in 0..min(end, before.nodes.size) { nodes[i] == before.nodes[i] }
  require every i in 0..min(end, before.targets.size) { targets[i] == before.targets[i] }
  decreases levels.size

  claim are_levels(automaton, query, nodes, targets, levels)

  if levels.size > 0 {
    levels_stay(automaton, query, before, nodes, targets, levels[..levels.size - 1])
  }
}

proof fn level_moves_on(
  automaton: Automaton,
  query: Query,
  nodes: [u64],
  targets: [u64],
  before: [Level],
  after: [Level],
  followed: Int,
) {
  spec depth = before.size - 1
  spec last = before[depth]

  require are_levels(automaton, query, nodes, targets, before), 0 <= depth < query.letters.size
  require 0 <= followed <= last.end - last.next
  require identical(after, before.with_item_at(depth, Level { ..last, next: last.next + followed }))

  spec first = last.next - last.start
  claim are_levels(automaton, query, nodes, targets, after)
  claim 0 <= first
    and first + followed <= last.branches.size
    and pending(automaton, query, before)
      == words_below(automaton, query, last.branches[first..first + followed])
        + pending(automaton, query, after)
}

// The node is for an arc that has passed the filter at this position.
spec fn is_child(
  automaton: Automaton,
  query: Query,
  parents: [Branch],
  position: Size,
  node: u64,
) -> Bool {
  opaque

  position < query.letters.size
    and parents.get(parent_of(node)) is some(parent)
    and parent.prefix.size == position
    and continues(automaton, query, node, parent_of(node), parent.prefix)
    and is_wanted(automaton, query.filter_at(position), is_marked(node), offset_of(node))
}

spec fn can_walk(automaton: Automaton) -> Bool {
  automaton.is_sound(automaton.words_from(0)) and automaton.end + window < 1 << 48
}

// The arcs that are found in the next few states have all of those states' words.
proof fn states_are_followed(automaton: Automaton, query: Query, walk: Walk, followed: Int) {
  spec depth = walk.levels.size - 1
  spec last = walk.levels[depth]

  require can_walk(automaton), walk.is_valid(automaton, query), 0 <= depth < query.letters.size
  require 0 <= followed <= last.end - last.next
  decreases followed

  spec first = last.next - last.start
  spec found =
    wanted_in_all(automaton, query.filter_at(depth), walk.targets[last.next..last.next + followed])
  claim 0 <= first
    and first + followed <= last.branches.size
    and last.end <= walk.targets.size
    and (every node in found { is_child(automaton, query, last.branches, depth, node) })
    and words_below(automaton, query, children(automaton, last.branches, found))
      == words_below(automaton, query, last.branches[first..first + followed])

  unfold are_levels(automaton, query, walk.nodes, walk.targets, walk.levels)
  if followed == 0 { return }

  states_are_followed(automaton, query, walk, followed - 1)
  (branch, state) = (last.branches[first + followed - 1], walk.targets[last.next + followed - 1])
  earlier = wanted_in_all(
    automaton,
    query.filter_at(depth),
    walk.targets[last.next..last.next + followed - 1],
  )
  own = wanted_from(automaton, query.filter_at(depth), state)
  arcs_are_followed(automaton, query, last.branches, first + followed - 1, state)
  unfold words_after(automaton, query, branch)
  children_join(automaton, query, last.branches, earlier, own)
}

proof fn children_join(
  automaton: Automaton,
  query: Query,
  parents: [Branch],
  some_nodes: [u64],
  more: [u64],
) {
  claim words_below(automaton, query, children(automaton, parents, some_nodes + more))
    == words_below(automaton, query, children(automaton, parents, some_nodes))
      + words_below(automaton, query, children(automaton, parents, more))
}

proof fn arcs_are_followed(
  automaton: Automaton,
  query: Query,
  parents: [Branch],
  index: Int,
  node: u64,
) {
  spec prefix = parents[index].prefix

  require can_walk(automaton), 0 <= index < parents.size, prefix.size < query.letters.size
  require continues(automaton, query, node, index, prefix)
  decreases max(automaton.end - offset_of(node), 0)

  spec filter = query.filter_at(prefix.size)
  spec found = wanted_from(automaton, filter, node)
  claim every own in found { is_child(automaton, query, parents, prefix.size, own) }
  claim words_below(automaton, query, children(automaton, parents, found))
    == matches_from(automaton, query, offset_of(node), prefix)

  at = offset_of(node)
  unfold continues(automaton, query, node, index, prefix)
  size = automaton.next(at) - at
  next = node +% u64(size)
  later: [u64] = if automaton.is_last(at) { [] } else { wanted_from(automaton, filter, next) }
  unfold wanted_from(automaton, filter, node)
  unfold matches_from(automaton, query, at, prefix)
  if not automaton.is_last(at) {
    automata.one_arc_per_letter(automaton, at)
    passes_over_arc(automaton, filter, node, size)
    moves_on(node, size)
    numbering.next_is_in_state(automaton, numbering.state_after(automaton, prefix), at)
    unfold continues(automaton, query, next, index, prefix)
    arcs_are_followed(automaton, query, parents, index, next)
  }

  if is_wanted(automaton, filter, is_marked(node), at) {
    unfold is_child(automaton, query, parents, prefix.size, node)
    wanted_arc_leads_on(automaton, query, prefix, at)
    unfold child(automaton, parents, node)
    unfold words_after(automaton, query, child(automaton, parents, node))
    unfold matches_through(automaton, query, at, prefix)
    prove words_after(automaton, query, child(automaton, parents, node))
      == matches_through(automaton, query, at, prefix)
    prove found == [node] + later
    children_join(automaton, query, parents, [node], later)
  } else {
    other_arc_has_no_match(automaton, query, prefix, at)
    prove found == later
  }
}

proof fn passes_over_arc(automaton: Automaton, filter: Filter, node: u64, distance: Int) {
  spec at = offset_of(node)

  require automaton.starts_arc(at),
    0 < distance,
    at + distance <= automaton.next(at) < automaton.end
  decreases distance

  claim wanted_from(automaton, filter, node +% 1)
    == wanted_from(automaton, filter, node +% u64(distance))

  if distance == 1 { return }

  automata.arcs_adjoin(automaton, at)
  passes_over_arc(automaton, filter, node, distance - 1)
  moves_on(node, distance - 1)
}

proof fn prefix_grows(query: Query, prefix: [u8], letter: u8) {
  claim query.allows(prefix + [letter])
    == (query.allows(prefix)
      and has_bit32(query.letters.get(prefix.size) else 0, Int(letter) - 'a'))
  claim query.has_mark(prefix + [letter])
    == (query.has_mark(prefix)
      or has_bit32(query.marked.get(prefix.size) else 0, Int(letter) - 'a'))
}

// What the filter asks of an arc's letter.
proof fn letter_is_filtered(automaton: Automaton, query: Query, prefix: [u8], at: Int) {
  require automaton.starts_arc(at), prefix.size < query.letters.size, query.allows(prefix)

  spec word = extended(automaton, prefix, at)
  claim is_wanted(automaton, query.filter_at(prefix.size), query.has_mark(prefix), at)
    == (query.allows(word)
      and (query.has_mark(word) or word.size < query.marked.size)
      and lengths.hint(automaton, at) & lengths.bit_for(query.letters.size - prefix.size) != 0)
}

proof fn wanted_arc_leads_on(automaton: Automaton, query: Query, prefix: [u8], at: Int) {
  require can_walk(automaton), prefix.size < query.letters.size, query.allows(prefix)
  require is_wanted(automaton, query.filter_at(prefix.size), query.has_mark(prefix), at)

  spec word = extended(automaton, prefix, at)
  claim query.allows(word) and automaton.target(at) > at
  claim if word.size < query.letters.size {
    automaton.starts_arc(automaton.target(at))
  } else {
    automaton.ends_word(at) and query.fits(word)
  }

  letter_is_filtered(automaton, query, prefix, at)
  lengths.tells_of_a_word(automaton, at, query.letters.size - prefix.size)
}

proof fn other_arc_has_no_match(automaton: Automaton, query: Query, prefix: [u8], at: Int) {
  require can_walk(automaton),
    automaton.starts_arc(at),
    prefix.size < query.letters.size,
    query.allows(prefix)
  require not is_wanted(automaton, query.filter_at(prefix.size), query.has_mark(prefix), at)
  claim matches_through(automaton, query, at, prefix).size == 0

  if matches_through(automaton, query, at, prefix).first() is some(word) {
    has_match_through(automaton, query, at, prefix, word)
    letter_is_filtered(automaton, query, prefix, at)
    lengths.hides_no_word(automaton, at, word[prefix.size..])
  }
}

proof fn level_is_added(
  automaton: Automaton,
  query: Query,
  nodes: [u64],
  targets: [u64],
  levels: [Level],
  level: Level,
) {
  spec depth = levels.size - 1
  spec parents = levels[depth].branches

  require can_walk(automaton),
    are_levels(automaton, query, nodes, targets, levels),
    0 <= depth < query.letters.size
  require level.start == levels[depth].end,
    level.next == level.start,
    level.start <= level.end <= nodes.size

  spec found = nodes[level.start..level.end]

  require identical(level.branches, children(automaton, parents, found))
  require every node in found { is_child(automaton, query, parents, depth, node) }
  require if depth + 1 < query.letters.size {
    level.end <= targets.size and every i, node in found {
      is_target(automaton, query.marked.get(depth) else 0, node, i, targets[level.start + i])
    }
  }

  claim are_levels(automaton, query, nodes, targets, levels + [level])
  claim pending(automaton, query, levels + [level])
    == words_below(automaton, query, level.branches) + pending(automaton, query, levels)

  prove every i, branch in level.branches {
    parent_of(found[i]) < parents.size
      and branch.prefix.size == depth + 1
      and branch.prefix
        == parents[parent_of(found[i])].prefix + [letter_for(automaton.bytes, found[i])]
      and numbering.ends_with_arc(automaton, branch.prefix, offset_of(found[i]))
      and (depth + 1 == query.letters.size
        or offset_of(targets[level.start + i]) == branch.state
          and continues(automaton, query, targets[level.start + i], i, branch.prefix))
  } by {
    child_is_branch(
      automaton,
      query,
      parents,
      depth,
      found[i],
      i,
      targets.get(level.start + i) else 0,
    )
  }
}

proof fn child_is_branch(
  automaton: Automaton,
  query: Query,
  parents: [Branch],
  position: Size,
  node: u64,
  index: Int,
  target: u64,
) {
  require can_walk(automaton), is_child(automaton, query, parents, position, node)

  spec branch = child(automaton, parents, node)
  claim parent_of(node) < parents.size
    and branch.prefix.size == position + 1
    and branch.prefix == parents[parent_of(node)].prefix + [letter_for(automaton.bytes, node)]
    and numbering.ends_with_arc(automaton, branch.prefix, offset_of(node))
  claim if position + 1 < query.letters.size
      and is_target(automaton, query.marked.get(position) else 0, node, index, target) {
    offset_of(target) == branch.state and continues(automaton, query, target, index, branch.prefix)
  }

  unfold is_child(automaton, query, parents, position, node)
  (prefix, at) = (parents[parent_of(node)].prefix, offset_of(node))
  automata.reads_letter(automaton, at)
  wanted_arc_leads_on(automaton, query, prefix, at)
  numbering.arc_is_taken(automaton, prefix, at)
  prefix_grows(query, prefix, u8('a' + automaton.letter(at)))
}
