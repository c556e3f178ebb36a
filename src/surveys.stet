// Sums up the words that fit a slot's pattern and score enough. They're found by walking the
// dictionary, and aren't kept unless they're few.
import ./dictionary { Dictionary }
import ./patterns { Letters, alphabet_size }
import ./scores { Score }
import ./shortlists { Shortlist, Sifter }
import ./walks { Query, Walk }

// How many words have each letter at some position.
pub type Uses = [u32; alphabet_size]

type Detail = few(Shortlist) | many(List<Uses>)

pub type Survey {
  pub readonly count: Size,
  pub readonly letters: List<Letters>,  // those that at least one word has, at each position
  detail: Detail,
}
  // A sift relies on this, to leave out the positions that haven't narrowed.
  claim if @detail is :few(words) {
    @count == words.count and (@count == 0 or words.has_letters(@letters))
  }

fn Survey.of_few(take words: Shortlist, length: Size) -> Survey {
  Survey { count: words.count, letters: words.letters(length), detail: :few(words) }
}

fn Survey.of_many(take uses: List<Uses>) -> Survey {
  letters = uses.map(counts => {
    var used: Letters = 0
    for letter, count in counts { used |= u32(count > 0) << letter }
    used
  })

  Survey { count: uses_of(patterns.any_letter, uses[0]), letters, detail: :many(uses) }
}

fn uses_of(letters: Letters, uses: Uses) -> Size {
  var sum: Size = 0
  for letter, count in uses { sum += Int(count) * Int((letters >> letter) & 1) }
  sum
}

pub fn Survey.uses_at(self, position: Size) -> Uses {
  match @detail {
    :few(words) => words.uses_at(position)
    :many(uses) => uses[position]
  }
}

fn Survey.memory(self) -> Size {
  overhead = 200 + 8 * @letters.size
  match @detail {
    :few(words) => overhead + words.memory()
    :many(uses) => overhead + 4 * alphabet_size * uses.size
  }
}

pub data Limits {
  // No more candidates than this are kept for a slot.
  shortlist: Size = 4096,
  // About this many bytes are used to remember walks, and a quarter as many for sifted lists.
  memory: Size = 16 << 20,
  // A smaller automaton is walked on one core.
  parallel_size: Size = 1 << 16,
}

// Where a search gets its words, the least that they may score, and what it may spend to find them.
pub data Source { dictionary: read Dictionary, min_score: Score, limits: Limits = Limits {} }

fn Source.query(self, pattern: [Letters]) -> Query { Query.of(pattern, @min_score) }

// A backtracking search meets the same patterns again and again, so this remembers recent answers.
// When the newer half is full, the older is forgotten, apart from what was asked for since.
type Memory {
  newer: Map<List<Letters>, Frozen<Survey>> = Map(),
  older: Map<List<Letters>, Frozen<Survey>> = Map(),
  newer_size: Size = 0,
}

inline fn Memory.recall(
  edit self,
  pattern: [Letters],
  room: Size,
  make: fn() -> Survey,
) -> Frozen<Survey> {
  if @newer.get(pattern) is some(known) { return known }

  survey = if @older.get(pattern) is some(known) { copy known } else { Frozen.of(make()) }
  if 2 * @newer_size >= room {
    swap(edit @newer, edit @older)
    @newer.clear()
    @newer_size = 0
  }

  @newer[pattern] = survey
  @newer_size += survey.memory()
  survey
}

const part_count = 4

// It's quicker to sift a list this short than to look it up.
const max_unremembered = 200

pub type Surveyor {
  source: Source,
  walked: Memory = Memory {},  // These cost far more, so the sifted ones mustn't push them out.
  sifted: Memory = Memory {},
  parts: List<Part> = List.filled(part_count, Part {}),
  sifter: Sifter = Sifter {},
}

pub fn Surveyor.new(source: Source) -> Surveyor { Surveyor { source } }

pub fn Surveyor.survey(edit self, pattern: [Letters]) -> Frozen<Survey> {
  source = @source
  edit parts = @parts[..]
  @walked.recall(pattern, source.limits.memory, () => {
    plan = Plan { keeps: source.limits.shortlist, tallies: true }
    source.walk(source.query(pattern), plan, [], edit parts)
  })
}

// Surveys a word that the setter wrote in full, whatever it scores. The word is always kept, and
// its survey is never remembered, so it's never walked for again or given to another slot.
pub fn Surveyor.survey_written(edit self, pattern: [Letters]) -> Frozen<Survey> {
  plan = Plan { keeps: 1, tallies: false }
  Frozen.of(@source.walk(Query.of(pattern, min_score: 0), plan, [], edit @parts))
}

// Visits a list of a survey's words, in no particular order.
pub inline fn Surveyor.with_words(self, survey: Survey, visit: fn(Shortlist)) {
  if survey.detail is :few(words) { return visit(words) }

  var part = Part {}
  plan = Plan { keeps: survey.count, tallies: false }
  part.run(@source.dictionary, @source.query(survey.letters), plan)
  visit(Shortlist.of([part.words[..]], survey.letters.size))
}

// Returns the survey for a pattern that allows only some of an earlier survey's letters.
pub fn Surveyor.narrow(edit self, wider: Survey, pattern: [Letters]) -> Frozen<Survey> {
  source = @source
  match wider.detail {
    :few(words) => {
      edit sifter = @sifter
      if words.count <= max_unremembered {
        return Frozen.of(sift(words, wider.letters, pattern, edit sifter))
      }

      @sifted.recall(
        pattern,
        source.limits.memory / 4,
        () => sift(words, wider.letters, pattern, edit sifter),
      )
    }
    :many(uses) => {
      if @anchor_for(wider, uses, pattern) is some(anchor) { return @narrow(anchor, pattern) }

      edit parts = @parts[..]
      @walked.recall(
        pattern,
        source.limits.memory,
        () => source.walk_again(wider, uses, pattern, edit parts),
      )
    }
  }
}

// A slot is often given the same letter at some position, among different choices at the others.
// Unless that's near the start, each walk would be long. So if few words have the letter there,
// this finds those, which can be remembered and sifted each time.
fn Surveyor.anchor_for(
  edit self,
  wider: Survey,
  uses: [Uses],
  pattern: [Letters],
) -> Frozen<Survey>? {
  shortlist = @source.limits.shortlist
  position = try pattern.find_where(letters => letters.count_ones() == 1)
  if position < 3 or uses_of(pattern[position], uses[position]) > shortlist { return none }

  var anchor = List.filled(pattern.size, patterns.any_letter)
  blank_uses = @survey(anchor).uses_at(position)
  if uses_of(pattern[position], blank_uses) > shortlist { anchor = wider.letters }
  anchor[position] = pattern[position]
  @survey(anchor)
}

fn sift(words: Shortlist, wider: [Letters], pattern: [Letters], edit sifter: Sifter) -> Survey {
  proved require words.count == 0 or words.has_letters(wider)
  claim result.detail is :few(kept) and kept.is_sifted(words, pattern)

  var letters = copy wider
  fewer = words.sift(pattern, edit letters, edit sifter)
  Survey { count: fewer.count, letters, detail: :few(fewer) }
}

// Walks for the pattern's words, or for those that it has lost since the wider survey.
fn Source.walk_again(
  self,
  wider: Survey,
  uses: [Uses],
  pattern: [Letters],
  edit parts: [Part],
) -> Survey {
  var dropped = List.filled_by(pattern.size, at => wider.letters[at] & ~pattern[at])
  while dropped.last() == 0 { dropped.pop() }

  losses = List.filled_by(dropped.size, at => uses_of(dropped[at], uses[at]))
  (at_least, at_most) = (wider.count - losses.sum(), wider.count - (losses.max() else 0))
  shortlist = @limits.shortlist
  if at_least <= shortlist or 2 * at_least < wider.count {
    plan = Plan {
      keeps: if at_least <= shortlist { shortlist } else { 0 },
      tallies: at_most > shortlist,
    }

    return @walk(@query(pattern), plan, uses, edit parts)
  }

  // Most of the words still fit, so it's quicker to find the others.
  query = Query { letters: wider.letters, marked: dropped, min_score: @min_score }
  lost = @walk(query, Plan { keeps: 0, tallies: true }, uses, edit parts)
  var left = copy uses
  for position, edit counts in left {
    for letter, count in lost.uses_at(position) { counts[letter] -= count }
  }

  Survey.of_many(left)
}

// How many words a walk may keep, and whether it tallies them in case there are more.
data Plan { keeps: Size, tallies: Bool }

// One core's share of a walk.
type Part {
  walk: Walk = Walk(),
  count: Size = 0,
  words: List<List<u64>> = [],
  uses: List<Uses> = [],
}

// A word's first two letters leave so little of the automaton that, if they're known, sharing out
// the walk isn't worth waking the other cores.
const last_position_to_split = 1

// Divides the walk among the cores by its first letter that isn't known. `likely` are the uses in a
// wider survey, if there is one.
fn Source.walk(self, query: Query, plan: Plan, likely: [Uses], edit all_parts: [Part]) -> Survey {
  split_at = query.letters.find_where(letters => letters.count_ones() > 1) else 0
  shares = if @dictionary.end < @limits.parallel_size or split_at > last_position_to_split {
    [query.letters[split_at]].list()
  } else {
    share_out(query.letters[split_at], likely.get(split_at) else [1; alphabet_size])
  }

  edit parts = all_parts[..shares.size]
  parts.parallel_each((i, edit part) => {
    var letters = copy query.letters
    letters[split_at] = shares[i]
    part.run(@dictionary, Query { ..query, letters }, plan)
  })

  if parts.sum(part => Int(part.count)) <= plan.keeps {
    length = query.letters.size
    return Survey.of_few(Shortlist.of(parts.map(part => part.words[..]), length), length)
  }

  var uses = copy parts[0].uses
  for part in parts[1..] {
    for position, edit counts in uses {
      for letter, count in part.uses[position] { counts[letter] += count }
    }
  }

  Survey.of_many(uses)
}

// Deals out the letters, with the most used first, each to the part that has least to do.
fn share_out(letters: Letters, uses: Uses) -> List<Letters> {
  var order =
    List.filled_by(alphabet_size, letter => letter).filter(letter => (letters >> letter) & 1 == 1)
  order.sort_by(letter => -Int(uses[letter]))

  var shares = List.filled(order.size.clamp(1, part_count), Letters(0))
  var loads = List.filled(shares.size, 0)
  for letter in order {
    part = loads.find_min_by(load => load) else never
    shares[part] |= u32(1) << letter
    loads[part] += Int(uses[letter])
  }

  shares
}

fn Part.run(edit self, dictionary: Dictionary, query: Query, plan: Plan) {
  var count: Size = 0
  var words = List.filled(walks.plane_count(query.letters.size), List<u64>())
  var uses = List.filled(if plan.tallies { query.letters.size } else { 0 }, [u32(0); alphabet_size])
  var spelled = List<u64>()
  @walk.run(dictionary, query, found => {
    count += found.count
    if plan.tallies { found.tally(edit uses) }
    if count > plan.keeps { return }

    spelled.grow_to(words.size * found.count, 0)
    found.spell(edit spelled, 0, found.count)
    for plane, edit own in words { own.extend(spelled.chunk(plane, found.count)) }
  })

  (@count, @words, @uses) = (count, words, uses)
}
