// Matches many patterns of one length in a single walk, for the words that might fit any of them.
// Each block of words that it finds gets a row of bits for each known letter that some pattern has,
// and a pattern's matches are the bits that all of its rows have.
import masks
import ./dictionary { Dictionary }
import ./patterns { Letters, Pattern, alphabet_size }
import ./scores { Score }
import ./walks { Query, Walk, letters_per_plane }

const lanes = 16
const block_size = 64 * lanes

// A bit for each word of a block.
type Row = [u64; lanes]

// One of a pattern's known letters.
data Clue { position: Size, letter: u8 }

// Pattern i's clues are those that `clue_numbers` gives, from `clue_starts[i]` to the next start.
pub type Sieve {
  letters: List<Letters>,  // those that any of the patterns allows
  min_score: Score,
  clues: List<Clue> = [],
  clues_by_position: List<Size> = [],
  clue_numbers: List<Size> = [],
  clue_starts: List<Size> = [0],
}

pub fn Sieve.of(team: [Pattern], min_score: Score) -> Sieve {
  require team.size > 0, team.all(pattern => pattern.text.size == team[0].text.size)

  length = team[0].text.size
  var sieve = Sieve { letters: List.filled(length, 0), min_score }
  for pattern in team {
    for position in 0..length { sieve.letters[position] |= pattern.letters_at(position) }
  }

  var numbers = List.filled(length * alphabet_size, Size(0))  // These count from 1.
  for pattern in team {
    for position in 0..length {
      // A blank isn't a clue, and nor is a letter that the walk will insist on.
      letters = pattern.letters_at(position)
      if letters == sieve.letters[position] { continue }

      letter = letters.trailing_zeros()
      edit number = numbers[position * alphabet_size + letter]
      if number == 0 {
        sieve.clues.push(Clue { position, letter: u8(letter) })
        number = sieve.clues.size
      }

      sieve.clue_numbers.push(number - 1)
    }

    sieve.clue_starts.push(sieve.clue_numbers.size)
  }

  sieve.clues_by_position = List.filled_by(sieve.clues.size, number => Size(number))
  sieve.clues_by_position.sort_by_int(number => sieve.clues[number].position)
  sieve
}

// Returns how many words fit each pattern.
pub fn Sieve.counts(self, dictionary: Dictionary) -> List<Size> {
  var counts = List.filled(@clue_starts.size - 1, Size(0))
  @each_block(dictionary, with_scores: false, block => @count_block(block, edit counts))
  counts
}

// The words that fit some patterns. Most that fit one also fit others, so each is spelled once, and
// a pattern has about a byte for each of its own.
pub type Answers {
  word_size: Size,  // with the space before it, and any score
  with_scores: Bool,
  words: List<u8> = [],
  trails: List<Trail>,
  memory: Size = 0,
}

// The words are divided into pages. Each byte of a trail is the number of a word on the current
// page, counting from 1, or else 0 to turn the page.
data Trail { bytes: List<u8> = [], count: Size = 0 }

const page_size = 255

// A word is copied in one step of this many bytes, so both ends need as many to spare.
const slack = 16

// A score such as ;60 is padded with zeros to this size, until it's written.
const score_size = 4

// Answers that outgrow their room are dropped, and all that's left is how many words fit each
// pattern.
pub type Outcome = kept(Answers) | counted(counts: List<Size>, word_size: Size)

pub fn Sieve.answer(self, dictionary: Dictionary, room: Size, with_scores: Bool) -> Outcome {
  trails = List.filled(@clue_starts.size - 1, Trail {})
  word_size = 1 + @letters.size + if with_scores { score_size } else { 0 }
  var outcome = Outcome.kept(Answers { word_size, with_scores, trails })
  @each_block(dictionary, with_scores, block => match edit outcome {
    :kept(answers) => {
      answers.add(self, block)
      if answers.memory > room {
        outcome = :counted(answers.trails.map(trail => trail.count), word_size)
      }
    }
    :counted(counts, _) => @count_block(block, edit counts)
  })

  if edit outcome is :kept(answers) { answers.words.grow_by(slack, 0) }
  outcome
}

// Some words, as a walk spells them, and a row for each clue. Any scores are in one more plane.
data Block { planes: [u64], stride: Size, count: Size, rows: [Row] }

inline fn Sieve.each_block<E>(
  self,
  dictionary: Dictionary,
  with_scores: Bool,
  visit: fn(Block) fails E,
) {
  // A walk finds fewer long words at a time, and their blocks are smaller too.
  max_found = walks.max_found(@letters.size)
  capacity = min(block_size, max_found)
  (stride, score_plane) = (capacity + max_found, walks.plane_count(@letters.size))
  plane_count = score_plane + Int(with_scores)
  var planes = List.filled(plane_count * stride, u64(0)), waiting: Size = 0
  var rows = List.filled(@clues.size, [u64(0); lanes]), walk = Walk()
  walk.run(dictionary, Query.of(@letters, @min_score), found => {
    found.spell(edit planes, waiting, stride)
    if with_scores {
      for word in 0..found.count {
        planes[score_plane * stride + waiting + word] = u64(found.score(word))
      }
    }

    waiting += found.count
    if waiting < capacity { return }

    var first: Size = 0
    while waiting >= capacity {
      @fill_rows(planes[first..], stride, capacity, edit rows)
      visit(Block { planes: planes[first..], stride, count: capacity, rows })
      (first, waiting) = (first + capacity, waiting - capacity)
    }

    for plane in 0..plane_count {
      planes.copy_items(plane * stride + first, plane * stride, waiting)
    }
  })

  if waiting > 0 {
    @fill_rows(planes, stride, waiting, edit rows)
    visit(Block { planes, stride, count: waiting, rows })
  }
}

simd fn Sieve.fill_rows(self, planes: [u64], stride: Size, count: Size, edit rows: [Row]) {
  require count <= block_size

  var column = [u8(0); block_size], position = -1
  for number in @clues_by_position {
    clue = @clues[number]
    if clue.position != position {
      position = clue.position
      plane = planes[position / letters_per_plane * stride..][..count]
      shift = 8 * (clue.position % letters_per_plane)
      for i in 0..count { column[i] = u8.wrap(plane[i] >> shift) }
    }

    edit row = rows[number]
    for lane in 0..lanes {
      row[lane] = masks.bitmask_x64(k => column[64 * lane + k] == clue.letter)
    }
  }
}

// A block that isn't full has bits to spare in each row.
fn Block.present(self) -> Row {
  var row = [u64(0); lanes]
  for lane in 0..lanes {
    count = @count - 64 * lane
    row[lane] = if count >= 64 { u64.max_value() } else { (u64(1) << max(count, 0)) - 1 }
  }

  row
}

inline fn Sieve.matches(self, pattern: Size, rows: [Row], present: Row) -> Row {
  var matches = present
  for number in @clue_numbers[@clue_starts[pattern]..@clue_starts[pattern + 1]] {
    row = rows[number]
    for k in 0..lanes { matches[k] &= row[k] }
  }

  matches
}

simd fn Sieve.count_block(self, block: Block, edit counts: [Size]) {
  present = block.present()
  for pattern, edit count in counts { count += count_bits(@matches(pattern, block.rows, present)) }
}

// The words of a block that fit at least one pattern.
inline fn Sieve.wanted(self, rows: [Row], present: Row) -> Row {
  var wanted = [u64(0); lanes]
  for pattern in 0..@clue_starts.size - 1 {
    matches = @matches(pattern, rows, present)
    for k in 0..lanes { wanted[k] |= matches[k] }
  }

  wanted
}

simd fn Answers.add(edit self, sieve: Sieve, block: Block) {
  present = block.present()
  wanted = sieve.wanted(block.rows, present)
  places = Places.of(wanted, @words.size / @word_size)
  each_set_bit(wanted, word => @add_word(block, word, sieve.letters.size))

  for pattern, edit trail in @trails {
    matches = sieve.matches(pattern, block.rows, present)
    count = count_bits(matches)
    if count == 0 { continue }

    size_before = trail.bytes.size
    trail.extend(matches, count, places)
    @memory += trail.bytes.size - size_before
  }
}

// Spells one of a block's words, after a space.
inline fn Answers.add_word(edit self, block: Block, word: Size, length: Size) {
  start = @words.size
  @words.push(' ')
  for plane in 0..walks.plane_count(length) {
    @words.put_le64(block.planes[plane * block.stride + word] + 0x6161_6161_6161_6161)
  }

  @words.truncate(start + 1 + length)
  if @with_scores {
    @add_score(block.planes[walks.plane_count(length) * block.stride + word])
  }

  @memory += @word_size
}

inline fn Answers.add_score(edit self, score: u64) {
  end = @words.size + score_size
  @words.push(';')
  @words.extend_number(Int(score), 10)
  @words.grow_to(end, 0)
}

// For each wanted word of a block, its page, counting from `first_page`, and its number there.
data Places {
  first_page: Size,
  last_page: Size,
  pages: [u8; block_size] = [0; block_size],
  numbers: [u8; block_size] = [0; block_size],
}

inline fn Places.of(wanted: Row, earlier_words: Size) -> Places {
  first_page = earlier_words / page_size
  var places = Places { first_page, last_page: first_page }, word_count = earlier_words
  each_set_bit(wanted, word => {
    places.last_page = word_count / page_size
    places.pages[word] = u8(places.last_page - first_page)
    places.numbers[word] = u8(word_count % page_size + 1)
    word_count += 1
  })

  places
}

inline fn Trail.extend(edit self, matches: Row, count: Size, places: Places) {
  // Before a match come the earlier ones, and a zero for each earlier page.
  @bytes.grow_to(@count + count + places.last_page, 0)
  edit bytes = @bytes[@count + places.first_page..]
  var earlier: Size = 0
  each_set_bit(matches, word => {
    bytes[earlier + places.pages[word]] = places.numbers[word]
    earlier += 1
  })

  @count += count
}

inline fn count_bits(row: Row) -> Size {
  var sum: u64 = 0
  for k in 0..lanes { sum += u64(row[k].count_ones()) }
  Int(sum)
}

inline fn each_set_bit(row: Row, visit: fn(Size)) {
  var busy_lanes: u64 = 0
  for k in 0..lanes { busy_lanes |= u64(row[k] != 0) << k }
  while busy_lanes != 0 {
    lane = masks.first_set_bit(busy_lanes)
    busy_lanes = masks.clear_first_set_bit(busy_lanes)
    var left = row[lane]
    while left != 0 {
      visit(64 * lane + masks.first_set_bit(left))
      left = masks.clear_first_set_bit(left)
    }
  }
}

// The most bytes that `write` adds. It adds fewer if a score has under three digits.
pub fn Answers.max_size_of(self, pattern: Size) -> Size { @trails[pattern].count * @word_size }

// Adds each word that fits the pattern, after a space.
pub simd fn Answers.write(self, pattern: Size, edit out: List<u8>) {
  start = out.size
  var to: Size = start
  out.grow_by(@max_size_of(pattern) + slack, 0)
  edit bytes = out[..]
  size = @word_size
  var page: Size = 0
  for number in @trails[pattern].bytes {
    is_turn = Int(number == 0)
    from = (page + Int(number) - 1 + is_turn) * size
    bytes[to..to + slack].copy_from(@words[from..from + slack])
    if size > slack and number > 0 { bytes[to..to + size].copy_from(@words[from..from + size]) }
    to += size & (is_turn - 1)
    page += page_size & -is_turn
  }

  if @with_scores { to = start + drop_zeros(edit bytes[start..to]) }
  out.truncate(to)
}

// Moves the other bytes to the front, and returns how many there are.
fn drop_zeros(edit bytes: [u8]) -> Size {
  var size: Size = 0
  for at in 0..bytes.size {
    bytes[size] = bytes[at]
    size += Int(bytes[at] != 0)
  }

  size
}
