// Matches many patterns of one length in a single walk, for the words that might fit any of them.
// Each block of words that it finds gets a row of bits for each known letter that some pattern has,
// and a pattern's matches are the bits that all of its rows have.
import masks
import ./dictionary { Dictionary }
import ./patterns { Letters, alphabet_size }
import ./walks { Query, Walk, letters_per_plane }

const lanes = 16
const block_size = 64 * lanes

// A bit for each word of a block.
type Row = [u64; lanes]

// One of a pattern's known letters.
data Clue { position: Size, letter: u8 }

// Pattern i's clues are those that `clue_numbers` gives, from `clue_starts[i]` to the next start.
pub type Sieve {
  letters: List<Letters>,  // those that any of the patterns allows
  clues: List<Clue> = [],
  clues_by_position: List<Size> = [],
  clue_numbers: List<Size> = [],
  clue_starts: List<Size> = [0],
}

// The patterns have to be valid.
pub fn Sieve.of(texts: [[u8]]) -> Sieve {
  length = texts[0].size
  var sieve = Sieve { letters: List.filled(length, 0) }
  var numbers = List.filled(length * alphabet_size, Size(0))  // These count from 1.
  for text in texts {
    for position, symbol in text {
      letters = patterns.letters_for(symbol) else panic("not a pattern")
      sieve.letters[position] |= letters
      if letters == patterns.any_letter { continue }

      letter = letters.trailing_zeros()
      edit number = numbers[position * alphabet_size + letter]
      if number == 0 {
        sieve.clues.push(Clue { position, letter: u8(letter) })
        number = sieve.clues.size
      }

      sieve.clue_numbers.push(number - 1)
    }

    sieve.clue_starts.push(sieve.clue_numbers.size)
  }

  sieve.clues_by_position = List.filled_by(sieve.clues.size, number => Size(number))
  sieve.clues_by_position.sort_by_int(number => sieve.clues[number].position)
  sieve
}

// Returns how many words fit each pattern.
pub fn Sieve.counts(self, dictionary: Dictionary) -> List<Size> {
  var counts = List.filled(@clue_starts.size - 1, Size(0))
  @each_block(dictionary, block => @count_block(block, edit counts))
  counts
}

// A word is written in steps of this many bytes, so each pattern's words need as many to spare.
pub const slack = 16

// Writes each word that fits pattern i, after a space, at `ends[i]`, and moves that on.
pub fn Sieve.write_words(self, dictionary: Dictionary, edit out: [u8], edit ends: [Size]) {
  var spaced = List<u8>()
  @each_block(dictionary, block => @write_block(block, edit spaced, edit out, edit ends))
}

// Some words, as a walk spells them, and a row for each clue.
data Block { planes: [u64], stride: Size, count: Size, rows: [Row] }

inline fn Sieve.each_block(self, dictionary: Dictionary, visit: fn(Block)) {
  stride = block_size + walks.max_found(@letters.size)
  plane_count = walks.plane_count(@letters.size)
  var planes = List.filled(plane_count * stride, u64(0)), waiting: Size = 0
  var rows = List.filled(@clues.size, [u64(0); lanes]), walk = Walk()
  walk.run(dictionary, Query.of(@letters), found => {
    found.spell(edit planes, waiting, stride)
    waiting += found.count
    if waiting < block_size { return }

    var first: Size = 0
    while waiting >= block_size {
      @fill_rows(planes[first..], stride, edit rows)
      visit(Block { planes: planes[first..], stride, count: block_size, rows })
      (first, waiting) = (first + block_size, waiting - block_size)
    }

    for plane in 0..plane_count {
      planes.copy_items(plane * stride + first, plane * stride, waiting)
    }
  })

  if waiting > 0 {
    @fill_rows(planes, stride, edit rows)
    visit(Block { planes, stride, count: waiting, rows })
  }
}

simd fn Sieve.fill_rows(self, planes: [u64], stride: Size, edit rows: [Row]) {
  var column = [u8(0); block_size], position = -1
  for number in @clues_by_position {
    clue = @clues[number]
    if clue.position != position {
      position = clue.position
      plane = planes[position / letters_per_plane * stride..][..block_size]
      shift = 8 * (clue.position % letters_per_plane)
      for i in 0..block_size { column[i] = u8.wrap(plane[i] >> shift) }
    }

    edit row = rows[number]
    for lane in 0..lanes {
      row[lane] = masks.bitmask_x64(k => column[64 * lane + k] == clue.letter)
    }
  }
}

// A block that isn't full has leftover letters after its words.
fn Block.present(self) -> Row {
  var row = [u64(0); lanes]
  for lane in 0..lanes {
    count = @count - 64 * lane
    row[lane] = if count >= 64 { u64.max_value() } else { (u64(1) << max(count, 0)) - 1 }
  }

  row
}

inline fn Sieve.matches(self, pattern: Size, rows: [Row], present: Row) -> Row {
  var matches = present
  for number in @clue_numbers[@clue_starts[pattern]..@clue_starts[pattern + 1]] {
    row = rows[number]
    for k in 0..lanes { matches[k] &= row[k] }
  }

  matches
}

simd fn Sieve.count_block(self, block: Block, edit counts: [Size]) {
  present = block.present()
  for pattern, edit count in counts {
    matches = @matches(pattern, block.rows, present)
    var sum: u64 = 0
    for k in 0..lanes { sum +%= u64(matches[k].count_ones()) }
    count += Int(sum)
  }
}

simd fn Sieve.write_block(
  self,
  block: Block,
  edit spaced: List<u8>,
  edit out: [u8],
  edit ends: [Size],
) {
  size = 1 + @letters.size
  room = size.round_up(slack)
  spaced.grow_to(block.count * room + 1, 0)
  for plane in 0..walks.plane_count(@letters.size) {
    for i, letters in block.planes[plane * block.stride..][..block.count] {
      spaced.store_le64(i * room + 1 + plane * letters_per_plane, letters + 0x6161_6161_6161_6161)
    }
  }

  for i in 0..block.count { spaced[i * room] = ' ' }

  present = block.present()
  for pattern, edit end in ends {
    matches = @matches(pattern, block.rows, present)
    var busy_lanes: u64 = 0, at: Int = end
    for k in 0..lanes { busy_lanes |= u64(matches[k] != 0) << k }
    while busy_lanes != 0 {
      lane = masks.first_set_bit(busy_lanes)
      busy_lanes = masks.clear_first_set_bit(busy_lanes)
      var left = matches[lane]
      while left != 0 {
        from = (64 * lane + masks.first_set_bit(left)) * room
        left = masks.clear_first_set_bit(left)
        out[at..at + slack].copy_from(spaced[from..from + slack])
        if room > slack { out[at..at + size].copy_from(spaced[from..from + size]) }
        at += size
      }
    }

    end = at
  }
}
