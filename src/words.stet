// Reads a word list, and gives its words back in order, without ever listing them one by one.
//
// The text is cut into pieces, which are each rewritten in place so that the words with the same
// first two letters lie together. Such a group is small enough to sort in one core's cache.
import masks
import parallel
import sorted/numbers
import ./patterns { alphabet_size }

pub type NotAWord { pub line_number: Int }

// Here a word is spelled with 1 for a, 2 for b and so on, and a zero follows it.
const codes = alphabet_size + 1

// The groups are numbered in alphabetical order. A word of one letter has a group to itself.
pub const group_count = codes * codes

// A scratch list ends with this many zeros, so that a vector can be loaded at any of its words.
const padding = 64

pub type WordList {
  text: List<u8>,
  pieces: List<Piece>,
  pub readonly count: Size,  // with any repeats
}

// Where in the text each of a piece's groups starts, and then where the last one ends.
data Piece { bounds: List<Size>, count: Size }

// Reads a word in either case from each line that isn't blank.
pub fn parse_list(take text: List<u8>, piece_size: Size = 1 << 18) -> WordList {
  require piece_size > 0

  if not text.ends_with("\n") { text.push('\n') }

  var cuts: List<Int> = [0], cut = 0
  while cut < text.size {
    cut = min(cut + piece_size, text.size) - 1
    cut += text[cut..].find_or_end('\n') + 1
    cuts.push(cut)
  }

  parallel.each_index(cuts.size - 1, i => check_lines(text, cuts[i], cuts[i + 1]))
  pieces = parallel.map_parts(edit text, cuts, (i, edit piece) => regroup(edit piece, cuts[i]))
  count = pieces.sum(piece => Int(piece.count))
  WordList { text, pieces, count }
}

fn check_lines(text: [u8], from: Size, to: Size) {
  if has_only_letters_and_line_ends(text[from..to]) { return }

  for index, line in text[from..to].lines() {
    if not line.trim().all(byte => is_letter(byte)) {
      fail NotAWord { line_number: text[..from].count(byte => byte == '\n') + index + 1 }
    }
  }
}

inline fn is_letter(byte: u8) -> Bool { (byte | 0x20) -% 'a' < alphabet_size }

// The last byte is known to be a line feed.
simd fn has_only_letters_and_line_ends(piece: [u8]) -> Bool {
  var others: u8 = 0
  for i in 0..piece.size - 1 {
    is_line_end = (piece[i] == '\n') | ((piece[i] == '\r') & (piece[i + 1] == '\n'))
    others |= u8(not (is_letter(piece[i]) | is_line_end))
  }

  others == 0
}

// A word of up to this many bytes is moved in one step, along with whatever follows it.
const move_size = 16

// The piece starts at `offset` in the text, and its lines have been checked.
simd fn regroup(edit piece: [u8], offset: Size) -> Piece {
  var spelled = List.filled(piece.size + padding, u8(0))
  edit letters = spelled[..piece.size]
  for i, byte in piece {
    letters[i] = if byte >= 'A' { byte & 31 } else { 0 }
  }

  // Each word's start is followed by its end.
  var edges = List<Size>(), after_letter: u64 = 0
  for first in 0..piece.size by 64 {
    row = spelled[first..first + 64]
    are_letters = masks.bitmask_x64(k => row[k] != 0)
    push_set_bits(edit edges, first, are_letters ^ ((are_letters <<% 1) | after_letter))
    after_letter = are_letters >> 63
  }

  var sizes = [0; group_count]
  for i in 0..edges.size - 1 by 2 {
    sizes[group_at(spelled, edges[i])] += edges[i + 1] - edges[i] + 1
  }

  var ends = [0; group_count], total = 0
  for group, size in sizes {
    ends[group] = total
    total += size + Int(size > 0) * move_size
  }

  var grouped = List.filled(total, u8(0))
  for i in 0..edges.size - 1 by 2 {
    (start, size) = (edges[i], edges[i + 1] - edges[i] + 1)
    edit end = ends[group_at(spelled, start)]
    if size <= move_size {
      grouped[end..end + move_size].copy_from(spelled[start..start + move_size])
    } else {
      grouped[end..end + size].copy_from(spelled[start..start + size])
    }

    end += size
  }

  var bounds: List<Size> = [offset], at = 0
  for group, size in sizes {
    piece[at..at + size].copy_from(grouped[ends[group] - size..ends[group]])
    at += size
    bounds.push(offset + at)
  }

  Piece { bounds, count: edges.size / 2 }
}

inline fn group_at(spelled: [u8], start: Size) -> Int {
  pair = spelled.load_le16(start)
  Int(pair & 0xff) * codes + Int(pair >> 8)
}

inline fn push_set_bits(edit positions: List<Size>, first: Size, bits: u64) {
  var left = bits
  while left != 0 {
    positions.push(first + masks.first_set_bit(left))
    left = masks.clear_first_set_bit(left)
  }
}

// Returns the letters that a group's words begin with, counting from 0 for a.
pub fn letters_of(group: Size) -> (u8, u8?) { (u8(group / codes - 1), u8.of(group % codes - 1)) }

// How many bytes the group's words take.
pub fn WordList.group_size(self, group: Size) -> Size {
  @pieces.sum(piece => piece.bounds[group + 1] - piece.bounds[group])
}

// One group's words, in order. Each key has a word's offset in the bits of `offset_mask`, and above
// them the letters that follow its first two.
pub type Group { pub readonly text: List<u8>, keys: List<u64>, offset_mask: u64 }

pub simd fn WordList.sorted_group(self, group: Size) -> Group {
  size = @group_size(group)
  var text = List<u8>()
  text.reserve(size + padding)
  for piece in @pieces {
    text.extend(@text[piece.bounds[group]..piece.bounds[group + 1]])
  }

  text.grow_by(padding, 0)

  offset_mask = (u64(1) << size.bit_width()) - 1
  var keys = List<u64>(), after_letter: u64 = 0
  for first in 0..size by 64 {
    row = text[first..first + 64]
    are_letters = masks.bitmask_x64(k => row[k] != 0)
    var starts = are_letters & ~((are_letters <<% 1) | after_letter)
    after_letter = are_letters >> 63
    while starts != 0 {
      start = first + masks.first_set_bit(starts)
      starts = masks.clear_first_set_bit(starts)
      keys.push((squeeze(text.load_be64(start + 2)) & ~offset_mask) | u64(start))
    }
  }

  if not keys.is_sorted() { numbers.sort_u64s(edit keys) }

  // A key may run on into the next word, but only after a zero that has decided its order.
  var tie_start = 0
  for i in 1..=keys.size {
    if i < keys.size and keys[i] ^ keys[i - 1] <= offset_mask { continue }
    if i - tie_start > 1 { sort_by_spelling(edit keys[tie_start..i], text, offset_mask) }
    tie_start = i
  }

  Group { text, keys, offset_mask }
}

// Packs eight letters into the top 40 bits.
inline fn squeeze(letters: u64) -> u64 {
  pairs = (letters & 0x001f_001f_001f_001f) | ((letters & 0x1f00_1f00_1f00_1f00) >> 3)
  fours = (pairs & 0x0000_03ff_0000_03ff) | ((pairs & 0x03ff_0000_03ff_0000) >> 6)
  ((fours & 0xf_ffff) << 24) | ((fours & 0xf_ffff_0000_0000) << 12)
}

fn sort_by_spelling(edit keys: [u64], text: [u8], offset_mask: u64) {
  keys.sort_by(key => text[Int(key & offset_mask)..].cut(0).0)
}

// A word in a group's text. The last word shares no letters with a next one.
pub data Spelling { start: Size, size: Size, shared_with_next: Size }

// Visits the different words in order, some at a time.
pub inline fn Group.each_slab(self, slab_size: Size, visit: fn([Spelling])) {
  require slab_size > 0

  var slab = List<Spelling>()
  for first in 0..@keys.size by slab_size {
    @spell(first, min(first + slab_size, @keys.size), edit slab)
    visit(slab)
  }
}

simd fn Group.spell(self, from: Size, to: Size, edit slab: List<Spelling>) {
  slab.clear()
  for i in from..to {
    start = Int(@keys[i] & @offset_mask)
    next = if i + 1 < @keys.size { Int(@keys[i + 1] & @offset_mask) } else { @text.size - padding }
    shared_with_next = match_size(@text, start, next)
    if @text[start + shared_with_next] != @text[next + shared_with_next] {
      slab.push(Spelling { start, size: match_size(@text, start, start), shared_with_next })
    }
  }
}

// Returns how many letters the words at these offsets begin with in common.
inline fn match_size(text: [u8], first: Size, second: Size) -> Size {
  var size: Size = 0
  loop {
    (ours, theirs) =
      (text[first + size..first + size + 32], text[second + size..second + size + 32])
    stops = masks.bitmask_x32(k => (ours[k] != theirs[k]) | (ours[k] == 0))
    if stops != 0 { return size + stops.trailing_zeros() }
    size += 32
  }
}
