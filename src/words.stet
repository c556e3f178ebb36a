// Reads a word list, and gives its words back in order, without ever listing them one by one.
//
// The text is cut into pieces, which are each rewritten in place so that the words with the same
// first two letters lie together. Such a group is small enough to sort in one core's cache.
must not panic

part proofs/words

import masks
import parallel
import sorted/numbers
import ./patterns { alphabet_size }
import ./scores { Score }

pub table Mistake | message: Str {
  not_a_word      | "a word can have only the letters A to Z"
  bad_score       | "a semicolon has to be followed by a score from 0 to 100"
  no_word         | "a score has to follow a word"
}

pub data BadLine { number: Int, mistake: Mistake }

// Here a word is spelled with 1 for a, 2 for b and so on, and a zero follows it.
const codes = alphabet_size + 1

// The groups are numbered in alphabetical order. A word of one letter has a group to itself.
pub const group_count = codes * codes

// A scratch list ends with this many zeros, so that a vector can be loaded at any of its words.
const padding = 64

pub type WordList {
  text: List<u8>,
  pieces: List<Piece>,
  scores: List<PieceScores>,
  pub readonly count: Size,  // with any repeats
}
  claim are_pieces(@text, @pieces) and @scores.size == @pieces.size

// Where in the text each of a piece's groups starts, and then where the last one ends.
data Piece { bounds: List<Size>, count: Size } where bounds.size == group_count + 1

// For each of a piece's groups, this has a word's score for each byte that the word takes there. It
// has no groups if none of the piece's lines has a score.
type PieceScores = List<List<Score>>

// Reads a word in either case, and perhaps its score, from each line that isn't blank.
pub fn parse_list(take text: List<u8>, piece_size: Size = 1 << 18) -> WordList {
  require piece_size > 0
  claim never panics
  claim terminates

  if text.last() != '\n' { text.push('\n') }

  cuts = cuts_between_lines(text, piece_size)
  piece_scores = parallel.filled_by(cuts.size - 1, i => read_lines(text, cuts[i], cuts[i + 1]))
  pieces = regroup_all(edit text, cuts)

  var count: Size = 0
  for i, piece in pieces {
    invariant count <= cuts[i]

    count += piece.count
  }

  WordList { text, pieces, scores: piece_scores, count }
}

fn cuts_between_lines(text: [u8], piece_size: Size) -> List<Int> {
  require piece_size > 0, text.last() == '\n'
  claim are_cuts(text, result)

  var cuts: List<Int> = [0], cut = 0
  while cut < text.size {
    decreases text.size - cut

    cut = min(cut + piece_size, text.size) - 1
    cut += text[cut..].find_or_end('\n') + 1
    cuts.push(cut)
  }

  cuts
}

fn regroup_all(edit text: [u8], cuts: [Int]) -> List<Piece> {
  proved require are_cuts(text, cuts)
  claim are_pieces(text, result) and result.size == cuts.size - 1
  claim every i, piece in result { piece.count <= cuts[i + 1] - cuts[i] }

  parallel.map_parts(edit text, cuts, (i, edit piece) => {
    invariant every at in 0..cuts[i] { text[at] < codes }
    invariant every at in cuts[i]..text.size { text[at] == (old text)[at] }

    regroup(edit piece, cuts[i])
  })
}

// Checks a piece's lines, and returns their scores.
fn read_lines(text: [u8], from: Size, to: Size) -> PieceScores {
  require from < to <= text.size

  if has_only_letters_and_line_ends(text[from..to]) { return [] }

  has_scores = text[from..to].has(';')
  var by_group = List.filled(if has_scores { group_count } else { 0 }, List<Score>())
  for index, line in text[from..to].lines() {
    (word, score) = parse_line(line) catch mistake {
      fail BadLine { number: text[..from].count(byte => byte == '\n') + index + 1, mistake }
    }

    if has_scores and word.size > 0 { by_group[group_of(word)].grow_by(word.size + 1, score) }
  }

  by_group
}

// A blank line's word is empty.
inline fn parse_line(line: [u8]) -> ([u8], Score) {
  trimmed = line.trim()
  if trimmed.all(byte => is_letter(byte)) { return (trimmed, scores.unrated) }

  (before, some(after)) = trimmed.cut(';') else fail Mistake.not_a_word
  score = scores.parse(after.trim()) else fail Mistake.bad_score
  word = before.trim()
  if word.is_empty() { fail Mistake.no_word }
  if not word.all(byte => is_letter(byte)) { fail Mistake.not_a_word }
  (word, score)
}

inline fn group_of(word: [u8]) -> Int {
  require word.size > 0

  Int(code_for(word[0])) * codes + if word.size > 1 { code_for(word[1]) } else { 0 }
}

inline fn is_letter(byte: u8) -> Bool { (byte | 0x20) -% 'a' < alphabet_size }

// The last byte is known to be a line feed.
simd fn has_only_letters_and_line_ends(piece: [u8]) -> Bool {
  var others: u8 = 0
  for i in 0..piece.size - 1 {
    is_line_end = (piece[i] == '\n') | ((piece[i] == '\r') & (piece[i + 1] == '\n'))
    others |= u8(not (is_letter(piece[i]) | is_line_end))
  }

  others == 0
}

// A word of up to this many bytes is moved in one step, along with whatever follows it.
const move_size = 16

// The piece starts at `offset` in the text, and its lines have been checked.
simd fn regroup(edit piece: [u8], offset: Size) -> Piece {
  require offset + piece.size <= 1 << 48, piece.last() == '\n'
  claim lies_between(result, offset, offset + piece.size) and result.count <= piece.size
  claim are_codes(piece)

  // The piece is cleared as it's read, so that what's left after its last group is codes too.
  var spelled = List.filled(piece.size + padding, u8(0))
  edit letters = spelled[..piece.size]
  for i, edit byte in piece {
    invariant every at in 0..i { piece[at] == 0 and letters[at] == code_for((old piece)[at]) }
    invariant every at in i..piece.size { piece[at] == (old piece)[at] }

    letters[i] = code_for(replace(edit byte, 0))
  }

  edges = edges_of(spelled)
  var sizes = [0; group_count]
  add_up_sizes(spelled, edges, edit sizes)

  var ends = [0; group_count], total = 0
  for group, size in sizes {
    invariant 0 <= total <= group * (piece.size + move_size)
    invariant every done in 0..group { has_room(ends[done], sizes[done], total) }

    ends[group] = total
    total += size + Int(size > 0) * move_size
  }

  grouped = move_words(spelled, edges, total, edit ends)
  var bounds: List<Size> = [offset], at = 0
  for group, size in sizes {
    invariant at == sizes[..group].sum() and at >= 0 and are_codes(piece)
    invariant bounds.size == group + 1 and bounds[0] == offset
    invariant every j in 0..bounds.size {
      bounds[j] <= offset + at and every i in 0..j { bounds[i] <= bounds[j] }
    }

    prove sizes[..group + 1].sum() <= sizes.sum()
    piece[at..at + size].copy_from(grouped[ends[group] - size..ends[group]])
    at += size
    bounds.push(offset + at)
  }

  Piece { bounds, count: edges.size / 2 }
}

inline fn code_for(byte: u8) -> u8 {
  if is_letter(byte) { byte & 31 } else { 0 }
}

// Each word's start is followed by its end.
inline fn edges_of(spelled: [u8]) -> List<Size> {
  spec size = spelled.size - padding
  proved require size > 0, every at in size - 1..spelled.size { spelled[at] == 0 }
  claim rise_to(result, size) and result.size <= size

  var edges = List<Size>(), after_letter: u64 = 0
  for number in 0..(spelled.size - padding).ceil_div(64) {
    invariant after_letter <= 1

    first = 64 * number
    row = spelled[first..first + 64]
    are_letters = masks.bitmask_x64(k => row[k] != 0)
    changes = are_letters ^ ((are_letters <<% 1) | after_letter)

    push_set_bits(edit edges, first, changes, proof_only(min(size - first, 64)))
    after_letter = are_letters >> 63
  }

  edges
}

inline fn push_set_bits(edit positions: List<Size>, first: Size, bits: u64, width: ProofOnly<Int>) {
  proved require first < 1 << 48, 0 < width <= 64, every k in width..64 { not has_bit(bits, k) }
  proved require rise_to(positions, first), positions.size <= first
  claim rise_to(positions, first + width) and positions.size <= first + width

  var left = bits
  spec var seen = 0
  while left != 0 {
    invariant 0 <= seen <= width
      and rise_to(positions, first + seen)
      and positions.size <= first + seen
    invariant every k in 0..64 {
      if has_bit(left, k) { seen <= k < width }
    }

    decreases left

    spec seen = masks.first_set_bit(left) + 1
    positions.push(first + masks.first_set_bit(left))
    left = masks.clear_first_set_bit(left)
  }
}

// Adds up how many bytes each group's words take.
inline fn add_up_sizes(spelled: [u8], edges: [Size], edit sizes: [Int; group_count]) {
  proved require are_codes(spelled), rise_to(edges, spelled.size - padding), spelled.size > padding
  proved require sizes.sum() == 0, every size in sizes { size == 0 }
  claim every group, size in sizes {
    size == bytes_in(spelled, edges, group, edges.size / 2) and size <= spelled.size - padding
  }

  claim sizes.sum() <= spelled.size - padding

  for word in 0..edges.size / 2 {
    spec done = if word == 0 { 0 } else { edges[2 * word - 1] + 1 }

    invariant every group, size in sizes {
      size == bytes_in(spelled, edges, group, word) and size <= done
    }

    invariant sizes.sum() <= done

    sizes[group_at(spelled, edges[2 * word])] += edges[2 * word + 1] - edges[2 * word] + 1
  }
}

// Copies each word to its group's end, and moves that on.
inline fn move_words(
  spelled: [u8],
  edges: [Size],
  total: Int,
  edit ends: [Int; group_count],
) -> List<u8> {
  proved require are_codes(spelled), rise_to(edges, spelled.size - padding), 0 <= total < 1 << 60
  proved require every group, end in ends {
    has_room(end, bytes_in(spelled, edges, group, edges.size / 2), total)
  }

  claim result.size == total and are_codes(result)
  claim every group, end in ends {
    end == (old ends)[group] + bytes_in(spelled, edges, group, edges.size / 2)
  }

  var grouped = List.filled(total, u8(0))
  for word in 0..edges.size / 2 {
    invariant every group, end in ends {
      end == (old ends)[group] + bytes_in(spelled, edges, group, word)
    }

    (start, size) = (edges[2 * word], edges[2 * word + 1] - edges[2 * word] + 1)
    own_group = group_at(spelled, start)
    proof groups_only_grow(spelled, edges, own_group, word + 1, edges.size / 2)
    edit end = ends[own_group]
    if size <= move_size {
      grouped[end..end + move_size].copy_from(spelled[start..start + move_size])
    } else {
      grouped[end..end + size].copy_from(spelled[start..start + size])
    }

    end += size
  }

  grouped
}

inline fn group_at(spelled: [u8], start: Size) -> Int {
  require start + 2 <= spelled.size
  claim result == Int(spelled[start]) * codes + spelled[start + 1]

  pair = spelled.load_le16(start)
  Int(pair & 0xff) * codes + Int(pair >> 8)
}

// Returns the letters that a group's words begin with, counting from 0 for a.
pub fn letters_of(group: Size) -> (u8, u8?) {
  require codes <= group < group_count

  (u8(group / codes - 1), u8.of(group % codes - 1))
}

// How many bytes the group's words take.
pub fn WordList.group_size(self, group: Size) -> Size {
  require group < group_count
  claim result <= @text.size

  var size: Size = 0
  for i, piece in @pieces {
    invariant size <= if i == 0 { 0 } else { @pieces[i - 1].bounds[group_count] }

    size += piece.bounds[group + 1] - piece.bounds[group]
  }

  size
}

// One group's words, in order. Each key has a word's offset in the bits of `offset_mask`, and above
// them the letters that follow its first two. A word's score is at its offset too, unless no word
// has one.
pub type Group { text: List<u8>, scores: List<Score>, keys: List<u64>, offset_mask: u64 }
  claim is_padded(@text) and are_keys(@text, @keys, @offset_mask)
  claim @scores.size == 0 or @scores.size + padding >= @text.size

pub simd fn WordList.sorted_group(self, group: Size) -> Group {
  require group < group_count
  claim never panics
  claim terminates

  var text = List<u8>(), group_scores = List<Score>()
  text.reserve(@group_size(group) + padding)
  for i, piece in @pieces {
    if @scores[i].get(group) is some(own) {
      group_scores.grow_to(text.size, scores.unrated)
      group_scores.extend(own)
    }

    text.extend(@text[piece.bounds[group]..piece.bounds[group + 1]])
  }

  size = text.size
  text.grow_by(padding, 0)
  if not group_scores.is_empty() { group_scores.grow_to(size, scores.unrated) }

  offset_mask = mask_for(size)
  var keys = List<u64>(), after_letter: u64 = 0
  for first in 0..size by 64 {
    row = text[first..first + 64]
    are_letters = masks.bitmask_x64(k => row[k] != 0)
    var starts = are_letters & ~((are_letters <<% 1) | after_letter)
    after_letter = are_letters >> 63
    while starts != 0 {
      invariant every k in 0..64 {
        if has_bit(starts, k) { has_bit(are_letters, k) }
      }

      decreases starts

      start = first + masks.first_set_bit(starts)
      starts = masks.clear_first_set_bit(starts)
      key = key_for(squeeze(text.load_be64(start + 2)), u64(start), offset_mask)
      keys.push(key)
    }
  }

  if not keys.is_sorted() { numbers.sort_u64s(edit keys) }

  // A key may run on into the next word, but only after a zero that has decided its order.
  var tie_start = 0
  for i in 1..=keys.size {
    invariant are_keys(text, keys, offset_mask)

    if i < keys.size and keys[i] ^ keys[i - 1] <= offset_mask { continue }
    if i - tie_start > 1 { sort_by_spelling(edit keys[tie_start..i], text, offset_mask) }
    tie_start = i
  }

  Group { text, scores: group_scores, keys, offset_mask }
}

fn mask_for(size: Size) -> u64 {
  claim size <= result and result & (result +% 1) == 0

  (u64(1) << size.bit_width()) - 1
}

inline fn key_for(letters: u64, offset: u64, offset_mask: u64) -> u64 {
  claim if offset <= offset_mask and offset_mask & (offset_mask +% 1) == 0 {
    result & offset_mask == offset
  }

  (letters & ~offset_mask) | offset
}

// Packs eight letters into the top 40 bits.
inline fn squeeze(letters: u64) -> u64 {
  pairs = (letters & 0x001f_001f_001f_001f) | ((letters & 0x1f00_1f00_1f00_1f00) >> 3)
  fours = (pairs & 0x0000_03ff_0000_03ff) | ((pairs & 0x03ff_0000_03ff_0000) >> 6)
  ((fours & 0xf_ffff) << 24) | ((fours & 0xf_ffff_0000_0000) << 12)
}

fn sort_by_spelling(edit keys: [u64], text: [u8], offset_mask: u64) {
  proved require are_keys(text, keys, offset_mask)
  claim are_keys(text, keys, offset_mask)

  keys.sort_by(key => text[Int(key & offset_mask)..].cut(0).0)
}

// A word in a group's text. The last word shares no letters with a next one.
pub data Spelling { start: Size, size: Size, shared_with_next: Size, score: Score }

// Some of a group's words. Each is one or more of the letters a to z.
pub type Slab { pub readonly text: [u8], pub readonly spellings: List<Spelling> }
  claim every spelling in @spellings { is_word(@text, spelling) }

spec fn is_word(text: [u8], word: Spelling) -> Bool {
  word.size > 0
    and word.shared_with_next <= word.size
    and word.start + word.size < text.size
    and (every at in word.start..word.start + word.size { 1 <= text[at] <= 26 })
    and text[word.start + word.size] == 0
}

// How many words it has, with any repeats.
pub fn Group.size(self) -> Size { @keys.size }

// Returns the different words among so many from the first, in order.
pub simd fn Group.slab(self, first: Size, count: Size) -> Slab {
  claim never panics
  claim terminates

  var spellings = List<Spelling>()
  spellings.reserve(count)
  for i in first..min(first + count, @keys.size) {
    start = Int(@keys[i] & @offset_mask)
    next = if i + 1 < @keys.size { Int(@keys[i + 1] & @offset_mask) } else { @text.size - padding }
    shared_with_next = match_size(@text, start, next)
    if @text[start + shared_with_next] != @text[next + shared_with_next] {
      score = if @scores.is_empty() { scores.unrated } else { @last_score(i) }
      spelling = Spelling { start, size: match_size(@text, start, start), shared_with_next, score }
      spellings.push(spelling)
    }
  }

  Slab { text: @text, spellings }
}

// Returns the score on a word's last line, given the last of its keys. The text is in the list's
// order, but a word's keys needn't be, since each may run on into the word after.
inline fn Group.last_score(self, last_key: Size) -> Score {
  proved require last_key < @keys.size, @scores.size > 0

  var latest = Int(@keys[last_key] & @offset_mask)
  for key in reverse @keys[..last_key] {
    start = Int(key & @offset_mask)
    same = match_size(@text, start, latest)
    if @text[start + same] != @text[latest + same] { break }

    latest = max(latest, start)
  }

  @scores[latest]
}

// Returns how many letters the words at these offsets begin with in common.
inline fn match_size(text: [u8], first: Size, second: Size) -> Size {
  proved require is_padded(text), max(first, second) + padding <= text.size
  claim max(first, second) + result + padding <= text.size
  claim every at in first..first + result {
    text[at] != 0 and text[at] == text[at - first + second]
  }

  claim text[first + result] == 0 or text[first + result] != text[second + result]

  var size: Size = 0
  loop {
    invariant max(first, second) + size + padding <= text.size
    invariant every at in first..first + size {
      text[at] != 0 and text[at] == text[at - first + second]
    }

    decreases text.size - size

    (ours, theirs) =
      (text[first + size..first + size + 32], text[second + size..second + size + 32])
    stops = masks.bitmask_x32(k => (ours[k] != theirs[k]) | (ours[k] == 0))
    spec same = min(stops.trailing_zeros(), 32)

    prove same == 0 or text[first + size + same - 1] != 0 and text[second + size + same - 1] != 0
    if stops != 0 { return size + stops.trailing_zeros() }

    size += 32
  }
}
