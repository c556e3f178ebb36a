// What each stage of reading a word list knows.
part of words

spec fn are_codes(text: [u8]) -> Bool {
  every code in text { code < codes }
}

// Each piece between two cuts ends with a line feed.
spec fn are_cuts(text: [u8], cuts: [Int]) -> Bool {
  cuts.size > 0
    and cuts[0] == 0
    and (every cut in cuts { 0 <= cut <= text.size })
    and every k in 1..cuts.size { cuts[k - 1] < cuts[k] and text[cuts[k] - 1] == '\n' }
}

spec fn lies_between(piece: Piece, from: Int, to: Int) -> Bool {
  every j, bound in piece.bounds {
    from <= bound <= to and every i in 0..j { piece.bounds[i] <= bound }
  }
}

// The pieces are in order, and their part of the text has been spelled in codes.
spec fn are_pieces(text: [u8], pieces: [Piece]) -> Bool {
  every i, piece in pieces {
    lies_between(piece, if i == 0 { 0 } else { pieces[i - 1].bounds[group_count] }, text.size)
      and every at in 0..piece.bounds[group_count] { text[at] < codes }
  }
}

spec fn rise_to(positions: [Size], end: Int) -> Bool {
  (every position in positions { position < end })
    and every i in 1..positions.size { positions[i - 1] < positions[i] }
}

// A group that starts here has room for its words, and for what's moved along with its last one.
spec fn has_room(start: Int, size: Int, total: Int) -> Bool {
  start >= 0 and start + size + (if size > 0 { move_size } else { 0 }) <= total
}

// How many bytes a group gets from the first so many words.
spec fn bytes_in(spelled: [u8], edges: [Size], group: Int, words: Int) -> Int {
  decreases max(words, 0)
  claim result >= 0

  if words <= 0 or 2 * words > edges.size { return 0 }
  (start, end) = (edges[2 * words - 2], edges[2 * words - 1])
  is_own = start < end < spelled.size and group == Int(spelled[start]) * codes + spelled[start + 1]
  bytes_in(spelled, edges, group, words - 1) + if is_own { end - start + 1 } else { 0 }
}

proof fn groups_only_grow(spelled: [u8], edges: [Size], group: Int, fewer: Int, words: Int) {
  require 0 <= fewer <= words <= edges.size / 2
  decreases words
  claim bytes_in(spelled, edges, group, fewer) <= bytes_in(spelled, edges, group, words)

  if fewer < words { groups_only_grow(spelled, edges, group, fewer, words - 1) }
}

spec fn is_padded(text: [u8]) -> Bool {
  are_codes(text)
    and text.size >= padding
    and every at in text.size - padding..text.size { text[at] == 0 }
}

// Each key has the offset of a letter.
spec fn are_keys(text: [u8], keys: [u64], offset_mask: u64) -> Bool {
  every key in keys {
    (key & offset_mask) + padding < text.size and text[Int(key & offset_mask)] != 0
  }
}
