// The encoding of one arc of the automaton, in 1 to 8 bytes. Read as a little-endian number, from
// its lowest bit up, it has:
//
//   5 bits    the letter, with 0 for a
//   1 bit     whether a word ends with this letter
//   1 bit     whether this is the last arc of its state
//   n+1 bits  n zeros and then a one, where n is how many bytes follow the first
//   7n bits   the address
//
// The address's lowest bit is the anchor, and the rest is a distance in bytes. So an arc takes one
// byte if its target comes right after it, two if it's within 63 bytes, and three within 8,191.
must not panic

pub const max_size = 8

// An arc's head is its letter and its two flags.
pub const head_bits = 7
pub const head_mask: u64 = 0x7f
const letter_mask: u64 = 0x1f
pub const ends_word_bit: u64 = 0x20
pub const is_last_bit: u64 = 0x40

// No more than seven zeros give an arc's size, so a one is put after those before they're counted.
const size_stop: u64 = 1 << (max_size - 1)

pub type Distance = Int where 0 <= it < 1 << 48

// A distance is measured forward from the end of the arc, or backward from the end of the
// automaton, where the commonest endings are.
pub type Anchor = after_arc | before_end

pub data Arc {
  letter: u8 where it < 32,  // A damaged file can have 26 to 31, which aren't letters.
  ends_word: Bool,
  is_last: Bool,
  anchor: Anchor,
  distance: Distance,
}

pub type ArcSize = Int where 1 <= it <= max_size

// Returns the arc's bytes as a little-endian number, and how many of them there are.
pub fn encode(arc: Arc) -> (u64, ArcSize) {
  address = (u64(arc.distance) << 1) | u64(arc.anchor is :before_end)
  flags = (u64(arc.ends_word) * ends_word_bit) | (u64(arc.is_last) * is_last_bit)
  join(u64(arc.letter) | flags, address)
}

// The same, for a caller that has the head and the address already.
pub inline fn join(head: u64, address: u64) -> (u64, ArcSize) {
  require address < 1 << 49

  extra = (address.bit_width() + 6) / 7
  (head | ((u64(1) << head_bits) << extra) | (address <<% (8 + extra)), 1 + extra)
}

// Reads the arc that's in the lowest bytes, without a branch, and returns its size too.
pub inline fn decode(bytes: u64) -> (Arc, ArcSize) {
  extra = ((bytes >> head_bits) | size_stop).trailing_zeros()
  address = (bytes >> (8 + extra)) & ((u64(1) << (7 * extra)) - 1)
  arc = Arc {
    letter: u8(bytes & letter_mask),
    ends_word: bytes & ends_word_bit != 0,
    is_last: bytes & is_last_bit != 0,
    anchor: if address & 1 == 0 { :after_arc } else { :before_end },
    distance: Int(address >> 1),
  }

  (arc, 1 + extra)
}

// Returns the offset that the arc in the lowest bytes leads to, where `at` is its own offset and
// `end` is the automaton's. One that points before the start wraps around. It has no guard, so a
// loop over a row of arcs is vectorized.
pub inline fn target(bytes: u64, at: u64, end: u64) -> u64 {
  claim result == u64.wrap(decoded_target(bytes, at, end))

  extra = ((bytes >> head_bits) | size_stop).trailing_zeros() & 7
  address = (bytes >> (8 + extra)) & ((u64(1) << (8 * extra - extra)) - 1)
  if address & 1 == 0 { at +% u64(1 + extra) +% (address >> 1) } else { end -% (address >> 1) }
}

pub spec fn decoded_target(bytes: u64, at: Int, end: Int) -> Int {
  (arc, size) = decode(bytes)
  if arc.anchor is :after_arc { at + size + arc.distance } else { end - arc.distance }
}

// Every arc reads back as it was written, whatever bytes come after it.
pub proof fn reads_back(arc: Arc, later_bytes: u64) {
  claim decode(followed_by(encode(arc), later_bytes)) == (arc, encode(arc).1)

  spec size = encode(arc).1
  spec decoded = decode(followed_by(encode(arc), later_bytes))
  prove decoded.1 == size by { cases size }
  prove decoded.0.letter == arc.letter by { cases size }
  prove decoded.0.ends_word == arc.ends_word by { cases size }
  prove decoded.0.is_last == arc.is_last by { cases size }
  prove decoded.0.anchor == arc.anchor by { cases size }
  prove decoded.0.distance == arc.distance by { cases size }
}

// Only the first `size` bytes of an encoding are written to the file.
fn followed_by(encoded: (u64, ArcSize), later_bytes: u64) -> u64 {
  (bytes, size) = encoded
  kept = u64.max_value() >> (64 - 8 * size)
  (bytes & kept) | (later_bytes & ~kept)
}

// A nearer target never takes more bytes than a farther one.
pub proof fn nearer_is_no_larger(arc: Arc, farther: Distance) {
  require arc.distance <= farther
  claim encode(arc).1 <= encode(Arc { ..arc, distance: farther }).1
}
