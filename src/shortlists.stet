// The candidates that a walk found for a slot, once they're few. As the slot's pattern narrows,
// they're sifted, which is much quicker than another walk.
part proofs/shortlists

import masks
import ./patterns { Letters, alphabet_size }
import ./walks { letters_per_plane }

const lanes = 8

// Word i's first eight letters are at `planes[i]`, its next eight at `planes[count + i]`, and so
// on. A row of spare numbers follows the last plane.
pub type Shortlist { pub readonly count: Size, planes: List<u64> }

pub fn Shortlist.empty() -> Shortlist { Shortlist { count: 0, planes: [] } }

// Joins lists of words of this length, each of which has a list for each plane.
pub fn Shortlist.of(parts: [[List<u64>]], length: Size) -> Shortlist {
  count = parts.sum(part => Int(part[0].size))
  var planes = List<u64>()
  planes.reserve_exact(count * walks.plane_count(length) + lanes)
  for plane in 0..walks.plane_count(length) {
    for part in parts { planes.extend(part[plane]) }
  }

  planes.grow_by(lanes, 0)
  Shortlist { count, planes }
}

pub fn Shortlist.memory(self) -> Size { 8 * @planes.size }

// This counts from 0 for a.
pub inline fn Shortlist.letter(self, word: Size, position: Size) -> u8 {
  claim result == @letter_of(word, position)

  u8((@planes[position / letters_per_plane * @count + word] >> shift_for(position)) & 31)
}

pub spec fn Shortlist.letter_of(self, word: Int, position: Int) -> Int {
  opaque

  claim 0 <= result < 32

  letter_in(
    @plane_of(word, position.floor_div(letters_per_plane)),
    position.floor_mod(letters_per_plane),
  )
}

pub spec fn Shortlist.fits(self, word: Int, pattern: [Letters]) -> Bool {
  every position, allowed in pattern { has_bit32(allowed, @letter_of(word, position)) }
}

// These are just the letters that some word has at each position.
pub spec fn Shortlist.has_letters(self, letters: [Letters]) -> Bool {
  every position, own in letters { @has_at(position, own, @count) }
}

spec fn Shortlist.has_at(self, position: Int, letters: Letters, word_count: Int) -> Bool {
  opaque

  every letter in 0..32 {
    has_bit32(letters, letter) == any word in 0..word_count { @letter_of(word, position) == letter }
  }
}

// It has just those of the other's words that fit the pattern, in the same order.
pub spec fn Shortlist.is_sifted(self, wider: Shortlist, pattern: [Letters]) -> Bool {
  fitting = wider.fitting(pattern, wider.count)
  @count == fitting.size and every i, word in fitting {
    every position in 0..pattern.size { @letter_of(i, position) == wider.letter_of(word, position) }
  }
}

spec fn Shortlist.fitting(self, pattern: [Letters], word_count: Int) -> [Int] {
  range_list(0, word_count).filter(word => @fits(word, pattern))
}

spec fn Shortlist.plane_of(self, word: Int, plane: Int) -> u64 {
  @planes.get(plane * @count + word) else 0
}

spec fn letter_in(plane: u64, k: Int) -> Int {
  require 0 <= k < letters_per_plane

  Int((plane >> (8 * k)) & 31)
}

inline fn shift_for(position: Size) -> Int { 8 * (position % letters_per_plane) }

// How many of the words have each letter at this position.
pub fn Shortlist.uses_at(self, position: Size) -> [u32; alphabet_size] {
  claim every letter, count in result {
    count == range_list(0, @count).count(word => @letter_of(word, position) == letter)
  }

  var uses = [u32(0); alphabet_size]
  for word in 0..@count { uses[@letter(word, position)] += 1 }

  uses
}

// Scratch space for sifting.
pub data Sifter { kept: List<u64> = [], numbers: List<u32> = [] }

// Returns the words that fit the pattern. Only the positions where it lacks one of `letters` are
// tested, and `letters` is then changed to those that the new list has.
pub simd fn Shortlist.sift(
  self,
  pattern: [Letters],
  edit letters: [Letters],
  edit sifter: Sifter,
) -> Shortlist {
  require pattern.size == letters.size
  proved require @count == 0 or @has_letters(letters)
  claim result.is_sifted(self, pattern)
  claim result.count == 0 or result.has_letters(letters)

  // There's a bit for each word.
  sifter.kept.grow_to(@count / 64 + 1, 0)
  edit kept = sifter.kept[..@count / 64 + 1]
  @mark_fitting(pattern, letters, edit kept)

  sifter.numbers.grow_to(@count, 0)
  new_count = @list_fitting(pattern, kept, edit sifter.numbers)
  if new_count == 0 { return Shortlist.empty() }

  fewer = @pick(sifter.numbers[..new_count], pattern.size)
  fewer.note_letters(edit letters)
  fewer
}

inline fn Shortlist.mark_fitting(self, pattern: [Letters], letters: [Letters], edit kept: [u64]) {
  proved require pattern.size == letters.size, kept.size == @count / 64 + 1
  proved require @count == 0 or @has_letters(letters)
  claim @are_kept(kept, pattern)

  count = @count
  kept.fill(u64.max_value())
  kept[count / 64] = (u64(1) << (count % 64)) - 1
  for position, allowed in pattern {
    invariant @are_kept(kept, pattern[..position])

    if letters[position] & ~allowed != 0 { @drop_misfits(position, allowed, edit kept) }
  }
}

inline fn Shortlist.drop_misfits(self, position: Size, allowed: Letters, edit kept: [u64]) {
  proved require kept.size == @count / 64 + 1
  claim every word in 0..64 * kept.size {
    if word < @count {
      is_kept(kept, word)
        == (is_kept(old kept, word) and has_bit32(allowed, @letter_of(word, position)))
    } else {
      is_kept(old kept, word) or not is_kept(kept, word)
    }
  }

  plane = @planes[position / letters_per_plane * @count..][..@count + lanes]
  shift = shift_for(position)
  for number in 0..@count.ceil_div(lanes) {
    invariant every word in 0..64 * kept.size {
      if word < @count {
        is_kept(kept, word)
          == (is_kept(old kept, word)
            and (word >= number * lanes or has_bit32(allowed, @letter_of(word, position))))
      } else {
        is_kept(old kept, word) or not is_kept(kept, word)
      }
    }

    first = number * lanes
    row = plane[first..first + lanes]
    misfits = misfits_in(row, shift, allowed)

    clear_bits(edit kept, first, misfits)
  }
}

inline fn misfits_in(row: [u64], shift: Int, allowed: Letters) -> u64 {
  require row.size == lanes, 0 <= shift < 64
  claim result < 1 << lanes
  claim every k in 0..lanes {
    has_bit(result, k) != has_bit32(allowed, Int((row[k] >> shift) & 31))
  }

  var misfits: u64 = 0
  for k in 0..lanes {
    misfits |= u64((u64(allowed) >> Int((row[k] >> shift) & 31)) & 1 == 0) << k
  }

  misfits
}

inline fn clear_bits(edit kept: [u64], first: Size, bits: u64) {
  proved require first % lanes == 0, bits < 1 << lanes
  claim every word in 0..64 * kept.size {
    is_kept(kept, word)
      == (is_kept(old kept, word)
        and not (first <= word < first + lanes and has_bit(bits, word - first)))
  }

  kept[first / 64] &= ~(bits <<% (first % 64))
}

// Writes the numbers of the words that were kept, and returns how many there are.
inline fn Shortlist.list_fitting(
  self,
  pattern: [Letters],
  kept: [u64],
  edit numbers: [u32],
) -> Size {
  proved require @are_kept(kept, pattern)
  claim @are_fitting(pattern, numbers, result, @count)

  var count: Size = 0
  for i, bits in kept {
    invariant @are_fitting(pattern, numbers, count, min(64 * i, @count))

    proof bits_are_kept(self, kept, pattern, i)
    var left = bits
    spec var seen = 0
    while left != 0 {
      invariant 0 <= seen <= 64
        and @are_fitting(pattern, numbers, count, min(64 * i + seen, @count))
      invariant every k in 0..64 { has_bit(left, k) == (k >= seen and has_bit(bits, k)) }

      word = 64 * i + masks.first_set_bit(left)

      proof none_fit(self, pattern, 64 * i + seen, word)
      prove word < @count and @fitting(pattern, word + 1) == @fitting(pattern, word) + [word]
      numbers[count] = u32(word)
      spec seen = word - 64 * i + 1
      left = masks.clear_first_set_bit(left)
      count += 1
    }

    proof none_fit(self, pattern, min(64 * i + seen, @count), min(64 * i + 64, @count))
  }

  count
}

// Returns the words with these numbers.
inline fn Shortlist.pick(self, numbers: [u32], length: Size) -> Shortlist {
  claim result.count == numbers.size
  claim every i, number in numbers {
    every position in 0..length {
      result.letter_of(i, position) == @letter_of(number, position)
    }
  }

  (count, plane_count) = (numbers.size, walks.plane_count(length))
  var planes = List.filled(count * plane_count + lanes, u64(0))
  for plane in 0..plane_count {
    invariant every done in 0..plane {
      every i, number in numbers { planes.get(done * count + i) == @plane_of(number, done) }
    }

    source = @planes[plane * @count..]
    edit own = planes[plane * count..][..count]
    for i, number in numbers { own[i] = source[number] }
  }

  Shortlist { count, planes }
}

// Returns the letters that some word has at each position.
pub simd fn Shortlist.letters(self, length: Size) -> List<Letters> {
  claim result.size == length and @has_letters(result)

  var letters = List.filled(length, Letters(0))
  @note_letters(edit letters)
  letters
}

inline fn Shortlist.note_letters(self, edit letters: [Letters]) {
  claim @has_letters(letters)

  for plane in 0..walks.plane_count(letters.size) {
    seen = @letters_in(plane)
    first = plane * letters_per_plane
    for k in 0..min(letters.size - first, letters_per_plane) { letters[first + k] = seen[k] }
  }
}

inline fn Shortlist.letters_in(self, plane: Size) -> [Letters; letters_per_plane] {
  claim every k, own in result { @has_at(plane * letters_per_plane + k, own, @count) }

  var seen = [u32(0); letters_per_plane]
  for i, word in @planes[plane * @count..][..@count] {
    spec first = plane * letters_per_plane

    bytes = word.le_bytes()
    for k in 0..letters_per_plane {
      invariant every j, own in seen {
        @has_at(first + j, own, if j < k { i + 1 } else { i })
      }

      prove bytes[k] & 31 == letter_in(word, k)
      proof letter_is_noted(self, first + k, seen[k], i)
      seen[k] |= u32(1) << (bytes[k] & 31)
    }
  }

  seen
}
