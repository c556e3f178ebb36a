// The candidates that a walk found for a slot, once they're few. As the slot's pattern narrows,
// they're sifted, which is much quicker than another walk.
import masks
import ./patterns { Letters, alphabet_size }
import ./walks { letters_per_plane }

const lanes = 8

// Word i's first eight letters are at `planes[i]`, its next eight at `planes[count + i]`, and so
// on. A row of spare numbers follows the last plane.
pub type Shortlist { pub readonly count: Size, planes: List<u64> }

pub fn Shortlist.empty() -> Shortlist { Shortlist { count: 0, planes: [] } }

// Joins lists of words of this length, each of which has a list for each plane.
pub fn Shortlist.of(parts: [[List<u64>]], length: Size) -> Shortlist {
  count = parts.sum(part => Int(part[0].size))
  var planes = List<u64>()
  planes.reserve_exact(count * walks.plane_count(length) + lanes)
  for plane in 0..walks.plane_count(length) {
    for part in parts { planes.extend(part[plane]) }
  }

  planes.grow_by(lanes, 0)
  Shortlist { count, planes }
}

pub fn Shortlist.memory(self) -> Size { 8 * @planes.size }

// This counts from 0 for a.
pub inline fn Shortlist.letter(self, word: Size, position: Size) -> u8 {
  u8.wrap(@planes[position / letters_per_plane * @count + word] >> shift_for(position))
}

inline fn shift_for(position: Size) -> Int { 8 * (position % letters_per_plane) }

// How many of the words have each letter at this position.
pub fn Shortlist.uses_at(self, position: Size) -> [u32; alphabet_size] {
  var uses = [u32(0); alphabet_size]
  for word in 0..@count { uses[@letter(word, position)] += 1 }
  uses
}

// Scratch space for sifting.
pub data Sifter { kept: List<u64> = [], numbers: List<u32> = [] }

// Returns the words that fit the pattern. Only the positions where it lacks one of `letters` are
// tested, and `letters` is then changed to those that the new list has.
pub simd fn Shortlist.sift(
  self,
  pattern: [Letters],
  edit letters: [Letters],
  edit sifter: Sifter,
) -> Shortlist {
  require pattern.size == letters.size

  // There's a bit for each word.
  count = @count
  sifter.kept.grow_to(count / 64 + 1, 0)
  edit kept = sifter.kept[..count / 64 + 1]
  for edit bits in kept { bits = u64.max_value() }
  kept[count / 64] = (u64(1) << (count % 64)) - 1
  for position, allowed in pattern {
    if letters[position] & ~allowed == 0 { continue }

    plane = @planes[position / letters_per_plane * count..][..count + lanes]
    shift = shift_for(position)
    for first in 0..count by lanes {
      row = plane[first..first + lanes]
      var misfits: u64 = 0
      for k in 0..lanes {
        misfits |= u64((u64(allowed) >> Int((row[k] >> shift) & 31)) & 1 == 0) << k
      }

      kept[first / 64] &= ~(misfits <<% (first % 64))
    }
  }

  sifter.numbers.grow_to(count, 0)
  edit numbers = sifter.numbers[..]
  var new_count: Size = 0
  for i, bits in kept {
    var left = bits
    while left != 0 {
      numbers[new_count] = u32(64 * i + masks.first_set_bit(left))
      left = masks.clear_first_set_bit(left)
      new_count += 1
    }
  }

  if new_count == 0 { return Shortlist.empty() }

  plane_count = walks.plane_count(pattern.size)
  var planes = List.filled(new_count * plane_count + lanes, u64(0))
  for plane in 0..plane_count {
    source = @planes[plane * count..]
    edit own = planes[plane * new_count..][..new_count]
    for i, number in numbers[..new_count] { own[i] = source[number] }
    note_letters(own, edit letters[plane * letters_per_plane..])
  }

  Shortlist { count: new_count, planes }
}

// Returns the letters that some word has at each position.
pub simd fn Shortlist.letters(self, length: Size) -> List<Letters> {
  var letters = List.filled(length, Letters(0))
  for plane in 0..walks.plane_count(length) {
    note_letters(@planes[plane * @count..][..@count], edit letters[plane * letters_per_plane..])
  }

  letters
}

inline fn note_letters(plane: [u64], edit letters: [Letters]) {
  var seen = [u32(0); letters_per_plane]
  for word in plane {
    bytes = word.le_bytes()
    for k in 0..letters_per_plane { seen[k] |= u32(1) << (bytes[k] & 31) }
  }

  for k in 0..min(letters.size, letters_per_plane) { letters[k] = seen[k] }
}
