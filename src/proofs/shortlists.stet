// What each stage of a sift knows.
part of shortlists

spec fn is_kept(kept: [u64], word: Int) -> Bool {
  0 <= word < 64 * kept.size and has_bit(kept[word / 64], word % 64)
}

spec fn Shortlist.are_kept(self, kept: [u64], pattern: [Letters]) -> Bool {
  opaque

  claim if result { kept.size == @count / 64 + 1 }

  kept.size == @count / 64 + 1 and every word in 0..64 * kept.size {
    is_kept(kept, word) == (word < @count and @fits(word, pattern))
  }
}

// The first `count` numbers are those of the words that fit, among the first `word_count`.
spec fn Shortlist.are_fitting(
  self,
  pattern: [Letters],
  numbers: [u32],
  count: Int,
  word_count: Int,
) -> Bool {
  fitting = @fitting(pattern, word_count)
  count == fitting.size
    and count <= numbers.size
    and every i, word in fitting { numbers[i] == word }
}

proof fn all_are_kept(list: Shortlist, kept: [u64], pattern: [Letters]) {
  require pattern.size == 0, kept.size == list.count / 64 + 1
  require every i in 0..list.count / 64 { kept[i] == u64.max_value() }
  require kept[list.count / 64] == (u64(1) << (list.count % 64)) - 1
  claim list.are_kept(kept, pattern)

  prove every k in 0..64 { has_bit(kept[list.count / 64], k) == (k < list.count % 64) }
  prove every k in 0..64 { has_bit(u64.max_value(), k) }

  unfold list.are_kept(kept, pattern)
}

proof fn all_are_allowed(list: Shortlist, letters: [Letters], position: Int, allowed: Letters) {
  require 0 <= position < letters.size, letters[position] & ~allowed == 0
  require list.count == 0 or list.has_letters(letters)
  claim every word in 0..list.count { has_bit32(allowed, list.letter_of(word, position)) } by {
    unfold list.has_at(position, letters[position], list.count)
    prove has_bit32(letters[position], list.letter_of(word, position))
  }
}

proof fn position_is_tested(
  list: Shortlist,
  before: [u64],
  after: [u64],
  pattern: [Letters],
  position: Int,
) {
  require 0 <= position < pattern.size,
    list.are_kept(before, pattern[..position]),
    after.size == before.size
  require every word in 0..64 * after.size {
    if word < list.count {
      is_kept(after, word)
        == (is_kept(before, word) and has_bit32(pattern[position], list.letter_of(word, position)))
    } else {
      is_kept(before, word) or not is_kept(after, word)
    }
  }

  claim list.are_kept(after, pattern[..position + 1])

  prove every word in 0..list.count {
    list.fits(word, pattern[..position + 1])
      == (list.fits(word, pattern[..position])
        and has_bit32(pattern[position], list.letter_of(word, position)))
  }

  unfold list.are_kept(before, pattern[..position])
  unfold list.are_kept(after, pattern[..position + 1])
}

proof fn bits_are_kept(list: Shortlist, kept: [u64], pattern: [Letters], i: Int) {
  require list.are_kept(kept, pattern), 0 <= i < kept.size
  claim every word in 64 * i..64 * i + 64 {
    has_bit(kept[i], word - 64 * i) == (word < list.count and list.fits(word, pattern))
  } by {
    unfold list.are_kept(kept, pattern)
    prove is_kept(kept, word) == has_bit(kept[i], word - 64 * i)
  }
}

proof fn none_fit(list: Shortlist, pattern: [Letters], from: Int, to: Int) {
  require 0 <= from <= to, every word in from..to { not list.fits(word, pattern) }
  decreases to - from
  claim list.fitting(pattern, from) == list.fitting(pattern, to)

  if from < to { none_fit(list, pattern, from, to - 1) }
}

proof fn letter_is_noted(list: Shortlist, position: Int, letters: Letters, word: Int) {
  spec noted = letters | (u32(1) << list.letter_of(word, position))

  require word >= 0, list.has_at(position, letters, word)

  claim list.has_at(position, noted, word + 1)

  prove every letter in 0..32 {
    has_bit32(noted, letter)
      == (has_bit32(letters, letter) or letter == list.letter_of(word, position))
  }

  unfold list.has_at(position, letters, word)
  unfold list.has_at(position, noted, word + 1)
}
