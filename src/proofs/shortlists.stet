// What each stage of a sift knows.
part of shortlists

spec fn is_kept(kept: [u64], word: Int) -> Bool {
  0 <= word < 64 * kept.size and has_bit(kept[word / 64], word % 64)
}

spec fn Shortlist.are_kept(self, kept: [u64], pattern: [Letters]) -> Bool {
  opaque

  claim if result { kept.size == @count / 64 + 1 }

  kept.size == @count / 64 + 1 and every word in 0..64 * kept.size {
    is_kept(kept, word) == (word < @count and @fits(word, pattern))
  }
}

// The first `count` numbers are those of the words that fit, among the first `word_count`.
spec fn Shortlist.are_fitting(
  self,
  pattern: [Letters],
  numbers: [u32],
  count: Int,
  word_count: Int,
) -> Bool {
  fitting = @fitting(pattern, word_count)
  count == fitting.size
    and count <= numbers.size
    and every i, word in fitting { numbers[i] == word }
}

proof fn bits_are_kept(list: Shortlist, kept: [u64], pattern: [Letters], i: Int) {
  require list.are_kept(kept, pattern), 0 <= i < kept.size
  claim every word in 64 * i..64 * i + 64 {
    has_bit(kept[i], word - 64 * i) == (word < list.count and list.fits(word, pattern))
  }
}

proof fn none_fit(list: Shortlist, pattern: [Letters], from: Int, to: Int) {
  require 0 <= from <= to, every word in from..to { not list.fits(word, pattern) }
  decreases to - from
  claim list.fitting(pattern, from) == list.fitting(pattern, to)

  if from < to { none_fit(list, pattern, from, to - 1) }
}

proof fn letter_is_noted(list: Shortlist, position: Int, letters: Letters, word: Int) {
  spec noted = letters | (u32(1) << list.letter_of(word, position))

  require word >= 0, list.has_at(position, letters, word)

  claim list.has_at(position, noted, word + 1)
}
