import ./dictionary as dictionaries
import ./invent
import ./samples { packed }

test "answers are only counted once they take more than their room" {
  list = invent.words(4000, 1).filter(word => word.size == 7)
  blank = patterns.parse("???????") else panic("it's a pattern")
  (sieve, dictionary) =
    (Sieve.of(List.filled(20, blank), min_score: 0), dictionaries.open(packed(list)))

  // Each word takes its letters and a space, and a byte for each pattern that it fits.
  needed = list.size * (8 + 20)
  room = each(needed + list.size, needed - 1, 0)
  match sieve.answer(dictionary, room, with_scores: false) {
    :kept(answers) => {
      expect room > needed and answers.max_size_of(19) == list.size * 8
      trails_size = answers.trails.sum(trail => Int(trail.bytes.size))
      expect answers.words.size + trails_size <= room + slack
    }
    :counted(counts, word_size) => {
      expect room <= needed and counts == List.filled(20, list.size) and word_size == 8
    }
  }
}
