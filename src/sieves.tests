import ./dictionary as dictionaries
import ./invent
import ./samples { packed }

test "answers are only counted once they take more than their room" {
  list = invent.words(4000, 1).filter(word => word.size == 7)
  blank = patterns.parse("???????") else panic("it's a pattern")
  (sieve, dictionary) = (Sieve.of(List.filled(20, blank)), dictionaries.open(packed(list)))

  // Each word takes its letters and a space, and a byte for each pattern that it fits.
  needed = list.size * (8 + 20)
  room = each(needed + list.size, needed - 1, 0)
  answers = sieve.answers(dictionary, room)
  expect answers.are_kept == (room > needed) and answers.max_size_of(19) == list.size * 8
  expect answers.words.size + answers.trails.sum(trail => Int(trail.bytes.size)) <= room + slack
}
