import random
import ./dictionary as dictionaries
import ./samples { packed }

fn pattern_of(text: Str) -> List<Letters> {
  text.bytes.map(symbol => patterns.letters_for(symbol) else never)
}

test "a survey is the same whether it's new, remembered or forgotten" {
  dictionary = dictionaries.open(packed(["at", "cat", "cot", "cow", "dog"]))
  limits = Limits { shortlist: each(0, 100), memory: each(1, 1000, 1 << 20) }
  var surveyor = Surveyor(Source { dictionary, min_score: 0, limits })
  for _ in 0..2 {
    for (text, count) in [("c??", 3), ("c??", 3), ("?o?", 3), ("??", 1), ("x??", 0)] {
      expect surveyor.survey(pattern_of(text)).count == count
    }

    survey = surveyor.survey(pattern_of("c??"))
    expect survey.uses_at(1)['o' - 'a'] == 2
    expect survey.letters[2] == patterns.only('t') | patterns.only('w')
  }
}

test "the surveys that are remembered stay within their room" {
  dictionary = dictionaries.open(packed(["at", "cat", "cot", "cow", "dog"]))
  var surveyor = Surveyor(Source { dictionary, min_score: 0, limits: Limits { memory: 10_000 } })
  for first in 1..1000 {
    _ = surveyor.survey([Letters(u32(first)), patterns.any_letter])
  }

  kept = surveyor.walked.newer.values() + surveyor.walked.older.values()
  largest = kept.map(survey => survey.memory()).max() else 0
  expect 5000 <= kept.sum(survey => Int(survey.memory())) <= 10_000 + 2 * largest
}

// The plain version.
fn expect_same_as_scan(survey: Survey, surveyor: Surveyor, list: [List<u8>], pattern: [Letters]) {
  var fitting = list.filter(word => word.size == pattern.size)
  for at, letters in pattern { fitting.retain(word => (letters >> word[at]) & 1 == 1) }
  expect survey.count == fitting.size
  if fitting.is_empty() { return }

  for at in 0..pattern.size {
    var uses = [u32(0); alphabet_size], letters: Letters = 0
    for word in fitting {
      uses[word[at]] += 1
      letters |= u32(1) << word[at]
    }

    expect survey.uses_at(at) == uses and survey.letters[at] == letters
  }

  surveyor.with_words(survey, words => {
    found =
      List.filled_by(words.count, i => List.filled_by(pattern.size, at => words.letter(i, at)))
    expect found.sorted() == fitting
  })
}

// Takes letters from a blank pattern, a few or nearly all at a time, until no word is left.
fn narrow_to_nothing(
  seed: Int,
  length: Size,
  letter_count: Size,
  word_count: Size,
  limits: Limits,
  min_score: Score = 0,
) {
  var rng = random.new(seed)
  var list = List.filled_by(word_count, _ => {
    List.filled_by(length + rng.below(3) / 2, _ => u8(alphabet_size - 1 - rng.below(letter_count)))
  })

  list.sort()
  list.dedup()
  weak = Set.of(list.filter(_ => min_score > 0 and rng.chance(0.3)))
  lines = list.map(word => {
    text = word.map(letter => 'a' + letter).utf8_lossy()
    if weak.has(word) { "{text};{min_score - 1}" } else { text }
  })

  list.retain(word => not weak.has(word))
  dictionary = dictionaries.open(packed(lines))
  var surveyor = Surveyor(Source { dictionary, min_score, limits })
  var pattern = List.filled(length, patterns.any_letter)
  var survey = surveyor.survey(pattern)
  loop {
    expect_same_as_scan(survey, surveyor, list, pattern)
    if survey.count == 0 { return }

    pattern = copy survey.letters
    for _ in 0..rng.between(1, 3) {
      at = rng.below(length)
      letter = u32(1) << (alphabet_size - 1 - rng.below(letter_count))
      pattern[at] &= if rng.chance(0.2) { letter } else { ~letter }
    }

    if pattern != survey.letters { survey = surveyor.narrow(survey, pattern) }
  }
}

test "a narrowed survey is the same as a scan" (seed: Int, length: u8, letters: u8, shortlist: u8) {
  limits = Limits { shortlist: shortlist % 40, parallel_size: 0 }
  narrow_to_nothing(seed, 1 + length % 19, 1 + letters % 8, 100, limits)
}

test "and so it is among enough words to fill a walk's levels" {
  set_time_limit(120s)
  limits = Limits { shortlist: 600, parallel_size: each(0, 1 << 20) }
  narrow_to_nothing(each(1, 2), each(4, 9), 14, 4000, limits)
}

test "and with some words under a floor" (seed: Int, length: u8, letters: u8, shortlist: u8) {
  limits = Limits { shortlist: shortlist % 40, parallel_size: 0 }
  narrow_to_nothing(seed, 1 + length % 19, 1 + letters % 8, 100, limits, min_score: 50)
}
