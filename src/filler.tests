import random
import ./dictionary as dictionaries
import ./grids
import ./invent
import ./plain_filler
import ./samples { packed }
import ./surveys { Limits }

fn fill_text(puzzle: Str, list: [Text], budget: Size = 1_000_000, min_score: Score = 0) -> Text {
  dictionary = dictionaries.open(packed(list))

  // With batches this small, even a short list needs several.
  filled = fill(grids.parse(puzzle), Source { dictionary, min_score }, budget, batch_size: 2)
  filled.render().utf8_lossy()
}

const square_words: List<Text> = ["are", "cat", "cot", "cow", "ore", "ted", "wed"]

test "a small grid is filled around the setter's letters" {
  expect fill_text("..t\n...\nw..", square_words) == "cat\nore\nwed\n"
}

test "of two words that leave the same choice, the one that scores more is tried first" {
  expect fill_text("c..", ["cat;60", "cot;0", "cow;61"]) == "cow\n"
  expect fill_text("...\n.##", ["cat;0", "dog;1", "co", "do"]) == "dog\no##\n"
}

test "ten points make up for leaving a third as much choice" {
  list: List<Text> = ["cat;50", "ca", "ce", "co", "do"]
  expect fill_text("...\n.##", list + ["dog;59"]) == "cat\na##\n"
  expect fill_text("...\n.##", list + ["dog;61"]) == "dog\no##\n"
}

test "only an entry that's written in full may be under the floor" {
  list: List<Text> = ["at;0", "an;70", "to;70", "no;70"]
  expect fill_text("at\n..", list, min_score: 70) == "at\nno\n"
  expect fill_text("at\n..", list, min_score: 71) fails Unfilled.impossible
  expect fill_text("at\nno", list, min_score: 100) == "at\nno\n"
  expect fill_text("a.\nno", list, min_score: 1) fails Unfilled.impossible
  expect fill_text("ox", list, min_score: 1) fails Unfilled.impossible
}

test "a word is never used twice, even if the setter wrote it twice" {
  expect fill_text("..#..", ["am", "be"]) == "am#be\n"
  expect fill_text("..#..", ["am"]) fails Unfilled.impossible
  expect fill_text("am#am", ["am", "be"]) fails Unfilled.impossible
  expect fill_text("..\n..", ["am", "me"]) fails Unfilled.impossible
}

test "the setter's own words have to be listed" {
  expect fill_text("cat", square_words) == "cat\n"
  expect fill_text("dog", square_words) fails Unfilled.impossible
}

test "a grid with no slots is already finished, and an empty list fills no other" {
  expect fill_text("a#\n##", [], budget: 0) == "a#\n##\n"
  expect fill_text("..", []) fails Unfilled.impossible
}

test "running out of budget isn't mistaken for an impossible grid" {
  expect fill_text("..t\n...\nw..", square_words, budget: 6) == "cat\nore\nwed\n"
  expect fill_text("..t\n...\nw..", square_words, budget: each(0..6)) fails Unfilled.out_of_budget
}

test "a corner that can't be filled isn't tried again for each way to fill the rest" {
  // Nothing rules out the square at the right until its words are placed, and then one repeats. The
  // other slots have fewer candidates, so they're filled first, in any of 24 ways.
  list: List<Text> = ["aa", "bb", "cc", "dd", "ee", "ant", "bee", "cat", "dog"]
  puzzle = "...#...#...#...#..\n################.."
  expect fill_text(puzzle, list, budget: 4 + 5) fails Unfilled.impossible
}

test "the search returns to a word that only spoils a slot from afar" {
  // Three sides of the ring need equal corners. After xff, the fourth needs different ones, but
  // each corner still has all its letters, so that only shows once a word is tried at the top.
  sides: List<Text> = ["aca", "bcb", "gcg", "ada", "bdb", "gdg", "aea", "beb", "geg"]
  list = sides + ["axb", "bxg", "gxa", "aya", "byb", "gyg", "xff", "yff"]
  expect fill_text(".c.\nd#e\n...\n#f#\n#f#", list) == "aca\nd#e\naya\n#f#\n#f#\n"
}

// The fill has to be the plain filler's, and take exactly as many tries, whether the candidates are
// found by walks, by sifting or by both.
fn expect_same_as_plain(
  text: Str,
  list: [Text],
  budget: Size,
  shortlists: [Size] = [0, 4, 4096],
  min_score: Score = 0,
) {
  puzzle = grids.parse(text)
  dictionary = dictionaries.open(packed(list))
  source = Source { dictionary, min_score }
  plain = plain_filler.fill(
    puzzle,
    samples.last_scores(list),
    budget,
    min_score,
  ) catch plain_filler.OutOfBudget(_) {
    expect fill(puzzle, source, budget) fails Unfilled.out_of_budget
    return
  }

  for shortlist in shortlists {
    limited = Source { ..source, limits: Limits { shortlist, parallel_size: 0 } }
    if plain.squares is some(squares) {
      expect fill(puzzle, limited, plain.tries, 2).squares == squares
    } else {
      expect fill(puzzle, limited, plain.tries, 2) fails Unfilled.impossible
    }
  }

  if plain.tries > 0 {
    expect fill(puzzle, source, plain.tries - 1) fails Unfilled.out_of_budget
  }
}

test "invented words fill a grid as they do in the plain filler" {
  set_time_limit(120s)
  puzzle = each("....\n....\n....\n....", "...#...\n...#...\n.......\n##...##")
  expect_same_as_plain(puzzle, invent.words(4000, 1), 300, [100])
}

test "and so do words with scores" {
  set_time_limit(120s)
  var rng = random.new(1)
  list = invent.words(4000, 1).map(word => "{word};{rng.below(101)}")
  expect_same_as_plain("...#...\n...#...\n.......\n##...##", list, 300, [100], each(0, 40))
}

// Which word gets the blame seldom changes the number of tries, so this needs many hard grids.
// Their first 70 slots are written in, so that the blame is past the bits of one number.
test "so do random words, through many jumps back" {
  set_time_limit(120s)
  var rng = random.new(each(0..24))
  written = List.filled_by(70, i => ['a' + u8(i / 26), 'a' + u8(i % 26)].utf8_lossy())
  rows = written.map(word => word + "#####").join("\n#######\n")
  var list = copy written
  for (length, count) in [(3, 130), (7, 60)] {
    for _ in 0..count {
      list.push(List.filled_by(length, _ => 'a' + u8(rng.below(8))).utf8_lossy())
    }
  }

  puzzle = "...#...\n...#...\n.......\n##...##\n.......\n...#...\n...#...\n#######\n" + rows
  expect_same_as_plain(puzzle, list, 400, [30])
}

test "and in a grid that has one slot too many" {
  list = List.filled_by(each(69, 70), i => ['a' + u8(i / 26), 'a' + u8(i % 26)].utf8_lossy())
  expect_same_as_plain("..#".repeat(70) + "....", list + ["abcd"], 200, [30])
}

// The rest of this file also compares the filler with trying every letter in the grid's text.

// Returns the runs of two or more squares in the rows and the columns.
fn runs(text: [u8]) -> List<List<u8>> {
  rows = text.lines()
  columns = List.filled_by(rows[0].size, x => rows.map(row => row[x]))
  lines = rows.map(row => copy row) + columns
  lines.flat_map(line => line.split('#').filter(run => run.size >= 2).map(run => copy run))
}

fn full_runs_are_sound(text: [u8], list: Set<List<u8>>) -> Bool {
  full = runs(text).filter(run => not run.has('.'))
  full.all(word => list.has(word)) and Set.of(full).size == full.size
}

// Tries each letter in each blank.
fn has_fill(edit text: List<u8>, list: Set<List<u8>>) -> Bool {
  if not full_runs_are_sound(text, list) { return false }
  at = text.find('.') else return true
  for letter in "abz".bytes {
    text[at] = letter
    if has_fill(edit text, list) { return true }
  }

  text[at] = '.'
  false
}

// A random share of all the short words that three letters can spell.
fn random_list(edit rng: random.Rng) -> List<Text> {
  var list = List<Text>(), spellings: List<Text> = ["a", "b", "z"]
  share = 0.3 + 0.6 * rng.float()
  for _ in 2..=4 {
    spellings = spellings.flat_map(start => List.filled_by(3, i => start + "abz"[i..i + 1]))
    list.append(spellings.filter(_ => rng.chance(share)))
  }

  list
}

fn random_puzzle(edit rng: random.Rng) -> Text {
  symbols = "..........####abz"
  width = rng.between(2, 4)
  var text = ""
  for _ in 0..rng.between(2, 4) {
    for _ in 0..width { text.push_char(Char(symbols[rng.below(symbols.size)])) }
    text.add("\n")
  }

  text
}

test "a grid is filled by the rules, or else trying every letter finds no fill" (seed: Int) {
  set_time_limit(120s)
  var rng = random.new(seed)
  list = random_list(edit rng)
  listed = Set.of(list.map(word => copy word.bytes))
  puzzle = random_puzzle(edit rng)
  _ = grids.parse(puzzle) catch :lone_blank(_, _) { return }
  expect_same_as_plain(puzzle, list, 1000)

  filled = fill_text(puzzle, list) catch Unfilled.impossible {
    var text = copy puzzle.bytes
    expect not has_fill(edit text, listed)
    return
  }

  expect filled.size == puzzle.size and full_runs_are_sound(filled, listed)
  for at, given in puzzle.bytes {
    expect if given == '.' { filled[at].is_letter() } else { filled[at] == given }
  }
}

// Either a few scores that often tie, or any.
fn with_scores(list: [Text], edit rng: random.Rng) -> List<Text> {
  step = if rng.chance(0.5) { 1 } else { 25 }
  list.map(word => "{word};{rng.below(100 / step + 1) * step}")
}

// No word is used twice, so one that's written in full can't be anywhere else.
fn allowed_words(puzzle: Str, list: [Text], floor: Int) -> Set<List<u8>> {
  written = runs(puzzle)
  allowed =
    samples.last_scores(list).filter((word, score) => score >= floor or written.has(word.bytes))
  Set.of(allowed.keys().map(word => copy word.bytes))
}

fn can_fill(puzzle: Str, list: [Text], floor: Int) -> Bool {
  var text = copy puzzle.bytes
  has_fill(edit text, allowed_words(puzzle, list, floor))
}

test "and so it is above a floor" (seed: Int) {
  set_time_limit(120s)
  var rng = random.new(seed)
  list = with_scores(random_list(edit rng), edit rng)
  (puzzle, min_score) = (random_puzzle(edit rng), Score(rng.below(76)))
  _ = grids.parse(puzzle) catch :lone_blank(_, _) { return }
  expect_same_as_plain(puzzle, list, 1000, min_score: min_score)

  filled = fill_text(puzzle, list, min_score: min_score) catch Unfilled.impossible {
    expect not can_fill(puzzle, list, min_score)
    return
  }

  expect not filled.has('.') and full_runs_are_sound(filled, allowed_words(puzzle, list, min_score))
}

test "a fill is only called the best if trying every letter finds no better" (seed: Int) {
  set_time_limit(120s)
  var rng = random.new(seed)
  list = with_scores(random_list(edit rng), edit rng)
  (text, min_score) = (random_puzzle(edit rng), Score(rng.below(2) * rng.below(40)))
  puzzle = grids.parse(text) catch :lone_blank(_, _) { return }
  dictionary = dictionaries.open(packed(list))
  source = Source { dictionary, min_score }
  for budget in [rng.below(30), 1_000_000] {
    first = fill(puzzle, source, budget) catch reason {
      _ = fill_best(puzzle, source, budget) catch same {
        expect same == reason
        continue
      }

      panic("only --best found a fill")
    }

    best = fill_best(puzzle, source, budget)
    reaches_own = full_runs_are_sound(best.grid.render(), allowed_words(text, list, best.weakest))
    expect reaches_own and best.weakest >= min_score
    expect best.is_best_possible or budget < 30
    if best.weakest == 100 { continue }

    stronger = allowed_words(text, list, best.weakest + 1)
    for grid in [first, best.grid] { expect not full_runs_are_sound(grid.render(), stronger) }
    if best.is_best_possible { expect not can_fill(text, list, best.weakest + 1) }
  }
}

test "one budget covers every search for the best fill" {
  dictionary = dictionaries.open(packed(["zinc;100", "za;30", "oboe;48", "ox;47"]))
  (puzzle, source) = (grids.parse("....\n.###"), Source { dictionary, min_score: 0 })
  expect fill_best(puzzle, source, 1) fails Unfilled.out_of_budget
  expect fill_best(puzzle, source, each(2, 3))
    == Best { grid: grids.parse("zinc\na###"), weakest: 30, is_best_possible: false }
  expect fill_best(puzzle, source, 4)
    == Best { grid: grids.parse("oboe\nx###"), weakest: 47, is_best_possible: true }
}

// These grids are too large for the plain version, and need long jumps back. Each is made from a
// fill, and its list has that fill's words among enough others to lead the search astray.
test "a grid that has a fill is never called impossible" (seed: Int) {
  set_time_limit(120s)
  var rng = random.new(seed)
  puzzle = "...#...\n...#...\n.......\n##...##\n.......\n...#...\n...#...\n"
  alphabet = rng.between(4, 12)
  var planted = copy puzzle.bytes
  loop {
    for at, symbol in puzzle.bytes {
      if symbol == '.' { planted[at] = 'a' + u8(rng.below(alphabet)) }
    }

    if Set.of(runs(planted)).size == runs(planted).size { break }
  }

  var list = runs(planted)
  for word in runs(planted).repeat(rng.between(1, alphabet - 2)) {
    list.push(word.map(_ => 'a' + u8(rng.below(alphabet))))
  }

  texts = list.map(word => word.utf8_lossy())
  expect_same_as_plain(puzzle, texts, 100, [3])
  filled = fill_text(puzzle, texts)
  expect not filled.has('.') and full_runs_are_sound(filled, Set.of(list))
}
