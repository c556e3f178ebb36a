import ./dictionary as dictionaries
import ./grids
import ./samples { ShortWord, packed }

fn solves(filled: Str, puzzle: Str) -> Bool {
  file = packed(["am", "an", "at", "me", "no", "one", "to", "toe"])
  is_solution(grids.parse(filled), grids.parse(puzzle), dictionaries.open(file))
}

test "a finished grid is accepted" { expect solves("at#\n#o#\n#e#", "a.#\n#.#\n#.#") }

test "a grid that breaks any one rule is rejected" {
  expect not solves("at", ".n")    // It changes a letter.
  expect not solves("at#", "...")  // It adds a block.
  expect not solves("toe", "..#")  // It removes a block.
  expect not solves("at", ".\n.")  // It has another shape.
  expect not solves("at\n##", "..")
  expect not solves("a.", "..")          // It leaves a blank.
  expect not solves("on", "..")          // That only begins a word.
  expect not solves("am\n#o", "..\n#.")  // The down word isn't listed.
  expect not solves("at\nt#", "..\n.#")  // It repeats a word.
}

test "a word is listed just if it went in" (list: List<ShortWord>, word: ShortWord) {
  texts = list.map(each_word => each_word.text())
  file = packed(texts)
  expect is_listed(word.text(), dictionaries.open(file)) == texts.has(word.text())
}
