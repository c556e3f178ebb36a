fn spellings(text: Str) -> List<Text> { parse(text).entries().map(entry => entry.utf8_lossy()) }

test "a grid reads back in one notation" {
  expect parse("\n  Ca? \r\n  #..\n\n").render() == "ca.\n#..\n".bytes
}

test "a slot is a run of two or more squares, which ends at a block or the edge" {
  expect spellings("ab#cd\ne#fgh\nijk#l") == ["ab", "cd", "fgh", "ijk", "aei", "fk", "cg", "dhl"]
  expect spellings("a\nb\n#\nc\nd") == ["ab", "cd"]
  expect spellings("a#\n#b") == []
}

test "a mistake is refused, with its place" {
  expect parse(each("", " \n\n")) fails :empty
  expect parse(each("...\n..", "...\n....", "...\n\n...")) fails :ragged(2)
  expect parse(each(" ...\n ..", " ...\n\n ...", "...\n \n...")) fails :ragged(2)
  expect parse(each("...\n ..\n  .", "\n\n\t...\n ...")) fails :uneven_indent(2)
  expect parse("...\n..3") fails :bad_square(2, 3)
  expect parse("..#\n##.") fails :lone_blank(2, 3)
}

fn reading(text: Str) -> Text {
  parse(text).render().utf8_lossy() catch e { "{e}" }
}

test "a grid is read just if its rows are indented alike" (
  usual: u8,
  odd: [u8?; 4],
  ends: [u8; 6],
) {
  spaces = ["", " ", "  ", "        ", "\t", " \t", "\t ", "\r", "\u{c}"]
  indents = odd.map(pick => spaces[Int(pick else usual) % spaces.size])
  after = ends.map(pick => spaces[Int(pick) % spaces.size])
  rows = ["ab.", "#..", "...", "c.#"]
  lines = List.filled_by(rows.size, y => "{indents[y]}{rows[y]}{after[y]}")
  text = "{after[4]}\n".repeat(each(0, 2)) + lines.join("\n") + "\n{after[5]}".repeat(each(0, 2))
  if indents.find_where(indent => indent != indents[0]) is some(y) {
    expect reading(text) == "row {y + 1} isn't indented like the first"
  } else {
    expect reading(text) == "ab.\n#..\n...\nc.#\n"
  }
}

test "any text is read or refused" (text: List<u8>) {
  grid = parse(text) catch _ { return }
  expect parse(grid.render()) == grid
}

test "entries are numbered in reading order, with the across ones first" {
  entries = parse("x#a#\n#bcd\nef#g\nh#ij").numbered_entries()
  expect entries.map(own => "{own.number} {own.direction.name} {own.word.utf8_lossy()}") == [
    "2 across bcd", "4 across ef", "5 across ij", "1 down ac", "2 down bf", "3 down dgj",
    "4 down eh",
  ]
}
