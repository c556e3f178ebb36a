fn spellings(text: Str) -> List<Text> { parse(text).entries().map(entry => entry.utf8_lossy()) }

test "a grid reads back in one notation" {
  expect parse("\n  Ca? \r\n#..\n\n").render() == "ca.\n#..\n".bytes
}

test "a slot is a run of two or more squares, which ends at a block or the edge" {
  expect spellings("ab#cd\ne#fgh\nijk#l") == ["ab", "cd", "fgh", "ijk", "aei", "fk", "cg", "dhl"]
  expect spellings("a\nb\n#\nc\nd") == ["ab", "cd"]
  expect spellings("a#\n#b") == []
}

test "a mistake is refused, with its place" {
  expect parse(each("", " \n\n")) fails :empty
  expect parse(each("...\n..", "...\n....", "...\n\n...")) fails :ragged(2)
  expect parse("...\n..3") fails :bad_square(2, 3)
  expect parse("..#\n##.") fails :lone_blank(2, 3)
}

test "any text is read or refused" (text: List<u8>) {
  grid = parse(text) catch _ { return }
  expect parse(grid.render()) == grid
}
