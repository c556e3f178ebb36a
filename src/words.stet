// Words, and the lists that they come in.
must not panic

pub data Word { text: [u8] } where is_word(text)

pub type NotAWord { pub line_number: Int }

pub fn is_word(text: [u8]) -> Bool { text.size > 0 and text.all(byte => byte is 'a'..='z') }

// Reads a word from each line that isn't blank. The text has to be in lower case already, since the
// words borrow it.
pub fn parse_list(text: [u8]) -> List<Word> {
  var list = List<Word>()
  for index, line in text.lines() {
    trimmed = line.trim()
    if trimmed.is_empty() { continue }
    if not is_word(trimmed) { fail NotAWord { line_number: index + 1 } }
    list.push(Word { text: trimmed })
  }

  list
}

test "blank lines and the space around a word are ignored" {
  expect parse_list("cat\r\n\n  dog \nemu").map(word => word.text.utf8_lossy())
    == ["cat", "dog", "emu"]
}

test "a line with anything but letters is refused" {
  line = each("ice cream", "x-ray", "r2d2", "café", "cat;50")
  expect parse_list("cat\n\n{line}\n") fails NotAWord { line_number: 3 }
}
