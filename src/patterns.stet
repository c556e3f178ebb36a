// A pattern says which letters may stand at each position of a word.
must not panic

// Bit 0 stands for a, bit 1 for b, and so on.
pub type Letters = u32

pub const any_letter: Letters = (1 << 26) - 1

pub type Pattern = List<Letters> where it.size > 0

// Returns what a character of a pattern or a grid allows: a letter, or ? or . for any letter.
pub fn letters_for(symbol: u8) -> Letters? {
  match symbol.lower_ascii() {
    '?' | '.' => any_letter
    letter if letter is 'a'..='z' => u32(1) << (letter - 'a')
    else => none
  }
}

pub fn parse(text: [u8]) -> Pattern? {
  var pattern = List<Letters>()
  for symbol in text { pattern.push(try letters_for(symbol)) }
  Pattern.of(pattern)
}

test "a pattern has letters in either case, and two ways to write a blank" {
  expect parse("aZ?.") == [1, 1 << 25, any_letter, any_letter]
  expect parse(each("", "c*t", "c t", "c#t", "é")) is none
}
