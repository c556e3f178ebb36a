// A pattern says which letters may stand at each position of a word.
must not panic

pub const alphabet_size = 26

// Bit 0 stands for a, bit 1 for b, and so on.
pub type Letters = u32

pub const any_letter: Letters = (1 << alphabet_size) - 1

pub fn only(letter: u8) -> Letters {
  require letter is 'a'..='z'

  u32(1) << (letter - 'a')
}

pub fn letters_for(symbol: u8) -> Letters? {
  match symbol.lower_ascii() {
    '?' | '.' => any_letter
    letter if letter is 'a'..='z' => only(letter)
    else => none
  }
}

// A pattern is written as c?t or c.t, in either case.
pub fn is_valid(text: [u8]) -> Bool {
  text.size > 0 and text.all(symbol => letters_for(symbol) is not none)
}

test "a pattern has letters in either case, and two ways to write a blank" {
  expect "aZ?.".bytes.filter_map(symbol => letters_for(symbol))
    == [1, 1 << 25, any_letter, any_letter]
  expect is_valid("aZ?.") and not is_valid(each("", "c*t", "c t", "c#t", "é"))
}
