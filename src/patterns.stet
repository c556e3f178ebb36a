// A pattern says which letters may stand at each position of a word.
must not panic

pub const alphabet_size = 26

// Bit 0 stands for a, bit 1 for b, and so on.
pub type Letters = u32

pub const any_letter: Letters = (1 << alphabet_size) - 1

pub fn only(letter: u8) -> Letters {
  require letter is 'a'..='z'

  u32(1) << (letter - 'a')
}

pub fn letters_for(symbol: u8) -> Letters? {
  match symbol.lower_ascii() {
    '?' | '.' => any_letter
    letter if letter is 'a'..='z' => only(letter)
    else => none
  }
}

// It's written as c?t or c.t, in either case.
pub type Pattern { pub readonly text: [u8] }
  claim is_pattern(@text)

spec fn is_pattern(text: [u8]) -> Bool {
  text.size > 0 and every symbol in text { symbol is '?' | '.' | 'a'..='z' | 'A'..='Z' }
}

pub fn parse(text: [u8]) -> Pattern? {
  claim if result is some(pattern) { pattern.text == text } else { not is_pattern(text) }

  if text.size > 0 and text.all(symbol => letters_for(symbol) is not none) {
    Pattern { text }
  } else {
    none
  }
}

pub inline fn Pattern.letters_at(self, position: Size) -> Letters {
  require position < @text.size
  spec symbol = @text[position]
  claim every letter in 0..32 {
    has_bit32(result, letter)
      == (letter < alphabet_size and (symbol is '?' | '.' or symbol.lower_ascii() == 'a' + letter))
  }

  letters_for(@text[position]) else never
}

test "a pattern has letters in either case, and two ways to write a blank" {
  pattern = parse("aZ?.") else panic("it's a pattern")
  expect List.filled_by(4, at => pattern.letters_at(at)) == [1, 1 << 25, any_letter, any_letter]
  expect parse(each("", "c*t", "c t", "c#t", "é")) is none
}
