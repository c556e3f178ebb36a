// How good a word is, as a setter's list rates it.
must not panic

pub const highest = 100

// What a word scores if its list doesn't say.
pub const unrated = 50

pub type Score = u8 where it <= highest

pub fn parse(digits: [u8]) -> Score? { Score.of(try digits.parse_digits(10)) }
