// Word lists for the tests.
import ./envelope
import ./packer
import ./words

// With so few letters, generated words often share beginnings and endings.
pub type FewLetters = a | b | z
pub data ShortWord { first: FewLetters, rest: [FewLetters?; 4] }

pub fn ShortWord.text(self) -> Text {
  var text = "{@first.name}"
  for slot in @rest {
    if slot is some(letter) { text.add(letter.name) }
  }

  text
}

pub fn packed(list: [Text]) -> List<u8> {
  packer.pack(words.parse_list(copy list.join("\n").bytes)) catch _ { panic("not a word list") }
}

pub fn automaton_of(list: [Text]) -> List<u8> {
  file = packed(list)
  copy file[envelope.header_size..file.size - envelope.trailer_size]
}
