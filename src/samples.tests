// Word lists for the tests.
import ./envelope
import ./packer
import ./scores { Score }
import ./words

// With so few letters, generated words often share beginnings and endings.
pub type FewLetters = a | b | z
pub data ShortWord { first: FewLetters, rest: [FewLetters?; 4] }

pub fn ShortWord.text(self) -> Text {
  var text = "{@first.name}"
  for slot in @rest {
    if slot is some(letter) { text.add(letter.name) }
  }

  text
}

pub data Line { word: ShortWord, score: Score? }

pub fn Line.text(self) -> Text {
  if @score is some(score) { "{@word.text()};{score}" } else { @word.text() }
}

// The plain way to read lines such as cat and cat;60. The words are in alphabetical order.
pub fn last_scores(lines: [Text]) -> Map<Text, Score> {
  var found = Map<Text, Score>()
  for line in lines.sorted_by(own => own.cut(';').0) {
    (word, digits) = line.cut(';')
    found[word] = Score((digits else "50").to_int() else panic("not a score"))
  }

  found
}

pub fn packed(list: [Text]) -> List<u8> {
  packer.pack(words.parse_list(copy list.join("\n").bytes)) catch _ { panic("not a word list") }
}

pub fn automaton_of(list: [Text]) -> List<u8> {
  file = packed(list)
  copy file[envelope.header_size..file.size - envelope.trailer_size]
}
