import ./dictionary as dictionaries
import ./patterns
import ./samples { packed }

test "a survey is the same whether it's new, remembered or forgotten" {
  dictionary = dictionaries.open(packed(["at", "cat", "cot", "cow", "dog"]))
  var surveyor = Surveyor(dictionary, room: each(1, 2, 100))
  for _ in 0..2 {
    for (text, count) in [("c??", 3), ("c??", 3), ("?o?", 3), ("??", 1), ("x??", 0)] {
      expect surveyor.survey(patterns.parse(text) else never).count == count
    }

    survey = surveyor.survey(patterns.parse("c??") else never)
    expect survey.uses[1]['o' - 'a'] == 2
    expect survey.letters_at(2) == patterns.only('t') | patterns.only('w')
  }
}
