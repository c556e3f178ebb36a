import ./dictionary as dictionaries
import ./samples { Line, ShortWord, packed }

fn all_words(file: [u8]) -> List<Text> {
  var found = List<Text>()
  each_word(dictionaries.open(file), (word, _) => found.push(word.utf8_lossy()))
  found
}

test "the words that come out are the ones that went in" (list: List<ShortWord>) {
  texts = list.map(word => word.text())
  expect all_words(packed(texts)) == Set.of(texts).keys().sorted()
}

test "a word can be far longer than the stack is deep" {
  long = "ab".repeat(100_000)
  expect all_words(packed([long, "b"])) == [long, "b"]
}

test "each word is listed and looked up with its last score" (lines: List<Line>, other: ShortWord) {
  list = lines.map(line => line.text())
  (dictionary, last) = (dictionaries.open(packed(list)), samples.last_scores(list))
  var listed = Map<Text, Score>()
  each_word(dictionary, (word, score) => { listed[word.utf8_lossy()] = score })
  expect listed == last
  for word in last.keys() + [other.text()] { expect score_of(dictionary, word) == last.get(word) }
}
