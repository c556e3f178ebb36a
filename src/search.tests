import ./dictionary as dictionaries
import ./samples { ShortWord, packed }

fn all_words(file: [u8]) -> List<Text> {
  var found = List<Text>()
  each_word(dictionaries.open(file), (word, _) => found.push(word.utf8_lossy()))
  found
}

test "the words that come out are the ones that went in" (list: List<ShortWord>) {
  texts = list.map(word => word.text())
  expect all_words(packed(texts)) == Set.of(texts).keys().sorted()
}

test "a word can be far longer than the stack is deep" {
  long = "ab".repeat(100_000)
  expect all_words(packed([long, "b"])) == [long, "b"]
}
