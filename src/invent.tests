test "the words are different, sorted and as many as were asked for" (count: u8, seed: Int) {
  invented = words(count, seed)
  expect invented.size == count
  for i in 1..invented.size { expect invented[i - 1] < invented[i] }
}

test "every word has a vowel, and no long run of consonants" {
  for word in words(3000, 1) {
    expect word.bytes.all(byte => byte is 'a'..='z')
    runs = word.split_in(ascii_set("aeiouy"))
    expect runs.size > 1 and runs.all(run => run.size <= 4)
  }
}

test "the seed decides the words" {
  expect words(20, 7) == words(20, 7)
  expect words(20, 7) != words(20, 8)
}
