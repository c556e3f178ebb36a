import random
import ./invent

// The plain version.
fn plain_words(text: [u8]) -> List<Text> {
  var list = List<Text>()
  for index, line in text.lines() {
    word = line.trim().lower_ascii()
    if not word.all(byte => byte is 'a'..='z') { fail NotAWord { line_number: index + 1 } }
    if not word.is_empty() { list.push(word.utf8_lossy()) }
  }

  list.sort()
  list.dedup()
  list
}

fn words_of(text: [u8], piece_size: Size = 1000) -> List<Text> {
  list = parse_list(copy text, piece_size)
  var found = List<Text>()
  for group in 0..group_count {
    if list.group_size(group) == 0 { continue }

    var previous = List<u8>(), promised = 0
    sorted = list.sorted_group(group)
    for first in 0..sorted.size() by 7 {
      slab = sorted.slab(first, 7)
      for spelling in slab.spellings {
        word = slab.text[spelling.start..][..spelling.size]
        expect previous.common_prefix(word).size == promised
        (previous, promised) = (copy word, spelling.shared_with_next)
        found.push(word.map(code => 'a' + code - 1).utf8_lossy())
      }
    }

    expect promised == 0
  }

  found
}

test "blank lines and the space around a word are ignored" {
  expect words_of("cat\r\n\n  dog \nemu") == ["cat", "dog", "emu"]
  expect words_of(each("", "\n", " \r")) == []
}

test "a line with anything but letters is refused" {
  line = each("ice cream", "x-ray", "r2d2", "café", "cat;50", "a\rb", "@", "[", "`", "\{", "\u{b}")
  expect words_of("cat\n\n{line}\n1\n", each(1, 1000)) fails NotAWord { line_number: 3 }
}

test "any text is read or refused as the plain version does" (picks: List<u8>, piece_size: u8) {
  symbols = "aabbzAZ\n\n\n\r \t\u{c}"
  text = picks.map(pick => if pick < 250 { symbols[Int(pick) % symbols.size] } else { pick })
  plain = plain_words(text) catch e {
    expect words_of(text, 1 + piece_size / 4) fails NotAWord { line_number: e.line_number }
    return
  }

  expect words_of(text, 1 + piece_size / 4) == plain
}

test "long words that begin alike are sorted, and their repeats are dropped" (seed: Int) {
  var rng = random.new(seed), text = ""
  for _ in 0..rng.below(30) {
    text.add("z".repeat(rng.below(3) * rng.below(36)))
    for _ in 0..rng.below(3) {
      text.add(if rng.chance(0.5) { "a" } else { "Z" })
    }

    text.add("\n")
  }

  expect words_of(text, 200) == plain_words(text)
}

test "thousands of words are sorted" {
  sorted = invent.words(3000, 1)
  var list = sorted + sorted[..500], rng = random.new(1)
  rng.shuffle(edit list)
  expect words_of(list.join(each("\n", "\r\n"))) == sorted
}
