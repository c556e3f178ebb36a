import random
import ./invent
import ./samples

fn shown(word: Str, score: Score) -> Text {
  if score == 50 { word } else { "{word};{score}" }
}

// The plain version.
fn plain_words(text: [u8]) -> List<Text> {
  var list = List<Text>()
  for index, line in text.lines() {
    (before, after) = line.cut(';')
    (word, digits, number) =
      (before.trim().lower_ascii(), (after else "50".bytes).trim(), index + 1)
    if not (digits.all(byte => byte.is_digit()) and digits.to_int() is some(0..=100)) {
      fail BadLine { number, mistake: :bad_score }
    }

    if word.is_empty() and after is not none { fail BadLine { number, mistake: :no_word } }
    if not word.all(byte => byte is 'a'..='z') { fail BadLine { number, mistake: :not_a_word } }
    if not word.is_empty() { list.push(concat([word, ";", digits]).utf8_lossy()) }
  }

  samples.last_scores(list).map((word, score) => shown(word, score))
}

fn words_of(text: [u8], piece_size: Size = 1000) -> List<Text> {
  list = parse_list(copy text, piece_size)
  var found = List<Text>()
  for group in 0..group_count {
    if list.group_size(group) == 0 { continue }

    var previous = List<u8>(), promised = 0
    sorted = list.sorted_group(group)
    for first in 0..sorted.size() by 7 {
      slab = sorted.slab(first, 7)
      for spelling in slab.spellings {
        word = slab.text[spelling.start..][..spelling.size]
        expect previous.common_prefix(word).size == promised
        (previous, promised) = (copy word, spelling.shared_with_next)
        found.push(shown(word.map(code => 'a' + code - 1).utf8_lossy(), spelling.score))
      }
    }

    expect promised == 0
  }

  found
}

test "blank lines and the space around a word are ignored" {
  expect words_of("cat\r\n\n  dog \nemu") == ["cat", "dog", "emu"]
  expect words_of(each("", "\n", " \r")) == []
}

test "a word with anything but letters is refused" {
  line =
    each("ice cream", "x-ray", "r2d2", "café", "x-ray;50", "a\rb", "@", "[", "`", "\{", "\u{b}")
  expect words_of("cat\n\n{line}\n1\n", each(1, 1000)) fails BadLine {
    number: 3,
    mistake: :not_a_word,
  }
}

test "a word may have a score, with space around either" {
  expect words_of("a;0\n B ;\t100 \r\nc;007\nd;50\ne\nf;{"0".repeat(40)}9")
    == ["a;0", "b;100", "c;7", "d", "e", "f;9"]
}

test "a semicolon needs a word before it and a valid score after it" {
  for score in [
    "",
    " ",
    "101",
    "256",
    "-1",
    "+5",
    "5.0",
    "5 0",
    "1e1",
    "x",
    "5;",
    "5;5",
    "9".repeat(30),
  ] {
    expect words_of("cat;1\nemu;{score}\n") fails BadLine { number: 2, mistake: :bad_score }
  }

  expect words_of(" ;50") fails BadLine { number: 1, mistake: :no_word }
}

test "a word's last line decides its score, whatever follows each of its lines" {
  piece_size = each(1, 1000)
  expect words_of("cat;1\ncaw\ncat;2\ncab\n", piece_size) == ["cab", "cat;2", "caw"]
  expect words_of("a;9\nA;3\nb;9\nb\nc\nc;9", piece_size) == ["a;3", "b", "c;9"]
}

test "and so it does among many repeats, in pieces with and without scores" (
  seed: Int,
  piece_size: u8,
) {
  var rng = random.new(seed), text = ""
  share = rng.float()
  for _ in 0..rng.below(60) {
    text.add("z".repeat(20 * rng.below(2)))
    for _ in 0..rng.between(1, 3) {
      text.add(if rng.chance(0.5) { "a" } else { "Z" })
    }

    text.add(if rng.chance(share) { ";{rng.below(101)}\n" } else { "\n" })
  }

  expect words_of(text, 1 + Int(piece_size)) == plain_words(text)
}

test "any text is read or refused as the plain version does" (picks: List<u8>, piece_size: u8) {
  symbols = "aabbzAZ\n\n\n\r \t\u{c}" + each("", ";;019")
  text = picks.map(pick => if pick < 250 { symbols[Int(pick) % symbols.size] } else { pick })
  plain = plain_words(text) catch e {
    expect words_of(text, 1 + piece_size / 4) fails BadLine { number: e.number, mistake: e.mistake }
    return
  }

  expect words_of(text, 1 + piece_size / 4) == plain
}

test "long words that begin alike are sorted, and their repeats are dropped" (seed: Int) {
  var rng = random.new(seed), text = ""
  for _ in 0..rng.below(30) {
    text.add("z".repeat(rng.below(3) * rng.below(36)))
    for _ in 0..rng.below(3) {
      text.add(if rng.chance(0.5) { "a" } else { "Z" })
    }

    text.add("\n")
  }

  expect words_of(text, 200) == plain_words(text)
}

test "thousands of words are sorted" {
  sorted = invent.words(3000, 1)
  var list = sorted + sorted[..500], rng = random.new(1)
  rng.shuffle(edit list)
  expect words_of(list.join(each("\n", "\r\n"))) == sorted
}
