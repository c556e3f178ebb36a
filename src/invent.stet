// Makes up pronounceable words, for trying the tool without a real word list.
import random

// A sound that's listed twice is chosen twice as often.
const openings: List<Text> = sounds(
  "b b c c d d d f g g h h j k l l l m m m n n n p p r r r r s s s s t t t t v w y z "
    + "bl br ch cl cr dr fl fr gl gr pl pr qu sc sh sk sl sm sn sp st st str sw th tr"
)

const vowels: List<Text> =
  sounds("a a a a a e e e e e e i i i i o o o o u u ai ea ee ia io oa oo ou")

const inner_closings: List<Text> = sounds("l l m n n n r r r s s t")

const final_closings: List<Text> = sounds(
  "b c d d f g k l l m n n p r r s s s t t t w x y "
    + "ch ck ct ds ft ld ll lt mp nd ng ns nt ps rd rn rs rt sh sk sp ss st th ts"
)

// These give the words shared endings, as a real language's have.
const suffixes: List<Text> =
  sounds("al ant ate ed ed en er er ers es est ic ing ing ion ish ist ous y")

const syllable_counts: [Int; 10] = [1, 1, 1, 2, 2, 2, 2, 3, 3, 4]

fn sounds(list: Str) -> List<Text> { list.words().map(sound => "{sound}") }

// Returns that many different words, in alphabetical order. A seed always gives the same ones.
pub fn words(count: Size, seed: Int) -> List<Text> {
  var rng = random.new(seed), found = Set<Text>()
  while found.size < count {
    word = make_word(edit rng)
    if word.size >= 2 { found.add(word) }
  }

  var sorted = found.keys()
  sorted.sort_by(word => word[..])
  sorted
}

fn make_word(edit rng: random.Rng) -> Text {
  var word = ""
  syllables = syllable_counts[rng.below(syllable_counts.size)]
  for syllable in 0..syllables {
    if syllable > 0 and rng.chance(0.15) { add_sound(edit word, inner_closings, edit rng) }
    if syllable > 0 or rng.chance(0.75) { add_sound(edit word, openings, edit rng) }
    add_sound(edit word, vowels, edit rng)
  }

  if rng.chance(0.75) {
    add_sound(edit word, final_closings, edit rng)
    if rng.chance(0.4) { add_sound(edit word, suffixes, edit rng) }
  }

  word
}

fn add_sound(edit word: Text, choices: [Text], edit rng: random.Rng) {
  word.add(choices[rng.below(choices.size)])
}
