// Sums up the words that fit a pattern, without keeping the words.
import ./dictionary { Dictionary }
import ./patterns { Letters, alphabet_size }
import ./search

pub data Survey {
  count: Int,
  // For each position, how many of the words have each letter there.
  uses: List<[u32; alphabet_size]>,
}

// Returns the letters that at least one word has at this position.
pub fn Survey.letters_at(self, position: Size) -> Letters {
  var letters: Letters = 0
  for letter, count in @uses[position] { letters |= u32(count > 0) << letter }
  letters
}

// A backtracking search meets the same patterns again and again, so this remembers recent answers.
pub type Surveyor {
  dictionary: read Dictionary,
  recent: Map<List<Letters>, Frozen<Survey>>,
  room: Size,
}

pub fn Surveyor.new(dictionary: Dictionary, room: Size = 50_000) -> Surveyor {
  Surveyor { dictionary, recent: Map(), room }
}

pub fn Surveyor.survey(edit self, pattern: [Letters]) -> Frozen<Survey> {
  if @recent.get(pattern) is some(known) { return known }

  var survey = Survey { count: 0, uses: List.filled(pattern.size, [u32(0); alphabet_size]) }
  search.each_match(@dictionary, pattern, word => {
    survey.count += 1
    for position, letter in word { survey.uses[position][letter - 'a'] += 1 }
  })

  if @recent.size >= @room { @recent.clear() }
  result = Frozen.of(survey)
  @recent[pattern] = result
  result
}
