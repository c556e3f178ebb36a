// Answers a list of patterns on all cores, each with a line such as "c?t: cat cot" or "c?t: 2".
import parallel
import ./dictionary { Dictionary }
import ./sieves { Sieve }

// So many patterns share a walk, if they're of one length. More would leave cores idle.
const max_team_size = 2048

// The numbers of some patterns that share a walk.
type Team = List<Size>

fn teams_of(texts: [[u8]]) -> List<Team> {
  var by_length = Map<Size, Team>()
  for number, text in texts { by_length.get_or_insert(text.size, []).push(number) }

  var teams = List<Team>()
  for _, edit team in by_length {
    // A sieve's loop over each pattern's letters is then easy to predict.
    team.sort_by_int(number => texts[number].count(symbol => symbol.is_letter()))
    for part in team.chunks(max_team_size) { teams.push(copy part) }
  }

  teams
}

fn sieve_for(team: Team, texts: [[u8]]) -> Sieve { Sieve.of(team.map(number => texts[number])) }

fn count_matches(dictionary: Dictionary, texts: [[u8]]) -> List<Size> {
  teams = teams_of(texts)
  var counts = List.filled(texts.size, Size(0))
  for i, own in parallel.map(teams, team => sieve_for(team, texts).counts(dictionary)) {
    for member, number in teams[i] { counts[number] = own[member] }
  }

  counts
}

// The patterns have to be valid.
pub fn count_lines(dictionary: Dictionary, texts: [[u8]]) -> List<u8> {
  var lines = List<u8>()
  for number, count in count_matches(dictionary, texts) {
    lines.extend(texts[number])
    lines.extend(": ")
    lines.extend_number(count, 10)
    lines.push('\n')
  }

  lines
}

// The words of some patterns in a row. Pattern i's are in `words` from `starts[i]`.
type Batch { words: List<u8> = [], starts: List<Size> = [] }

// Passes on the lines in pieces. The words are counted first, so that about `batch_size` bytes of
// them can be found at a time, while the batch before is being written.
pub inline fn word_lines<E>(
  dictionary: Dictionary,
  texts: [[u8]],
  batch_size: Size,
  add: nonblocking fn([u8]) fails E,
) {
  counts = count_matches(dictionary, texts)
  sizes = List.filled_by(texts.size, number => Size(counts[number] * (1 + texts[number].size)))
  var cuts: List<Size> = [0], total = 0
  for number, size in sizes {
    total += size + sieves.slack
    if total >= batch_size or number + 1 == sizes.size {
      cuts.push(number + 1)
      total = 0
    }
  }

  var batches = List.filled(2, Batch {})
  _ = batches.pipeline(
    cuts.size - 1,
    (i, edit batch) => {
      batch.find(dictionary, texts[cuts[i]..cuts[i + 1]], sizes[cuts[i]..cuts[i + 1]])
      true
    },
    (i, edit batch) => for member, start in batch.starts {
      add(texts[cuts[i] + member])
      add(":")
      add(batch.words[start..][..sizes[cuts[i] + member]])
      add("\n")
    },
  )
}

fn Batch.find(edit self, dictionary: Dictionary, texts: [[u8]], sizes: [Size]) {
  teams = teams_of(texts)
  var starts = List.filled(texts.size, Size(0)), bounds: List<Int> = [0], total: Size = 0
  for team in teams {
    for number in team {
      starts[number] = total
      total += sizes[number] + sieves.slack
    }

    bounds.push(total)
  }

  @words.grow_to(total, 0)
  parallel.parts(edit @words, bounds, (i, edit out) => {
    var ends = teams[i].map(number => Size(starts[number] - bounds[i]))
    sieve_for(teams[i], texts).write_words(dictionary, edit out, edit ends)
  })

  @starts = starts
}
