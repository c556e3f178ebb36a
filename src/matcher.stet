// Answers a list of patterns on all cores, each with a line such as "c?t: cat cot" or "c?t: 2".
import parallel
import ./dictionary { Dictionary }
import ./patterns { Pattern }
import ./scores { Score }
import ./sieves { Answers, Outcome, Sieve }

// So many patterns share a walk, if they're of one length. More would leave cores idle.
const max_team_size = 2048

// The numbers of some patterns that share a walk.
type Team = List<Size>

fn teams_of(queries: [Pattern]) -> List<Team> {
  var by_length = Map<Size, Team>()
  for number, query in queries { by_length.get_or_insert(query.text.size, []).push(number) }

  var teams = List<Team>()
  for _, edit team in by_length {
    // A sieve's loop over each pattern's letters is then easy to predict.
    team.sort_by_int(number => queries[number].text.count(symbol => symbol.is_letter()))
    for part in team.chunks(max_team_size) { teams.push(copy part) }
  }

  teams
}

fn sieve_for(team: Team, queries: [Pattern], min_score: Score) -> Sieve {
  Sieve.of(team.map(number => queries[number]), min_score)
}

// Which team a pattern is in, and its number there.
data Seat { team: Size, member: Size }

fn seats_in(teams: [Team]) -> List<Seat> {
  var seats = List.filled(teams.sum(team => Int(team.size)), Seat { team: 0, member: 0 })
  for team, numbers in teams {
    for member, number in numbers { seats[number] = Seat { team, member } }
  }

  seats
}

pub fn count_lines(dictionary: Dictionary, queries: [Pattern], min_score: Score) -> List<u8> {
  teams = teams_of(queries)
  counts = parallel.map(teams, team => sieve_for(team, queries, min_score).counts(dictionary))
  var lines = List<u8>()
  for number, seat in seats_in(teams) {
    lines.extend(queries[number].text)
    lines.extend(": ")
    lines.extend_number(counts[seat.team][seat.member], 10)
    lines.push('\n')
  }

  lines
}

pub data Limits {
  batch: Size = 1 << 15,  // patterns that are answered before any is written
  room: Size = 128 << 20,  // bytes for their answers, and as many for those that don't fit at first
  piece: Size = 256 << 10,  // bytes of lines that one core spells out at a time
}

const small_team_size = 16

// A small team is given whatever room it needs. Its words are only spelled once, so answering its
// patterns apart would take more walks and save little memory.
fn is_held_to_room(team_size: Size) -> Bool { team_size > small_team_size }

// Passes on the lines in pieces.
pub inline fn word_lines<E>(
  dictionary: Dictionary,
  queries: [Pattern],
  min_score: Score,
  with_scores: Bool,
  limits: Limits,
  add: nonblocking fn([u8]) fails E,
) {
  request = Request { dictionary, min_score, with_scores }
  for batch in queries.chunks(limits.batch) {
    first = Pass.of(batch, request, limits.room)

    // A team that outgrew its share has only been counted. Its patterns are answered in a second
    // pass, a roomful at a time, as their turn comes. No other team or batch pays for that.
    var done: Size = 0
    while done < batch.size {
      (end, unanswered) = first.next_roomful(done, limits.room)
      second = Pass.of(unanswered, request, Size.largest())
      write_lines(first.lines(done, end, second), limits.piece, add)
      done = end
    }
  }
}

data Request { dictionary: read Dictionary, min_score: Score, with_scores: Bool }

// What came of one walk for each team of some patterns.
type Pass { queries: [Pattern], seats: List<Seat>, outcomes: List<Outcome> }

// The teams have equal shares of the room.
fn Pass.of(queries: [Pattern], request: Request, room: Size) -> Pass {
  teams = teams_of(queries)
  outcomes = parallel.map(teams, team => {
    share = if is_held_to_room(team.size) { room / teams.size } else { Size.largest() }
    sieve = sieve_for(team, queries, request.min_score)
    sieve.answer(request.dictionary, share, request.with_scores)
  })

  Pass { queries, seats: seats_in(teams), outcomes }
}

// Goes on from `start` until the answers that weren't kept would fill the room. Returns where it
// stopped, and their patterns.
fn Pass.next_roomful(self, start: Size, room: Size) -> (Size, List<Pattern>) {
  var unanswered = List<Pattern>(), team_sizes_by_length = Map<Size, Size>(), size = 0
  for number in start..@queries.size {
    (query, seat) = (@queries[number], @seats[number])
    :counted(counts, word_size) = @outcomes[seat.team] else continue

    unanswered.push(query)
    edit team_size = team_sizes_by_length.get_or_insert(query.text.size, 0)
    team_size += 1
    if is_held_to_room(team_size) { size += counts[seat.member] * word_size }
    if size > room { return (number + 1, unanswered) }
  }

  (@queries.size, unanswered)
}

// A pattern, and where its words are.
data Line { label: [u8], answers: read Answers, member: Size }

// Returns none if the pattern's words were only counted.
fn Pass.line(self, number: Size) -> Line? {
  seat = @seats[number]
  :kept(answers) = @outcomes[seat.team] else return none
  Line { label: @queries[number].text, answers, member: seat.member }
}

// `second` has just the patterns from `start` to `end` that this pass left unanswered.
fn Pass.lines(self, start: Size, end: Size, second: Pass) -> List<Line> {
  var lines = List<Line>(), answered_again: Size = 0
  for number in start..end {
    if @line(number) is some(line) {
      lines.push(line)
    } else {
      lines.push(second.line(answered_again) else panic("a second pass has room for every answer"))
      answered_again += 1
    }
  }

  lines
}

fn Line.write(self, edit out: List<u8>) {
  out.extend(@label)
  out.push(':')
  @answers.write(@member, edit out)
  out.push('\n')
}

const pieces_per_round = 6

// Other cores spell out the next pieces while this one passes some on.
inline fn write_lines<E>(lines: [Line], piece_size: Size, add: nonblocking fn([u8]) fails E) {
  var cuts: List<Size> = [0], size = 0
  for number, line in lines {
    size += line.label.size + line.answers.max_size_of(line.member)
    if size >= piece_size or number + 1 == lines.size {
      cuts.push(number + 1)
      size = 0
    }
  }

  var rounds = List.filled(2, List.filled(pieces_per_round, List<u8>()))
  _ = rounds.pipeline(
    (cuts.size - 1).ceil_div(pieces_per_round),
    (round, edit pieces) => {
      own_cuts = cuts[round * pieces_per_round..]
      pieces.truncate(own_cuts.size - 1)
      pieces.parallel_each((i, edit piece) => {
        piece.clear()
        for line in lines[own_cuts[i]..own_cuts[i + 1]] { line.write(edit piece) }
      })

      true
    },
    (_, edit pieces) => for piece in pieces { add(piece) },
  )
}
