// Answers a list of patterns on all cores, each with a line such as "c?t: cat cot" or "c?t: 2".
import parallel
import ./dictionary { Dictionary }
import ./patterns { Pattern }
import ./scores { Score }
import ./sieves { Answers, Sieve }

// So many patterns share a walk, if they're of one length. More would leave cores idle.
const max_team_size = 2048

// The numbers of some patterns that share a walk.
type Team = List<Size>

fn teams_of(queries: [Pattern]) -> List<Team> {
  var by_length = Map<Size, Team>()
  for number, query in queries { by_length.get_or_insert(query.text.size, []).push(number) }

  var teams = List<Team>()
  for _, edit team in by_length {
    // A sieve's loop over each pattern's letters is then easy to predict.
    team.sort_by_int(number => queries[number].text.count(symbol => symbol.is_letter()))
    for part in team.chunks(max_team_size) { teams.push(copy part) }
  }

  teams
}

fn sieve_for(team: Team, queries: [Pattern], min_score: Score) -> Sieve {
  Sieve.of(team.map(number => queries[number]), min_score)
}

// Returns each pattern's team, and its number in that.
fn seats_in(teams: [Team]) -> List<(Size, Size)> {
  var seats = List.filled(teams.sum(team => Int(team.size)), (Size(0), Size(0)))
  for i, team in teams {
    for member, number in team { seats[number] = (i, member) }
  }

  seats
}

pub fn count_lines(dictionary: Dictionary, queries: [Pattern], min_score: Score) -> List<u8> {
  teams = teams_of(queries)
  counts = parallel.map(teams, team => sieve_for(team, queries, min_score).counts(dictionary))
  var lines = List<u8>()
  for number, (team, member) in seats_in(teams) {
    lines.extend(queries[number].text)
    lines.extend(": ")
    lines.extend_number(counts[team][member], 10)
    lines.push('\n')
  }

  lines
}

pub data Limits {
  batch: Size = 1 << 15,  // patterns that are answered before any is written
  room: Size = 128 << 20,  // bytes for their answers, and as many for those that don't fit at first
  piece: Size = 256 << 10,  // bytes of lines that one core spells out at a time
}

// So few patterns of one length are given whatever room they need.
const small_team_size = 16

const pieces_per_round = 6

// Passes on the lines in pieces.
pub inline fn word_lines<E>(
  dictionary: Dictionary,
  queries: [Pattern],
  min_score: Score,
  with_scores: Bool,
  limits: Limits,
  add: nonblocking fn([u8]) fails E,
) {
  for batch in queries.chunks(limits.batch) {
    teams = teams_of(batch)
    var seats = seats_in(teams)
    var answers = parallel.map(teams, team => {
      room = if team.size > small_team_size { limits.room / teams.size } else { Size.largest() }
      sieve_for(team, batch, min_score).answers(dictionary, room, with_scores)
    })

    // A team that outgrew its share has only been counted. Its patterns are answered again, a
    // roomful at a time, as their turn comes. No other team or batch pays for that.
    var done: Size = 0
    while done < batch.size {
      (end, numbers) = next_roomful(batch, seats, answers, done, limits.room)
      again = numbers.map(number => batch[number])
      new_teams = teams_of(again)
      for i, (team, member) in seats_in(new_teams) {
        seats[numbers[i]] = (teams.size + team, member)
      }

      answers.append(parallel.map(new_teams, team => {
        sieve_for(team, again, min_score).answers(dictionary, Size.largest(), with_scores)
      }))

      write_lines(batch[done..end], seats[done..end], answers, limits.piece, add)
      answers.truncate(teams.size)
      done = end
    }
  }
}

// Goes on from `start` until the answers that weren't kept would fill the room. Returns where it
// stopped, and the numbers of their patterns.
fn next_roomful(
  batch: [Pattern],
  seats: [(Size, Size)],
  answers: [Answers],
  start: Size,
  room: Size,
) -> (Size, List<Size>) {
  var numbers = List<Size>(), counts_by_length = Map<Size, Int>(), size = 0
  for number in start..batch.size {
    (team, member) = seats[number]
    if answers[team].are_kept { continue }

    numbers.push(number)
    edit count = counts_by_length.get_or_insert(batch[number].text.size, 0)
    count += 1
    if count > small_team_size { size += answers[team].max_size_of(member) }
    if size > room { return (number + 1, numbers) }
  }

  (batch.size, numbers)
}

// Other cores spell out the next pieces while this one passes some on.
inline fn write_lines<E>(
  queries: [Pattern],
  seats: [(Size, Size)],
  answers: [Answers],
  piece_size: Size,
  add: nonblocking fn([u8]) fails E,
) {
  var cuts: List<Size> = [0], size = 0
  for number, (team, member) in seats {
    size += queries[number].text.size + answers[team].max_size_of(member)
    if size >= piece_size or number + 1 == seats.size {
      cuts.push(number + 1)
      size = 0
    }
  }

  var rounds = List.filled(2, List.filled(pieces_per_round, List<u8>()))
  _ = rounds.pipeline(
    (cuts.size - 1).ceil_div(pieces_per_round),
    (round, edit pieces) => {
      own_cuts = cuts[round * pieces_per_round..]
      pieces.truncate(own_cuts.size - 1)
      pieces.parallel_each((i, edit piece) => {
        piece.clear()
        for number in own_cuts[i]..own_cuts[i + 1] {
          (team, member) = seats[number]
          piece.extend(queries[number].text)
          piece.push(':')
          answers[team].write(member, edit piece)
          piece.push('\n')
        }
      })

      true
    },
    (_, edit pieces) => for piece in pieces { add(piece) },
  )
}
