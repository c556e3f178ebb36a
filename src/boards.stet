// A grid that's being filled: which letters each square can still have, and how many words each
// slot can. Every change can be undone.
import bitset { BitSet }
import ./dictionary { Dictionary }
import ./grids { Grid, Square }
import ./patterns { Letters, alphabet_size }
import ./search
import ./surveys { Source, Survey, Surveyor }

// The placed words that are the reason for something, numbered from 0 in the order of their
// placing. It would be so whatever the other placed words were.
pub type Blame = BitSet

pub data Candidates {
  words: List<List<u8>>,  // just those that were asked for
  total: Size,
  blame: Blame,  // why the slot has no other candidates
}

data Ranked { merit: F64, start: Size }

// What a point of a word's score adds to its merit, which is a logarithm. So ten points make up for
// leaving the crossings a third as much choice.
const merit_per_point = 3.0.ln() / 10.0

// One of the slots that a square is in, and the square's position there.
data Seat { slot: Size, position: Size }

// A block has no letters. The blame is an index into the board's.
data Cell { letters: Letters, blame: Size = 0 }

// One of a slot's squares, and the other slot that it's in.
data Link { square: Size, crossing: Seat? = none }

type Entry {
  links: List<Link>,
  survey: Frozen<Survey>,
  is_placed: Bool = false,
  is_pending: Bool = false,
}

// A slot whose squares have narrowed since its survey, and the count in that.
data Pending { slot: Size, count: Size }

// How long each of the board's histories was.
pub data Checkpoint { narrowed: Size, surveyed: Size, placed: Size, blames: Size }

pub type Board {
  dictionary: read Dictionary,
  surveyor: Surveyor,
  cells: List<Cell>,
  entries: List<Entry>,
  // Each blame is this many numbers in a row, with a bit for each slot's word. The first is empty.
  blame_size: Size,
  blames: List<u64>,
  placed_words: Map<List<u8>, Size> = Map(),  // Each has its number.
  // These say what was there before each change.
  narrowed: List<(Size, Cell)> = [],
  surveyed: List<(Size, Frozen<Survey>)> = [],
  placed: List<(Size, List<u8>)> = [],
  // These are scratch space.
  pending: List<Pending> = [],
  pattern: List<Letters> = [],
}

// Returns none if the setter's letters already leave some slot with no candidates.
pub fn Board.of(puzzle: Grid, source: Source) -> Board? {
  cells = puzzle.squares.map(square => Cell { letters: letters_for(square) })
  var surveyor = Surveyor(source), entries = List<Entry>()
  var seats = List<Seat?>.filled(cells.size, none)
  for index, slot in puzzle.slots() {
    squares = puzzle.indexes(slot)
    var links = List<Link>()
    for position, square in squares {
      seat = Seat { slot: index, position }
      if seats[square] is some(across) {
        entries[across.slot].links[across.position].crossing = seat
      }

      links.push(Link { square, crossing: replace(edit seats[square], seat) })
    }

    pattern = squares.map(square => cells[square].letters)
    survey = if puzzle.has_blank(slot) {
      surveyor.survey(pattern)
    } else {
      surveyor.survey_written(pattern)
    }

    if survey.count == 0 { return none }
    entries.push(Entry { links, survey })
  }

  blame_size = entries.size.ceil_div(64)
  var board = Board {
    dictionary: source.dictionary,
    surveyor,
    cells,
    entries,
    blame_size,
    blames: List.filled(blame_size, 0),
  }

  // No word is to blame yet, so the order doesn't matter. Every survey has its say before any is
  // done again.
  for entry in board.entries {
    for position, link in entry.links {
      board.cells[link.square].letters &= entry.survey.letters[position]
    }
  }

  for slot in 0..board.entries.size { board.make_pending(slot) }
  if board.settle() is none { board } else { none }
}

fn letters_for(square: Square) -> Letters {
  match square {
    :block => 0
    :blank => patterns.any_letter
    :letter(letter) => patterns.only(letter)
  }
}

// Returns the open slot with the fewest candidates, or none if every slot has its word.
pub fn Board.most_constrained_slot(self) -> Size? {
  slot = try @entries.find_min_by(entry => (entry.is_placed, entry.survey.count))
  if @entries[slot].is_placed { none } else { slot }
}

// Ranks the unused words that fit the slot, and returns up to `limit` of them from the rank
// `first`. The best score well, and leave the crossings the most choice, which is the product of
// their counts.
pub fn Board.candidates(self, slot: Size, first: Size, limit: Size) -> Candidates {
  entry = @entries[slot]
  length = entry.links.size
  var letters = List<u8>(), ranking = List<Ranked>(), blame = Blame()
  for link in entry.links { blame.add_all(@blame_at(@cells[link.square].blame)) }

  weights = List.filled_by(
    length,
    at => @weights(entry.links[at], entry.survey.letters[at], entry.survey.count),
  )
  @surveyor.with_words(
    entry.survey,
    words => for word in 0..words.count {
      start = letters.size
      var merit = 0.0
      for position in 0..length {
        letter = words.letter(word, position)
        merit += weights[position][letter]
        letters.push('a' + letter)
      }

      if @placed_words.get(letters[start..]) is some(number) {
        blame.add(number)
        continue
      }

      if @dictionary.has_scores() {
        score = search.score_of(@dictionary, letters[start..]) else panic("a candidate is listed")
        merit += merit_per_point * F64(score)
      }

      ranking.push(Ranked { merit, start })
    },
  )

  ranking.sort_by(word => (-word.merit, letters[word.start..][..length]))
  words = ranking[first..].first_items(limit).map(word => copy letters[word.start..][..length])
  Candidates { words, total: ranking.size, blame }
}

// These are logarithms, so that a long word's product doesn't overflow. They're only worked out for
// the letters that the square can have, and if there's more than one word to rank.
fn Board.weights(self, link: Link, letters: Letters, word_count: Size) -> [F64; alphabet_size] {
  var weights = [0.0; alphabet_size]
  if word_count > 1 and link.crossing is some(crossing) {
    for letter, count in @entries[crossing.slot].survey.uses_at(crossing.position) {
      if (letters >> letter) & 1 == 1 { weights[letter] = F64(count).ln() }
    }
  }

  weights
}

// Writes one of the slot's candidates in it. If that leaves another slot with none, this returns
// the words to blame, and the board is then only good for undoing.
pub fn Board.place(edit self, slot: Size, word: [u8]) -> Blame? {
  number = @placed.size
  @entries[slot].is_placed = true
  @placed_words[word] = number
  @placed.push((slot, copy word))

  blame = @blames.size
  @blames.grow_by(@blame_size, 0)
  @blames[blame + number / 64] = u64(1) << (number % 64)
  for position, letter in word {
    @narrow(@entries[slot].links[position], patterns.only(letter), blame)
  }

  @settle()
}

// Surveys the pending slots, and rules out the letters that none of their words have, which makes
// their crossings pending too. The smallest goes first, as it's the quickest and likeliest to fail.
// The order decides which words get the blame, and so how soon a budget runs out.
fn Board.settle(edit self) -> Blame? {
  while @pending.find_min_by(pending => pending.count) is some(index) {
    slot = @pending.swap_remove(index).slot
    @entries[slot].is_pending = false

    var lost: Letters = 0
    @pattern.clear()
    for position, link in @entries[slot].links {
      letters = @cells[link.square].letters
      @pattern.push(letters)
      lost |= @entries[slot].survey.letters[position] & ~letters
    }

    if lost == 0 { continue }

    survey = @surveyor.narrow(@entries[slot].survey, @pattern)
    if survey.count == 0 {
      while @pending.pop() is some(pending) { @entries[pending.slot].is_pending = false }
      return @blame_at(@add_blame(slot))
    }

    if survey.letters != @pattern {
      blame = @add_blame(slot)
      for position, letters in survey.letters {
        @narrow(@entries[slot].links[position], letters, blame)
      }
    }

    @surveyed.push((slot, replace(edit @entries[slot].survey, survey)))
  }

  none
}

inline fn Board.narrow(edit self, link: Link, letters: Letters, blame: Size) {
  edit cell = @cells[link.square]
  if cell.letters == letters { return }

  @narrowed.push((link.square, replace(edit cell, Cell { letters, blame })))
  if link.crossing is some(crossing) { @make_pending(crossing.slot) }
}

inline fn Board.make_pending(edit self, slot: Size) {
  edit entry = @entries[slot]
  if not replace(edit entry.is_pending, true) {
    @pending.push(Pending { slot, count: entry.survey.count })
  }
}

// Notes the reasons for the slot's pattern, and returns where.
fn Board.add_blame(edit self, slot: Size) -> Size {
  start = @blames.size
  for i in 0..@blame_size {
    var bits: u64 = 0
    for link in @entries[slot].links { bits |= @blames[@cells[link.square].blame + i] }
    @blames.push(bits)
  }

  start
}

fn Board.blame_at(self, start: Size) -> Blame {
  BitSet.of_words(copy @blames[start..][..@blame_size])
}

pub fn Board.checkpoint(self) -> Checkpoint {
  Checkpoint {
    narrowed: @narrowed.size,
    surveyed: @surveyed.size,
    placed: @placed.size,
    blames: @blames.size,
  }
}

pub fn Board.undo_to(edit self, checkpoint: Checkpoint) {
  for (square, before) in reverse @narrowed[checkpoint.narrowed..] { @cells[square] = before }
  @narrowed.truncate(checkpoint.narrowed)
  @blames.truncate(checkpoint.blames)

  while @surveyed.size > checkpoint.surveyed {
    (slot, before) = @surveyed.pop() else never
    @entries[slot].survey = before
  }

  for (slot, word) in reverse @placed[checkpoint.placed..] {
    @entries[slot].is_placed = false
    @placed_words.swap_remove(word)
  }

  @placed.truncate(checkpoint.placed)
}

// A square is blank until only one letter is left for it.
pub fn Board.squares(self) -> List<Square> {
  @cells.map(cell => match cell.letters.count_ones() {
    0 => Square.block
    1 => Square.letter('a' + u8(cell.letters.trailing_zeros()))
    else => Square.blank
  })
}
