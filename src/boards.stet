// A grid that's being filled: which letters each square can still have, and how many words each
// slot can. Every change can be undone.
import bitset { BitSet }
import ./dictionary { Dictionary }
import ./grids { Grid, Square }
import ./patterns { Letters, alphabet_size }
import ./search
import ./surveys { Survey, Surveyor }

// The placed words that are the reason for something, numbered from 0 in the order of their
// placing. It would be so whatever the other placed words were.
pub type Blame = BitSet

pub data Candidates {
  words: List<List<u8>>,  // just those that were asked for
  total: Size,
  blame: Blame,  // why the slot has no other candidates
}

data Scored { score: F64, start: Size }

// One of the slots that a square is in, and the square's position there.
data Seat { slot: Size, position: Size }

// A block has no letters and no seats.
data Cell { letters: Letters, blame: Blame = BitSet(), seats: List<Seat> = [] }

data Entry { squares: List<Size>, survey: Frozen<Survey>, is_placed: Bool = false }

type Change =
  | narrowed(square: Size, before: Letters, blame_before: Blame)
  | surveyed(slot: Size, before: Frozen<Survey>)
  | placed(slot: Size, word: List<u8>)

pub type Board {
  dictionary: read Dictionary,
  surveyor: Surveyor,
  cells: List<Cell>,
  entries: List<Entry>,
  placed_words: Map<List<u8>, Size> = Map(),  // Each has its number.
  changes: List<Change> = [],
}

// Returns none if the setter's letters already leave some slot with no candidates.
pub fn Board.of(puzzle: Grid, dictionary: Dictionary) -> Board? {
  var cells = puzzle.squares.map(square => Cell { letters: letters_for(square) })
  var surveyor = Surveyor(dictionary), entries = List<Entry>()
  for index, slot in puzzle.slots() {
    for position, square in slot.squares {
      cells[square].seats.push(Seat { slot: index, position })
    }

    survey = surveyor.survey(slot.squares.map(square => cells[square].letters))
    entries.push(Entry { squares: slot.squares, survey })
  }

  every_slot = List.filled_by(entries.size, slot => Size(slot))
  var board = Board { dictionary, surveyor, cells, entries }
  if board.settle(every_slot) is none { board } else { none }
}

fn letters_for(square: Square) -> Letters {
  match square {
    :block => 0
    :blank => patterns.any_letter
    :letter(letter) => patterns.only(letter)
  }
}

// Returns the open slot with the fewest candidates, or none if every slot has its word.
pub fn Board.most_constrained_slot(self) -> Size? {
  slot = try @entries.find_min_by(entry => (entry.is_placed, entry.survey.count))
  if @entries[slot].is_placed { none } else { slot }
}

// Ranks the unused words that fit the slot, and returns up to `limit` of them from the rank
// `first`. The best leave the crossings the most choice, which is the product of their counts.
pub fn Board.candidates(self, slot: Size, first: Size, limit: Size) -> Candidates {
  weights = @entries[slot].squares.map(square => @crossing_weights(square, slot))
  var letters = List<u8>(), ranking = List<Scored>(), blame = @blame(slot)
  search.each_match(@dictionary, @pattern(slot), word => {
    if @placed_words.get(word) is some(number) {
      blame.add(number)
    } else {
      var score = 0.0
      for position, letter in word { score += weights[position][letter - 'a'] }
      ranking.push(Scored { score, start: letters.size })
      letters.extend(word)
    }
  })

  ranking.sort_by(word => -word.score)
  words =
    ranking[first..].first_items(limit).map(word => copy letters[word.start..][..weights.size])
  Candidates { words, total: ranking.size, blame }
}

// These are logarithms, so that a long word's product doesn't overflow.
fn Board.crossing_weights(self, square: Size, slot: Size) -> [F64; alphabet_size] {
  var weights = [0.0; alphabet_size]
  if @cells[square].seats.first_where(seat => seat.slot != slot) is some(crossing) {
    uses = @entries[crossing.slot].survey.uses[crossing.position]
    for letter, count in uses { weights[letter] = F64(count).ln() }
  }

  weights
}

// Writes one of the slot's candidates in it. If that leaves another slot with none, this returns
// the words to blame, and the board is then only good for undoing.
pub fn Board.place(edit self, slot: Size, word: [u8]) -> Blame? {
  number = @placed_words.size
  @entries[slot].is_placed = true
  @placed_words[word] = number
  @changes.push(:placed(slot, copy word))

  var pending = List<Size>()
  blame = BitSet.of([number])
  for position, letter in word {
    @narrow(Seat { slot, position }, patterns.only(letter), blame, edit pending)
  }

  @settle(pending)
}

// Surveys the pending slots, and rules out the letters that none of their words have, which makes
// their crossings pending too. The smallest goes first, as it's the quickest and likeliest to fail.
fn Board.settle(edit self, take pending: List<Size>) -> Blame? {
  while pending.find_min_by(slot => @entries[slot].survey.count) is some(index) {
    slot = pending.swap_remove(index)
    survey = @surveyor.survey(@pattern(slot))
    blame = @blame(slot)
    if survey.count == 0 { return blame }

    @changes.push(:surveyed(slot, replace(edit @entries[slot].survey, survey)))
    for position in 0..survey.uses.size {
      @narrow(Seat { slot, position }, survey.letters_at(position), blame, edit pending)
    }
  }

  none
}

fn Board.narrow(edit self, seat: Seat, letters: Letters, blame: Blame, edit pending: List<Size>) {
  square = @entries[seat.slot].squares[seat.position]
  edit cell = @cells[square]
  if cell.letters == letters { return }

  @changes.push(
    :narrowed(square, replace(edit cell.letters, letters), replace(edit cell.blame, blame))
  )
  for crossing in cell.seats {
    if crossing.slot != seat.slot { pending.push_unique(crossing.slot) }
  }
}

fn Board.pattern(self, slot: Size) -> List<Letters> {
  @entries[slot].squares.map(square => @cells[square].letters)
}

// Returns the reasons for the slot's pattern.
fn Board.blame(self, slot: Size) -> Blame {
  var blame = BitSet()
  for square in @entries[slot].squares { blame.add_all(@cells[square].blame) }
  blame
}

pub fn Board.checkpoint(self) -> Size { @changes.size }

pub fn Board.undo_to(edit self, checkpoint: Size) {
  while @changes.size > checkpoint {
    match take (@changes.pop() else never) {
      :narrowed(square, before, blame_before) => {
        @cells[square].letters = before
        @cells[square].blame = blame_before
      }
      :surveyed(slot, before) => @entries[slot].survey = before
      :placed(slot, word) => {
        @entries[slot].is_placed = false
        @placed_words.swap_remove(word)
      }
    }
  }
}

// A square is blank until only one letter is left for it.
pub fn Board.squares(self) -> List<Square> {
  @cells.map(cell => match cell.letters.count_ones() {
    0 => Square.block
    1 => Square.letter('a' + u8(cell.letters.trailing_zeros()))
    else => Square.blank
  })
}
