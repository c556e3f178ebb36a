// The plain version of the filler, which scans the list for every slot and copies the board for
// every word. The fast one has to make the same choices, and so find the same fill in as many
// tries.
import ./grids { Grid, Square }
import ./patterns { Letters }
import ./scores { Score }

pub data Outcome { squares: List<Square>?, tries: Size }

pub type OutOfBudget {}

// The numbers of some placed words.
type Blame = Set<Int>

type Board {
  scores: Frozen<Map<Text, Score>>,
  slots: Frozen<List<List<Size>>>,
  letters: List<Letters>,
  blames: List<Blame>,
  // A slot's words are those that fitted when it was last settled.
  words: List<Frozen<List<Text>>>,
  placed: List<(Size, Text)> = [],
}

// The words have to be in alphabetical order.
pub fn fill(puzzle: Grid, scores: Map<Text, Score>, budget: Size, min_score: Score) -> Outcome {
  slots = puzzle.slots().map(slot => puzzle.indexes(slot))
  var board = Board {
    scores: Frozen.of(scores),
    slots: Frozen.of(slots),
    letters: puzzle.squares.map(square => match square {
      :block => Letters(0)
      :blank => patterns.any_letter
      :letter(letter) => patterns.only(letter)
    }),
    blames: List.filled(puzzle.squares.size, Set()),
    words: slots.map(slot => {
      floor: Score = if slot.any(at => puzzle.squares[at] is :blank) { min_score } else { 0 }
      Frozen.of(scores.filter((word, score) => word.size == slot.size and score >= floor).keys())
    }),
  }

  var outcome = Outcome { squares: none, tries: 0 }
  if board.settle(List.filled_by(slots.size, slot => Size(slot))) is none {
    _ = board.search(budget, edit outcome)
  }

  outcome
}

// Returns the words that are to blame, or none once the grid is filled.
fn Board.search(self, budget: Size, edit outcome: Outcome) -> Blame? {
  open = List
    .filled_by(@slots.size, slot => Size(slot))
    .filter(slot => not @placed.any(p => p.0 == slot))
  slot = open.min_by(other => @words[other].size) else {
    outcome.squares = @letters.map(letters => {
      if letters == 0 { Square.block } else { Square.letter('a' + u8(letters.trailing_zeros())) }
    })

    return none
  }

  number = @placed.size
  var blame = @blame(slot)
  for word in @words[slot].sorted_by(word => -@merit(slot, word)) {
    if @placed.find_where(placed => placed.1 == word) is some(earlier) {
      blame.add(earlier)
      continue
    }

    if outcome.tries == budget { fail OutOfBudget {} }
    outcome.tries += 1

    var next = copy self, pending = List<Size>()
    next.placed.push((slot, word))
    for at, letter in word.bytes {
      next.narrow(slot, at, patterns.only(letter), Set.of([number]), edit pending)
    }

    if next.settle(pending) is some(reasons) {
      blame.add_all(reasons)
      continue
    }

    reasons = try next.search(budget, edit outcome)
    if not reasons.has(number) { return reasons }
    blame.add_all(reasons)
  }

  blame.swap_remove(number)
  blame
}

fn Board.crossing(self, slot: Size, at: Size) -> (Size, Size)? {
  for other, squares in @slots {
    if other != slot and squares.find(@slots[slot][at]) is some(position) {
      return (other, position)
    }
  }

  none
}

fn Board.merit(self, slot: Size, word: Str) -> F64 {
  var merit = 0.0
  for at, letter in word.bytes {
    if @crossing(slot, at) is some((other, position)) {
      merit += F64(@words[other].count(across => across[position] == letter)).ln()
    }
  }

  if @scores.all((_, score) => score == 50) { return merit }
  merit + 3.0.ln() / 10.0 * F64(@scores.get(word) else never)
}

fn Board.settle(edit self, take pending: List<Size>) -> Blame? {
  while pending.find_min_by(slot => @words[slot].size) is some(index) {
    slot = pending.swap_remove(index)
    words = @words[slot].filter(word => @fits(slot, word))
    blame = @blame(slot)
    if words.is_empty() { return blame }

    for at in 0..@slots[slot].size {
      var letters: Letters = 0
      for word in words { letters |= patterns.only(word[at]) }
      @narrow(slot, at, letters, blame, edit pending)
    }

    @words[slot] = Frozen.of(words)
  }

  none
}

fn Board.fits(self, slot: Size, word: Str) -> Bool {
  for at, square in @slots[slot] {
    if @letters[square] & patterns.only(word[at]) == 0 { return false }
  }

  true
}

fn Board.narrow(
  edit self,
  slot: Size,
  at: Size,
  letters: Letters,
  blame: Blame,
  edit pending: List<Size>,
) {
  square = @slots[slot][at]
  if @letters[square] == letters { return }

  @letters[square] = letters
  @blames[square] = blame
  if @crossing(slot, at) is some((other, _)) { pending.push_unique(other) }
}

fn Board.blame(self, slot: Size) -> Blame {
  var blame = Set<Int>()
  for square in @slots[slot] { blame.add_all(@blames[square]) }
  blame
}
