// Fills a grid by backtracking, always in the slot that has the fewest candidates.
import ./boards { Blame, Board, Checkpoint }
import ./grids { Grid }
import ./scores { Score }
import ./solutions
import ./surveys { Source }

pub type Unfilled = impossible | out_of_budget

// A slot can have tens of thousands of candidates, and seldom needs more than a few. So each choice
// keeps only this many at a time, or as many as it has tried already. Otherwise a grid with many
// such slots would take gigabytes.
const default_batch_size = 100

// A slot that the search has reached. Its place among the choices is its word's number in a Blame.
data Choice {
  slot: Size,
  checkpoint: Checkpoint,
  tried: Size = 0,
  total: Size? = none,         // how many candidates it has, once they've been listed
  batch: List<List<u8>> = [],  // the next ones to try, with the best last
  blame: Blame = Blame.new(),  // why no other word will do here
}

// The budget is how many times a word may be tried in a slot. Only an entry that the setter wrote
// in full may score less than the source's floor.
pub fn fill(
  puzzle: Grid,
  source: Source,
  budget: Size,
  batch_size: Size = default_batch_size,
) -> Grid {
  require batch_size > 0

  claim if succeeds {
    solutions.is_finished(result, puzzle, source.dictionary.automaton())
      and solutions.reaches(result, puzzle, source.dictionary, source.min_score)
  }

  var tries_left = budget
  search(puzzle, source, edit tries_left, batch_size)
}

// If it isn't known to be the best possible, the budget ran out.
pub data Best { grid: Grid, weakest: Score, is_best_possible: Bool }

// Fills the grid as `fill` does, and then again and again with a floor just above the weakest score
// so far. A bolder floor could use up the whole budget, and leave nothing to show for it.
pub fn fill_best(puzzle: Grid, source: Source, budget: Size) -> Best {
  claim if succeeds {
    solutions.is_finished(result.grid, puzzle, source.dictionary.automaton())
      and result.weakest >= source.min_score
      and solutions.is_weakest(result.grid, puzzle, source.dictionary, result.weakest)
  }

  var tries_left = budget
  var grid = search(puzzle, source, edit tries_left)
  loop {
    weakest = solutions.weakest_score(grid, puzzle, source.dictionary)
    floor = Score.of(weakest + 1) else return Best { grid, weakest, is_best_possible: true }
    grid = search(puzzle, Source { ..source, min_score: floor }, edit tries_left) catch reason {
      return Best { grid, weakest, is_best_possible: reason is :impossible }
    }
  }
}

fn search(
  puzzle: Grid,
  source: Source,
  edit tries_left: Size,
  batch_size: Size = default_batch_size,
) -> Grid {
  claim if succeeds {
    solutions.is_finished(result, puzzle, source.dictionary.automaton())
      and solutions.reaches(result, puzzle, source.dictionary, source.min_score)
  }

  var board = Board.of(puzzle, source) else fail Unfilled.impossible
  var choices = List<Choice>()
  while board.most_constrained_slot() is some(slot) {
    choices.push(Choice { slot, checkpoint: board.checkpoint() })
    place_next_word(edit board, edit choices, edit tries_left, batch_size)
  }

  filled = Grid { width: puzzle.width, squares: board.squares() }
  if not solutions.is_solution(filled, puzzle, source.dictionary) {
    panic("the filler broke a rule")
  }

  if solutions.weakest_score(filled, puzzle, source.dictionary) < source.min_score {
    panic("the filler chose a word under the floor")
  }

  filled
}

// Tries the latest choice's words until one holds, and goes back to an earlier choice if none does.
fn place_next_word(
  edit board: Board,
  edit choices: List<Choice>,
  edit tries_left: Size,
  batch_size: Size,
) {
  loop {
    edit choice = choices[choices.size - 1]
    board.undo_to(choice.checkpoint)
    word = choice.next_word(board, batch_size) else {
      jump_back(edit choices)
      continue
    }

    if tries_left == 0 { fail Unfilled.out_of_budget }
    tries_left -= 1
    blame = board.place(choice.slot, word) else return
    choice.blame.add_all(blame)
  }
}

// The board has to be back at this choice's checkpoint, so that it ranks the words as it did
// before.
fn Choice.next_word(edit self, board: Board, batch_size: Size) -> List<u8>? {
  if @batch.is_empty() and @total != @tried {
    candidates = board.candidates(@slot, @tried, max(batch_size, @tried))
    @total = candidates.total
    @batch = candidates.words.reversed()
    @blame.add_all(candidates.blame)
  }

  word = try @batch.pop()
  @tried += 1
  word
}

// Gives up the latest choice, and returns to the last one that's to blame for its failure. Another
// word in any of those between, as in a far corner of the grid, would only fail in the same way.
fn jump_back(edit choices: List<Choice>) {
  var blame = (choices.pop() else never).blame
  blame.remove(choices.size)
  culprit = blame.last() else fail Unfilled.impossible
  choices.truncate(culprit + 1)
  choices[culprit].blame.add_all(blame)
}
