// Fills a grid by backtracking, always in the slot that has the fewest candidates.
import ./boards { Board }
import ./dictionary { Dictionary }
import ./grids { Grid }
import ./solutions

pub type Unfilled = impossible | out_of_budget

// A slot that the search has reached, with the words that it has yet to try there, best last.
data Choice { slot: Size, checkpoint: Size, untried: List<List<u8>> }

// The budget is how many times a word may be tried in a slot.
pub fn fill(puzzle: Grid, dictionary: Dictionary, budget: Size) -> Grid {
  claim if succeeds { solutions.is_solution(result, puzzle, dictionary) }

  var board = Board.of(puzzle, dictionary) else fail Unfilled.impossible
  var choices = List<Choice>(), tries_left = budget
  while board.most_constrained_slot() is some(slot) {
    untried = board.candidates(slot).reversed()
    choices.push(Choice { slot, checkpoint: board.checkpoint(), untried })
    place_next_word(edit board, edit choices, edit tries_left)
  }

  filled = Grid { width: puzzle.width, squares: board.squares() }
  if not solutions.is_solution(filled, puzzle, dictionary) { panic("the filler broke a rule") }
  filled
}

// Tries the latest choice's words until one holds, and goes back to an earlier choice if none does.
fn place_next_word(edit board: Board, edit choices: List<Choice>, edit tries_left: Size) {
  loop {
    edit choice = choices.last() else fail Unfilled.impossible
    word = choice.untried.pop() else {
      choices.pop()
      continue
    }

    if tries_left == 0 { fail Unfilled.out_of_budget }
    tries_left -= 1
    board.undo_to(choice.checkpoint)
    if board.place(choice.slot, word) { return }
  }
}
