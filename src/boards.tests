import ./dictionary as dictionaries
import ./grids
import ./samples { packed }

const list: List<Text> = ["bat", "cat", "cot", "hat", "bees", "cave", "cows", "crab", "dogs"]

// Slot 0 is the three letters across, and slot 1 is the four down.
const corner = "...\n.##\n.##\n.##"

fn with_board(puzzle: Str, scene: fn(edit Board)) {
  dictionary = dictionaries.open(packed(list))
  var board =
    Board.of(grids.parse(puzzle), Source { dictionary, min_score: 0 }) else panic("no candidates")
  scene(edit board)
}

fn Board.candidate_texts(self, slot: Size) -> List<Text> {
  @candidates(slot, 0, 100).words.map(word => word.utf8_lossy())
}

test "the slot with the fewest candidates comes first" {
  with_board(corner, (edit board) => {
    expect board.most_constrained_slot() == 0
    expect board.place(0, "cat") is none and board.most_constrained_slot() == 1
    expect board.place(1, "cows") is none and board.most_constrained_slot() is none
  })

  with_board("...\n.##\n.##\ns##", (edit board) => { expect board.most_constrained_slot() == 1 })
}

test "candidates fit their crossings, and the one that leaves most choice is first" {
  with_board(corner, (edit board) => { expect board.candidate_texts(0) == ["cat", "cot", "bat"] })
}

test "undoing frees the word and its squares" {
  with_board("...#...", (edit board) => {
    checkpoint = board.checkpoint()
    before = board.squares()
    expect board.place(0, "cat") is none and board.candidate_texts(1) == ["bat", "cot", "hat"]

    board.undo_to(checkpoint)
    expect board.squares() == before and board.candidate_texts(1) == ["bat", "cat", "cot", "hat"]
  })
}

test "a slot's narrowed choice is blamed on crossing words and used ones, and no others" {
  with_board("...#...#...\n.##########\n.##########\n.##########", (edit board) => {
    expect board.place(1, "hat") is none and board.place(0, "cat") is none
    expect board.candidates(3, 0, 100).blame.list() == [1]
    expect board.candidates(2, 0, 100).blame.list() == [0, 1]
  })
}
