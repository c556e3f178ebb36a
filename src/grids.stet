// A grid is written with a line for each row, and a character for each square: # for a block, . or
// ? for a blank, or a letter.

pub type Square = block | blank | letter(u8)

// The squares are in reading order.
pub data Grid { width: Size where it > 0, squares: List<Square> } where squares.size % width == 0

// A run of two or more open squares, across or down, given by their indexes in the grid.
pub data Slot { squares: List<Size> }

// Rows and columns count from 1.
pub type BadGrid =
  | empty
  | ragged(row: Int)
  | bad_square(row: Int, column: Int)
  | lone_blank(row: Int, column: Int)

pub BadGrid is Shown {
  fn text(self) -> Text {
    match self {
      :empty => "the grid is empty"
      :ragged(row) => "row {row} isn't as wide as the first"
      :bad_square(row, column) => "row {row}, column {column}: expected a letter, # or ."
      :lone_blank(row, column) => "row {row}, column {column}: this blank isn't in any slot"
    }
  }
}

pub fn parse(text: [u8]) -> Grid {
  rows = text.trim().lines().map(line => line.trim())
  width = (rows.first() else fail BadGrid.empty).size

  var squares = List<Square>()
  for y, row in rows {
    for x, symbol in row {
      squares.push(parse_square(symbol) else fail BadGrid.bad_square(y + 1, x + 1))
    }

    if row.size != width { fail BadGrid.ragged(y + 1) }
  }

  grid = Grid { width, squares }
  if grid.lone_blank() is some(at) { fail BadGrid.lone_blank(at / width + 1, at % width + 1) }
  grid
}

fn parse_square(symbol: u8) -> Square? {
  match symbol.lower_ascii() {
    '#' => :block
    '.' | '?' => :blank
    letter if letter is 'a'..='z' => :letter(letter)
    else => none
  }
}

// Finds a blank that no word would fill.
fn Grid.lone_blank(self) -> Int? {
  var unreached = @squares.map(square => square is :blank)
  for slot in @slots() {
    for at in slot.squares { unreached[at] = false }
  }

  unreached.find(true)
}

// Returns the across slots, and then the down ones.
pub fn Grid.slots(self) -> List<Slot> {
  height = @squares.size / @width
  var slots = List<Slot>()
  for y in 0..height {
    slots.append(@slots_along(List.filled_by(@width, x => Size(y * @width + x))))
  }

  for x in 0..@width {
    slots.append(@slots_along(List.filled_by(height, y => Size(y * @width + x))))
  }

  slots
}

fn Grid.slots_along(self, line: [Size]) -> List<Slot> {
  runs = line.split_where(at => @squares[at] is :block)
  runs.filter(run => run.size >= 2).map(run => Slot { squares: copy run })
}

pub fn Square.symbol(self) -> u8 {
  match self {
    :block => '#'
    :blank => '.'
    :letter(letter) => letter
  }
}

// Returns what's written in each slot.
pub fn Grid.entries(self) -> List<List<u8>> {
  @slots().map(slot => slot.squares.map(at => @squares[at].symbol()))
}

pub fn Grid.render(self) -> List<u8> {
  var text = List<u8>()
  for row in @squares.chunks(@width) {
    for square in row { text.push(square.symbol()) }
    text.push('\n')
  }

  text
}
