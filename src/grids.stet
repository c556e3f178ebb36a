// A grid is written with a line for each row, and a character for each square: # for a block, . or
// ? for a blank, or a letter.

pub type Square = block | blank | letter(Letter)
pub type Letter = u8 where 'a' <= it <= 'z'

// The squares are in reading order.
pub data Grid { width: Size where it > 0, squares: List<Square> } where squares.size % width == 0

pub type Direction = across | down

// The squares from `start` up to `end` in one row or column.
pub data Slot { direction: Direction, line: Size, start: Size, end: Size } where start <= end

// Rows and columns count from 1.
pub type BadGrid =
  | empty
  | uneven_indent(row: Int)
  | ragged(row: Int)
  | bad_square(row: Int, column: Int)
  | lone_blank(row: Int, column: Int)

pub BadGrid is Shown {
  fn text(self) -> Text {
    match self {
      :empty => "the grid is empty"
      :uneven_indent(row) => "row {row} isn't indented like the first"
      :ragged(row) => "row {row} isn't as wide as the first"
      :bad_square(row, column) => "row {row}, column {column}: expected a letter, # or ."
      :lone_blank(row, column) => "row {row}, column {column}: this blank isn't in any slot"
    }
  }
}

pub fn parse(text: [u8]) -> Grid {
  spec lines = without_blank_ends(text.lines())
  claim if succeeds {
    result.squares.size == lines.size * result.width
      and every y, line in lines { is_row(result.squares, result.width, y, line.trim()) }
  }

  // No row has been moved into line.
  claim if succeeds {
    every line in text.lines() {
      every other in text.lines() { are_lined_up(line, other) }
    }
  }

  rows = without_blank_ends(text.lines())
  first = rows.first() else fail BadGrid.empty
  (indent, width) = (indent_of(first), first.trim().size)

  var squares = List<Square>()
  for y, row in rows {
    invariant squares.size == y * width
    invariant every done in 0..y { is_row(squares, width, done, rows[done].trim()) }
    invariant every done in 0..y { is_blank(rows[done]) or indent_of(rows[done]) == indent }

    // A blank line has no indent to compare, and is refused for its width.
    if not is_blank(row) and indent_of(row) != indent { fail BadGrid.uneven_indent(y + 1) }

    symbols = row.trim()
    squares.append(parse_row(symbols, y + 1))
    if symbols.size != width { fail BadGrid.ragged(y + 1) }
  }

  prove every line in text.lines() { is_blank(line) or indent_of(line) == indent }

  grid = Grid { width, squares }
  if grid.lone_blank() is some(at) { fail BadGrid.lone_blank(at / width + 1, at % width + 1) }
  grid
}

fn is_blank(line: [u8]) -> Bool {
  claim result == line.all(byte => byte.is_space())

  line.trim_start().is_empty()
}

fn indent_of(line: [u8]) -> [u8] {
  claim result == line[..line.find_where(byte => not byte.is_space()) else line.size]

  line[..line.size - line.trim_start().size]
}

fn without_blank_ends(lines: [[u8]]) -> [[u8]] {
  // Only blank lines are dropped.
  spec start = lines.find_where(line => not is_blank(line)) else 0
  claim start + result.size <= lines.size and result == lines[start..start + result.size]
  claim every y, line in lines { start <= y < start + result.size or is_blank(line) }
  claim result.size == 0 or not (is_blank(result[0]) or is_blank(result[result.size - 1]))

  first = lines.find_where(line => not is_blank(line)) else return lines[..0]
  last = lines.find_last_where(line => not is_blank(line)) else never
  lines[first..=last]
}

// They have the same space before their first squares, unless one of them has no squares.
spec fn are_lined_up(line: [u8], other: [u8]) -> Bool {
  start = line.find_where(byte => not byte.is_space()) else return true
  other_start = other.find_where(byte => not byte.is_space()) else return true
  line[..start] == other[..other_start]
}

spec fn is_row(squares: [Square], width: Int, y: Int, symbols: [u8]) -> Bool {
  symbols.size == width and every x, symbol in symbols {
    squares.get(y * width + x) is some(square)
      and square.symbol() == if symbol == '?' { '.' } else { symbol.lower_ascii() }
  }
}

fn parse_row(row: [u8], number: Int) -> List<Square> {
  claim if succeeds { result.size == row.size and is_row(result, row.size, 0, row) }

  var squares = List<Square>()
  for x, symbol in row {
    squares.push(parse_square(symbol) else fail BadGrid.bad_square(number, x + 1))
  }

  squares
}

fn parse_square(symbol: u8) -> Square? {
  match symbol.lower_ascii() {
    '#' => :block
    '.' | '?' => :blank
    letter if letter is 'a'..='z' => :letter(letter)
    else => none
  }
}

// Finds a blank that no word would fill.
fn Grid.lone_blank(self) -> Int? {
  var unreached = @squares.map(square => square is :blank)
  for slot in @slots() {
    for at in @indexes(slot) { unreached[at] = false }
  }

  unreached.find(true)
}

// It's two or more open squares, with a block or the grid's edge at each end.
pub spec fn Grid.has_slot(self, slot: Slot) -> Bool {
  slot.end - slot.start >= 2
    and (every position in slot.start..slot.end { @is_open(slot.direction, slot.line, position) })
    and not @is_open(slot.direction, slot.line, slot.start - 1)
    and not @is_open(slot.direction, slot.line, slot.end)
}

pub spec fn Grid.is_open(self, direction: Direction, line: Int, position: Int) -> Bool {
  opaque

  @square(direction, line, position) is not :block
}

// Everything outside the grid is a block.
pub spec fn Grid.square(self, direction: Direction, line: Int, position: Int) -> Square {
  (x, y) = if direction is :across { (position, line) } else { (line, position) }
  if 0 <= x < @width and y >= 0 { @squares.get(y * @width + x) else :block } else { :block }
}

pub spec fn Grid.word_in(self, slot: Slot) -> [u8] {
  range_list(slot.start, slot.end).map(at => @square(slot.direction, slot.line, at).symbol())
}

// Returns the across slots, and then the down ones.
pub fn Grid.slots(self) -> List<Slot> {
  claim every slot: Slot { result.has(slot) == @has_slot(slot) }
  claim are_different(result)
  claim never panics
  claim terminates

  @slots_going(:across) + @slots_going(:down)
}

pub spec fn are_different<T: Exact>(items: [T]) -> Bool {
  every i in 0..items.size {
    every j in 0..i { items[i] != items[j] }
  }
}

fn Grid.slots_going(self, direction: Direction) -> List<Slot> {
  claim every slot: Slot {
    result.has(slot) == (slot.direction == direction and @has_slot(slot))
  }

  claim are_different(result)

  (line_count, length) = @shape(direction)
  var slots = List<Slot>()
  for line in 0..line_count {
    invariant are_different(slots)

    var start: Size = 0
    for end in 0..length + 1 {
      invariant start <= end and not @is_open(direction, line, start - 1)
      invariant every position in start..end { @is_open(direction, line, position) }
      invariant every slot: Slot {
        slots.has(slot)
          == (slot.direction == direction
            and (slot.line < line or slot.line == line and slot.end < end)
            and @has_slot(slot))
      }

      if end < length and @squares[@index(direction, line, end)] is not :block { continue }

      if end - start >= 2 {
        slot = Slot { direction, line, start, end }
        slots.push(slot)
      }

      start = end + 1
    }
  }

  slots
}

// Returns how many lines go in this direction, and how long they are.
fn Grid.shape(self, direction: Direction) -> (Size, Size) {
  height = @squares.size / @width
  if direction is :across { (height, @width) } else { (@width, height) }
}

fn Grid.index(self, direction: Direction, line: Size, position: Size) -> Size {
  require line < @shape(direction).0, position < @shape(direction).1
  claim @squares.get(result) == @square(direction, line, position)
  claim @is_open(direction, line, position) == (@squares[result] is not :block)

  if direction is :across { line * @width + position } else { position * @width + line }
}

// Returns where each of the slot's squares is in `squares`.
pub fn Grid.indexes(self, slot: Slot) -> List<Size> {
  List.filled_by(slot.end - slot.start, i => @index(slot.direction, slot.line, slot.start + i))
}

pub fn Square.symbol(self) -> u8 {
  match self {
    :block => '#'
    :blank => '.'
    :letter(letter) => letter
  }
}

// Returns what's written in each slot.
pub fn Grid.entries(self) -> List<List<u8>> {
  claim result.size == @slots().size and every i, slot in @slots() { result[i] == @word_in(slot) }
  claim never panics
  claim terminates

  @slots().map(slot => @entry(slot))
}

pub fn Grid.entry(self, slot: Slot) -> List<u8> {
  proved require @has_slot(slot)
  claim result == @word_in(slot)

  @indexes(slot).map(at => @squares[at].symbol())
}

pub data Numbered { number: Size, direction: Direction, word: List<u8> }

// Each square that starts a slot takes the next number, in reading order. The across entries come
// first, and then the down ones, each by number.
pub fn Grid.numbered_entries(self) -> List<Numbered> {
  slots = @slots()
  var numbered = List<Numbered>(), number: Size = 0, latest_start = -1
  for slot in slots.sorted_by(own => @indexes(own)[0]) {
    start = @indexes(slot)[0]
    if replace(edit latest_start, start) != start { number += 1 }
    numbered.push(Numbered { number, direction: slot.direction, word: @entry(slot) })
  }

  numbered.sort_by(entry => entry.direction is :down)
  numbered
}

// If it has none, the setter wrote its entry in full.
pub fn Grid.has_blank(self, slot: Slot) -> Bool {
  proved require @has_slot(slot)
  claim result == @word_in(slot).has('.')

  @entry(slot).has('.')
}

pub fn Grid.render(self) -> List<u8> {
  claim result == range_list(0, @squares.size / @width).flat_map(y => @row_text(y) + ['\n'])

  var text = List<u8>()
  for y in 0..@squares.size / @width {
    invariant text == range_list(0, y).flat_map(done => @row_text(done) + ['\n'])

    text.append(@squares.chunk(y, @width).map(square => square.symbol()))
    text.push('\n')
  }

  text
}

spec fn Grid.row_text(self, y: Int) -> [u8] {
  range_list(0, @width).map(x => @square(:across, y, x).symbol())
}
