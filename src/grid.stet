// A grid's shape: its squares, its numbered slots, and where those cross.
part slot_rules

import ./letters { Letter, characters }

// Squares are numbered from 0 in reading order, and slots by their position in `Grid.slots`.
pub type SquareId = Size
pub type SlotId = Size

pub table Direction | initial: Str {
  across            | "A"
  down              | "D"
}

// A run of two or more open squares, and the number that its clue would have.
pub data Slot { number: Size, direction: Direction, squares: List<SquareId> }

// Returns a name such as "17A".
pub fn Slot.name(self) -> Text { "{@number}{@direction.initial}" }

// A position in a slot, counted from 0.
pub data Place { slot: SlotId, position: Size }

pub type Square = block | blank | given(Letter)

pub type Grid {
  pub readonly width: Size,
  pub readonly height: Size,
  pub readonly squares: List<Square>,
  // The across slots and then the down slots, each by number.
  pub readonly slots: List<Slot>,
  // For each square, where it is in the slots that pass through it.
  pub readonly places: List<List<Place>>,
}
  claim @squares.size == @width * @height
  claim are_slots_right(@squares, @width, @slots)
  claim @places.size == @squares.size
  claim are_real(@places, @slots)
  claim every slot in 0..@slots.size { is_placed(@places, @slots, slot, @slots[slot].squares.size) }

// Each place that's listed for a square really is at that square.
pub spec fn are_real(places: [List<Place>], slots: [Slot]) -> Bool {
  every square in 0..places.size {
    every place in places[square] {
      place.slot < slots.size and slots[place.slot].squares.get(place.position) == square
    }
  }
}

// The slot's first `count` positions are listed at their squares, so no crossing is overlooked.
pub spec fn is_placed(places: [List<Place>], slots: [Slot], slot: Int, count: Int) -> Bool {
  0 <= slot < slots.size and count <= slots[slot].squares.size and every position in 0..count {
    square = slots[slot].squares[position]
    square < places.size
      and any place in places[square] { place.slot == slot and place.position == position }
  }
}

pub type GridError =
  | empty
  | uneven(line: Int)
  | bad_square(line: Int, char: Char)
  | detached(line: Int)
  | shifted(line: Int)

pub GridError is Shown {
  fn text(self) -> Text {
    match self {
      :empty => "the grid has no squares"
      :uneven(line) => "line {line}: this row isn't as long as the first"
      :bad_square(line, char) => "line {line}: '{char}' isn't '#', '.' or a letter"
      :detached(line) => "line {line}: there's a blank line above this row"
      :shifted(line) => "line {line}: this row isn't indented exactly as the first is"
    }
  }
}

// Reads a row from each line that isn't blank: # is a block, . is an empty square, and a letter is
// one that's already entered. The rows have to be indented alike, with no blank line between them.
pub fn Grid.parse(text: Str) -> Grid fails GridError {
  // Each row's characters are its squares, and no row is lost.
  claim if succeeds {
    are_rows(text.lines(), result.width, result.height, result.squares)
  }

  claim succeeds == (is_rectangle(text.lines()) and is_as_drawn(text.lines()))

  var squares = List<Square>(), width: Size = 0, height: Size = 0
  var top: Size = 0  // the index of the first row's line
  lines = text.lines()
  for index, line in lines {
    invariant squares.size == width * height and are_rows(lines[..index], width, height, squares)
    invariant every earlier in lines[..index] { is_row(earlier) }
    invariant if height == 0 {
      every earlier in lines[..index] { row_of(earlier).size == 0 }
    } else {
      width > 0 and any earlier in lines[..index] { row_of(earlier).size == width }
    }

    invariant top + height <= index
      and every at in 0..index { (row_of(lines[at]).size > 0) == (top <= at < top + height) }

    invariant every at in top..top + height { indent_of(lines[at]) == indent_of(lines[top]) }

    row = characters(line.trim())
    if row.is_empty() { continue }
    if height == 0 { top = index }
    if height > 0 and row.size != width { fail GridError.uneven(index + 1) }
    if index != top + height { fail GridError.detached(index + 1) }
    if left_margin(line) != left_margin(lines[top]) { fail GridError.shifted(index + 1) }
    spec above = squares
    for at, char in row {
      invariant squares.map(square => some(square))
        == above.map(square => some(square)) + row[..at].map(square_of)

      squares.push(square_of(char) else fail GridError.bad_square(index + 1, char))
    }

    width = row.size
    height += 1
  }

  if height == 0 { fail GridError.empty }
  Grid.of(width, height, squares)
}

fn left_margin(line: Str) -> [u8] { line.bytes[..line.size - line.trim_start().size] }

// This is apart from `parse` so that a project which adds the library can prove Grid's claims.
fn Grid.of(width: Size, height: Size, take squares: List<Square>) -> Grid {
  require squares.size == width * height
  claim result.width == width and result.height == height and result.squares == old squares

  slots = find_slots(squares, width)
  Grid { width, height, places: find_places(slots, squares.size), squares, slots }
}

// The characters of a line, without its margins.
spec fn row_of(line: Str) -> [Char] {
  if characters(line.trim()) returns chars { return chars }
  []
}

spec fn are_rows(lines: [Str], width: Int, height: Int, squares: [Square]) -> Bool {
  height == lines.count(line => row_of(line).size > 0)
    and (every line in lines { row_of(line).size == 0 or row_of(line).size == width })
    and squares.map(square => some(square)) == lines.flat_map(line => row_of(line).map(square_of))
}

// There's a row, all the rows are as long as each other, and each character stands for a square.
spec fn is_rectangle(lines: [Str]) -> Bool {
  (any line in lines { row_of(line).size > 0 })
    and (every a in lines {
      every b in lines {
        row_of(a).size == 0 or row_of(b).size == 0 or row_of(a).size == row_of(b).size
      }
    })
    and every line in lines { is_row(line) }
}

// Leaving out the blank lines and the margins joins no rows, and shifts none against another.
spec fn is_as_drawn(lines: [Str]) -> Bool {
  every top in 0..lines.size {
    every bottom in top..lines.size {
      if row_of(lines[top]).size > 0 and row_of(lines[bottom]).size > 0 {
        indent_of(lines[top]) == indent_of(lines[bottom])
          and every between in top..bottom { row_of(lines[between]).size > 0 }
      }
    }
  }
}

spec fn indent_of(line: Str) -> [u8] { line.bytes[..line.size - line.trim_start().size] }

spec fn is_row(line: Str) -> Bool {
  every char in row_of(line) { square_of(char) is not none }
}

// Returns the square at this row and column, both counted from 0, or none if it's off the grid.
pub fn Grid.square_at(self, row: Int, column: Int) -> SquareId? {
  if 0 <= row < @height and 0 <= column < @width { row * @width + column } else { none }
}

// Finds a slot by a name such as "17A" or "17a".
pub fn Grid.find_slot(self, name: Str) -> SlotId? {
  wanted = name.upper_ascii()
  @slots.find_where(slot => slot.name() == wanted)
}

fn square_of(char: Char) -> Square? {
  match char {
    '#' => :block
    '.' => :blank
    else => :given(try Letter.of(char))
  }
}

fn find_slots(squares: [Square], width: Size) -> List<Slot> {
  claim are_slots_right(squares, width, result)

  var across = List<Slot>(), down = List<Slot>(), number: Size = 0
  for start in 0..squares.size {
    invariant number == numbers_in(squares, width, start)
    invariant are_in_order(across) and has_runs(squares, width, :across, across, start)
    invariant are_in_order(down) and has_runs(squares, width, :down, down, start)
    invariant every slot in across {
      slot.direction is :across and slot.number <= number and slot.is_right(squares, width)
    }

    invariant every slot in down {
      slot.direction is :down and slot.number <= number and slot.is_right(squares, width)
    }

    rightward = run_from(squares, width, :across, start)
    downward = run_from(squares, width, :down, start)
    if rightward.size > 1 or downward.size > 1 { number += 1 }
    if rightward.size > 1 {
      across.push(Slot { number, direction: :across, squares: rightward })
    }

    if downward.size > 1 {
      down.push(Slot { number, direction: :down, squares: downward })
    }
  }

  across + down
}

// Returns the run of open squares that begins at `start`. It's empty if `start` is a block, or is
// in the middle of a run.
fn run_from(
  squares: [Square],
  width: Size,
  direction: Direction,
  start: SquareId,
) -> List<SquareId> {
  require width > 0
  claim (result.size > 1) == starts_run(squares, width, direction, start)
  claim if result.size > 1 {
    result[0] == start and is_run(squares, width, direction, result)
  }

  row_start = start - start % width
  (step, low, high) = match direction {
    :across => (1, row_start, row_start + width)
    :down => (width, 0, squares.size)
  }

  var run = List<SquareId>(), square = start
  if start - step >= low and squares[start - step] is not :block { return run }
  while square < high and squares[square] is not :block {
    invariant if run.is_empty() {
      square == start
    } else {
      run[0] == start
        and run[run.size - 1] == square - step
        and is_open(squares, square - step)
        and (direction is :down or (square - 1) % width == square - 1 - row_start)
    }

    invariant every k in 1..run.size {
      joins_next(squares, width, direction, run[k - 1]) and run[k] == run[k - 1] + step
    }

    run.push(square)
    square += step
  }

  run
}

fn find_places(slots: [Slot], square_count: Size) -> List<List<Place>> {
  claim result.size == square_count and are_real(result, slots)
  claim every slot in 0..slots.size { is_placed(result, slots, slot, slots[slot].squares.size) }

  var places = List.filled(square_count, List<Place>())
  for slot in 0..slots.size {
    for position, square in slots[slot].squares { places[square].push(Place { slot, position }) }
  }

  places
}
