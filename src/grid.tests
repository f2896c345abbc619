fn outline(grid: Grid) -> List<Text> { grid.slots.map(slot => "{slot.name()} {slot.squares}") }

test "slots are numbered as in a newspaper" {
  expect outline(Grid.parse("#..\n...\n..#\n"))
    == ["1A [1, 2]", "3A [3, 4, 5]", "4A [6, 7]", "1D [1, 4, 7]", "2D [2, 5]", "3D [3, 6]"]
}

test "a single square isn't a slot" {
  expect outline(Grid.parse(".#\n#.")) == []
  expect outline(Grid.parse(".\n.\n#\n.")) == ["1D [0, 1]"]
}

test "a square knows the slots that pass through it" {
  grid = Grid.parse("..\n#.")
  expect grid.places[1] == [Place { slot: 0, position: 1 }, Place { slot: 1, position: 0 }]
  expect grid.places[2] == []
}

test "letters are read in either case, and an even indent and outer blank lines are skipped" {
  grid = Grid.parse("\n  a.\r\n  #É \r\n\n")
  expect grid.width == 2 and grid.height == 2
  expect grid.squares == Grid.parse("A.\n#e\u{301}").squares
  expect grid.squares[0] is :given(letter) and letter.char == 'A'
}

test "squares and slots are found only if they exist" {
  grid = Grid.parse("...\n..#")
  expect grid.square_at(1, 2) == 5
  expect grid.square_at(each(-1, 2, Int.max_value()), 0) is none
  expect grid.square_at(0, each(-1, 3, Int.min_value())) is none
  expect grid.find_slot("2d") == 3
  expect grid.find_slot("2A") is none
}

expect Grid.parse(" \n") fails :empty
expect Grid.parse("..\n\n...") fails :uneven(3)
expect Grid.parse("..\n.?") fails :bad_square(2, '?')

test "an apostrophe, a ligature or a filler can't be a square" {
  char = each('&', '\u{2bb}', '\u{2bc}', '\u{fb00}', '\u{fb06}', '\u{115f}', '\u{ffa0}')
  expect Grid.parse("..\n.{char}") fails problem and problem == :bad_square(2, char)
}

// Cuts each line of squares at its blocks.
fn runs(lines: [List<Int>], is_block: [Bool]) -> List<List<Int>> {
  var found = List<List<Int>>()
  for line in lines {
    found.push([])
    for square in line {
      if is_block[square] { found.push([]) } else { found[found.size - 1].push(square) }
    }
  }

  found.filter(run => run.size >= 2).sorted()
}

test "every small grid has a numbered slot for each run, and no others" {
  (width, height) = each((1, 6), (6, 1), (3, 4), (4, 3))
  rows = List.filled_by(height, row => List.filled_by(width, column => row * width + column))
  columns = List.filled_by(width, column => rows.map(row => row[column]))
  for pattern in 0..(1 << (width * height)) {
    is_block = List.filled_by(width * height, square => (pattern >> square) & 1 == 1)
    lines = rows.map(row => row.map(square => if is_block[square] { "#" } else { "." }).join(""))
    grid = Grid.parse(lines.join("\n"))
    (across, down) = (runs(rows, is_block), runs(columns, is_block))
    expect grid.slots.map(slot => slot.squares.map(square => Int(square))) == across + down

    starts = Set.of((across + down).map(run => run[0]))
    names = across.map(run => "{starts.count(start => start <= run[0])}A")
      + down.map(run => "{starts.count(start => start <= run[0])}D")
    expect grid.slots.map(slot => slot.name()) == names
    for slot, name in names { expect grid.find_slot(name) == slot }
  }
}

test "a slot with a long number isn't mistaken for one with a short one" {
  grid = Grid.parse("..#".repeat(120))
  for slot in 0..120 { expect grid.find_slot("{slot + 1}a") == slot }
  expect grid.find_slot(each("121A", "0A", "1", "A", "1D", "")) is none
}

// What may be typed in a square, and what it stands for.
table Cell    | typed: Str  | meant: Char {
  block       | "#"         | '#'
  blank       | "."         | '.'
  lower       | "a"         | 'A'
  upper       | "Z"         | 'Z'
  digit       | "7"         | '7'
  two_part    | "e\u{301}"  | 'É'
  wide        | "ｚ"        | 'Z'
  wide_accent | "ｅ\u{301}" | 'É'
}

fn char_of(square: Square) -> Char {
  match square {
    :block => '#'
    :blank => '.'
    :given(letter) => letter.char
  }
}

test "a grid has the squares that were typed" (first: Cell, rest: List<Cell>) {
  cells = [first] + rest
  width = min(each(1, 2, 5), cells.size)
  kept = cells.first_items(cells.size - cells.size % width)
  rows = kept.chunks(width).map(row => row.map(cell => cell.typed).join(""))
  (margin, between) = each(("", "\n"), (" \r\n\r\n\t", " \r\n\t"))
  grid = Grid.parse(margin + rows.join(between) + margin)
  expect grid.width == width and grid.height == rows.size
  expect grid.squares.map(char_of) == kept.map(cell => cell.meant)
}

// A line of a grid's file, and the indent of its row if it has one.
table Line | typed: Str | indent: Str? {
  empty    | ""         | none
  spaces   | "   "      | none
  flush    | "..."      | ""
  trailing | "... \t"   | ""
  space    | " ..."     | " "
  centered | " ... "    | " "
  deeper   | "  ..."    | "  "
  tab      | "\t..."    | "\t"
}

test "a grid is refused at the first row that would be shifted, or joined across a blank line" {
  ending = each("\n", "\r\n")
  var files: List<List<Line>> = [[]]
  for _ in 0..5 {
    files = files.flat_map(lines => Line.all.map(line => lines + [line]))
    for lines in files {
      top = lines.find_where(line => line.indent is not none) else continue
      text = lines.map(line => line.typed).join(ending)
      rows = List.filled_by(lines.size, at => at).filter(at => lines[at].indent is not none)
      strays = rows[1..].filter(at => lines[at].indent != lines[top].indent or not rows.has(at - 1))
      if strays.first() is some(at) {
        expect Grid.parse(text) fails problem and problem.text().starts_with("line {at + 1}: ")
      } else {
        expect Grid.parse(text).width == 3 and Grid.parse(text).height == rows.size
      }
    }
  }
}
