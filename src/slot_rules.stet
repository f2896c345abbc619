// What a grid's slots and their numbers have to be, as terms for claims. None of this is compiled.
part of grid

spec fn is_open(squares: [Square], square: Int) -> Bool {
  0 <= square < squares.size and squares[square] is not :block
}

spec fn step_of(direction: Direction, width: Int) -> Int {
  if direction is :across { 1 } else { width }
}

// This square and the next one in its row or column are both open.
spec fn joins_next(squares: [Square], width: Int, direction: Direction, square: Int) -> Bool {
  width > 0
    and is_open(squares, square)
    and is_open(squares, square + step_of(direction, width))
    and (direction is :down or square % width < width - 1)
}

spec fn starts_run(squares: [Square], width: Int, direction: Direction, square: Int) -> Bool {
  joins_next(squares, width, direction, square)
    and not joins_next(squares, width, direction, square - step_of(direction, width))
}

// These are two or more open squares in a line, with a block or an edge at each end.
spec fn is_run(squares: [Square], width: Int, direction: Direction, run: [SquareId]) -> Bool {
  run.size >= 2
    and starts_run(squares, width, direction, run[0])
    and not joins_next(squares, width, direction, run[run.size - 1])
    and every k in 1..run.size {
      joins_next(squares, width, direction, run[k - 1])
        and run[k] == run[k - 1] + step_of(direction, width)
    }
}

// How many of the first `count` squares start a run, and so have a number in their corner.
spec fn numbers_in(squares: [Square], width: Int, count: Int) -> Int {
  range_list(0, count).count(square => {
    starts_run(squares, width, :across, square) or starts_run(squares, width, :down, square)
  })
}

spec fn Slot.is_right(self, squares: [Square], width: Int) -> Bool {
  is_run(squares, width, @direction, @squares)
    and @number == numbers_in(squares, width, @squares[0] + 1)
}

spec fn has_slot_at(slots: [Slot], direction: Direction, square: Int) -> Bool {
  any slot in slots {
    slot.direction == direction and slot.squares.first() == square
  }
}

// The across slots come first, and the numbers rise in each direction, so no name is used twice.
spec fn are_in_order(slots: [Slot]) -> Bool {
  every b in 0..slots.size {
    every a in 0..b {
      if slots[a].direction == slots[b].direction {
        slots[a].number < slots[b].number
      } else {
        slots[a].direction is :across
      }
    }
  }
}

// There's one slot for each run and no others, and they're numbered as in a newspaper.
pub spec fn are_slots_right(squares: [Square], width: Int, slots: [Slot]) -> Bool {
  opaque
  are_in_order(slots)
    and (every slot in slots { slot.is_right(squares, width) })
    and has_runs(squares, width, :across, slots, squares.size)
    and has_runs(squares, width, :down, slots, squares.size)
}

// There's a slot for each run in this direction that starts in the first `count` squares.
spec fn has_runs(
  squares: [Square],
  width: Int,
  direction: Direction,
  slots: [Slot],
  count: Int,
) -> Bool {
  every square in 0..count {
    if starts_run(squares, width, direction, square) { has_slot_at(slots, direction, square) }
  }
}

// No slot has a square twice.
pub proof fn squares_differ(grid: Grid, slot: SlotId) {
  require slot < grid.slots.size
  claim grid.slots[slot].squares.all_distinct(square => square)
}
