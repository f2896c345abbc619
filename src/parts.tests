import ./test_helpers { board_of }

fn names_in_part(rows: Str, name: Str) -> Text {
  board = board_of(rows)
  start = board.grid.find_slot(name) else panic("the grid has that slot")
  part_of(board, start).list().map(slot => board.grid.slots[slot].name()).join(" ")
}

test "a part has every slot that a chain of crossings reaches" {
  expect names_in_part("..##/#..#/##..", each("1A", "3A", "4D")) == "1A 3A 5A 2D 4D"
}

test "slots that only meet at a corner are in different parts" {
  expect names_in_part("..##/..##/##..", "2D") == "1A 3A 1D 2D"
  expect names_in_part("..##/..##/##..", "4A") == "4A"
}

expect has_crossing(board_of("..#../.####"), 0)
expect not has_crossing(board_of("..#../.####"), 1)
expect is_one_part(board_of("../.#"))
expect not is_one_part(board_of(each(".", "..", "..#..", "..#../..#..")))
