import crossfill { Grid, WordList }

// The word list is the first `count` numbers of four digits.
fn shown(row: Str, count: Size) -> Text {
  words = WordList.parse(List.filled_by(count, n => n.zero_pad(4)).join("\n"))
  var puzzle = Puzzle.new(Grid.parse(row), words)
  respond(edit puzzle, :show_all)
}

test "a preview ends in dots only if it leaves a word out" {
  first_six = "0000 0001 0002 0003 0004 0005"
  expect shown("....", 6) == "....\n1A  ....  6  {first_six}\n6 candidates in 1 slot\n"
  expect shown("....", 7) == "....\n1A  ....  7  {first_six} ...\n7 candidates in 1 slot\n"
}

test "the status line adds up every slot's count" {
  expect shown("....#.199", 1200) == """
    ....#.199
    1A  ....  1,200  0000 0001 0002 0003 0004 0005 ...
    2A  .199      2  0199 1199
    1,202 candidates in 2 slots

    """
}

test "at a dead end, the status line counts just the empty slots" {
  expect shown("....#..#...", 2) == """
    ....#..#...
    1A  ....  2  0000 0001
    2A  ..    0  (dead end)
    3A  ...   0  (dead end)
    dead end at 2A: no candidates in 2 slots

    """
}
