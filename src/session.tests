// These tests call the command's functions directly, and don't run main.
import crossfill { Grid, WordList }
import unicode

// The word list is the first `count` numbers of four digits.
fn shown(row: Str, count: Size) -> Text {
  words = WordList.parse(List.filled_by(count, n => n.zero_pad(4)).join("\n"))
  var puzzle = Puzzle.new(Grid.parse(row), words)
  respond(edit puzzle, :show_all)
}

test "a preview ends in dots only if it leaves a word out" {
  first_six = "0000 0001 0002 0003 0004 0005"
  expect shown("....", 6) == "....\n1A  ....  6  {first_six}\n6 candidates in 1 slot\n"
  expect shown("....", 7) == "....\n1A  ....  7  {first_six} ...\n7 candidates in 1 slot\n"
}

test "the status line adds up every slot's count" {
  expect shown("....#.199", 1200) == """
    ....#.199
    1A  ....  1,200  0000 0001 0002 0003 0004 0005 ...
    2A  .199      2  0199 1199
    1,202 candidates in 2 slots

    """
}

test "at a dead end, the status line counts just the empty slots" {
  expect shown("....#..#...", 2) == """
    ....#..#...
    1A  ....  2  0000 0001
    2A  ..    0  (dead end)
    3A  ...   0  (dead end)
    dead end at 2A: no candidates in 2 slots

    """
}

test "any input is either read or refused" (text: Text, line: List<u8>) {
  _ = parse(line) catch _ { none }
  words = WordList.parse(text) catch _ { WordList.of([]) }
  var puzzle = Puzzle.new(Grid.parse(text) catch _ { return }, words)
  expect respond(edit puzzle, :show_all).ends_with(status(puzzle))
}

test "a character is the same letter to a caller, in either file and in a command" {
  for code in 0x80..0x110000 {
    char = Char.of(u32(code)) else continue
    if unicode.category(char) is :unassigned | :private_use { continue }
    letter = Letter.of(char)
    squares = Grid.parse("{char}").squares catch _ { [] }
    words = WordList.parse("{char}").shelf(1).words catch _ { [] }
    command = parse("enter 1 1 {char}") catch _ { none }
    expect squares == if letter is some(it) { [:given(it)] } else { [] }
    expect words == if letter is some(it) { [[it]] } else { [] }
    expect command == letter.map(it => Command.enter(0, 0, it))
  }
}
