// Entering and erasing letters, dead ends, and what `show` prints.
import server/scenarios
import ../main { Files, opening, printed, run_session, square, two_parts }

test "letters are entered, erased and undone" with scenarios {
  four = "4 candidates in 4 slots\n"
  expect run_session(square, "enter 1 2 t/show 1d//erase 1 2/undo/undo/show 3A")
    == printed("{opening}{four}AN\n{opening}{four}{opening}ME\nNO\nON\nTO\n")
}

test "show gives the grid and every slot" with scenarios {
  output = """
    20 candidates in 4 slots
    12 candidates in 4 slots
    A.
    ..
    1A  A.  3  AM AN AT
    3A  ..  3  ME NO TO
    1D  A.  3  AM AN AT
    2D  ..  3  ME NO TO
    12 candidates in 4 slots

    """
  expect run_session(square, "enter 1 1 a/show") == printed(output)
}

test "show gives just the first few of a slot's candidates" with scenarios {
  expect run_session(Files { ..square, grid: "..#" }, "show").stdout
    .contains("\n..#\n1A  ..  7  AM AN AT ME NO ON ...\n")
}

test "show marks a dead end" with scenarios {
  outcome = run_session(square, "enter 2 2 q/show")
  expect outcome == printed(outcome.stdout)
  expect outcome.stdout.starts_with(opening) and outcome.stdout.contains("3A  .Q  0  (dead end)\n")
}

test "a dead end is reported, and can be undone" with scenarios {
  expect run_session(square, "enter 2 2 q/show 1A/undo")
    == printed("{opening}dead end at 3A: no candidates in 4 slots\n(dead end)\n{opening}")
}

test "when two parts compete for a word, the one that's emptied needn't be the last edited"
    with scenarios {
  files = Files { grid: "..#..\n", words: "at\nto" }
  commands = "enter 1 4 a/enter 1 1 a/show 1A/show 2A/undo/show 1A/"
  output = """
    4 candidates in 2 slots
    2 candidates in 2 slots
    dead end at 2A: no candidates in 1 slot
    AT
    (dead end)
    2 candidates in 2 slots
    TO

    """
  expect run_session(files, commands) == printed(output)
}

test "the first dead end stays until a change names it afresh, and undo brings it back"
    with scenarios {
  commands = "enter 1 5 q/enter 1 1 q/add cat/ban yak/undo/erase 1 5/undo/"
  output = """
    6 candidates in 2 slots
    dead end at 2A: no candidates in 1 slot
    dead end at 2A: no candidates in 2 slots
    dead end at 2A: no candidates in 2 slots
    dead end at 1A: no candidates in 2 slots
    dead end at 2A: no candidates in 2 slots
    dead end at 1A: no candidates in 1 slot
    dead end at 2A: no candidates in 2 slots

    """
  expect run_session(two_parts, commands) == printed(output)
}
