// Commands that are reported and skipped.
import server/scenarios
import ../main { Files, bare_score, letter_in_score, opening, printed, run_session, square }

test "a mistaken command is reported, and the session goes on" with scenarios {
  (command, message) = each(
    ("undo", "there's nothing to undo"),
    ("enter 3 1 a", "that square is off the grid"),
    ("erase 1 9223372036854775807", "that square is off the grid"),
    ("erase 0 1", "'0' isn't a row or a column, which count from 1"),
    ("enter 1 x a", "'x' isn't a row or a column, which count from 1"),
    ("enter 1 1 ab", "'ab' isn't a single letter"),
    ("enter 1 1 #", "'#' isn't a single letter"),
    ("show 2A", "there's no slot '2A'"),
    ("clear 2A", "there's no slot '2A'"),
    ("clear 2A all", "there's no slot '2A'"),
    ("clear 1A some", "'clear 1A some' isn't a command; try help"),
    ("place 1A", "'place 1A' isn't a command; try help"),
    ("place 2A at", "there's no slot '2A'"),
    ("place 1A -", "that word has no letters"),
    ("place 1A a", "that word is the wrong length for the slot"),
    ("place 1A cat", "that word is the wrong length for the slot"),
    ("add", "'add' isn't a command; try help"),
    ("add ?!", "that word has no letters"),
    ("add \u{fb01}n", "'\u{fb01}' can't be part of a word"),
    ("add ox;5\rax", "lines have to end in LF or CR LF"),
    ("ban", "'ban' isn't a command; try help"),
    ("ban ---", "that word has no letters"),
    ("ban ;50", "that word has no letters"),
    ("ban a&t", "'&' can't be part of a word"),
    ("ban a\tt", "'\t' can't be part of a word"),
    ("ban at 50", bare_score[..]),
    ("lock", "'lock' isn't a command; try help"),
    ("lock 2A", "there's no slot '2A'"),
    ("lock 1A 1D", "'lock 1A 1D' isn't a command; try help"),
    ("unlock 2A", "there's no slot '2A'"),
    ("locks 1A", "'locks 1A' isn't a command; try help"),
    ("enter 1 1", "'enter 1 1' isn't a command; try help"),
  )
  expect run_session(square, "{command}/enter 1 2 t/")
    == printed("{opening}4 candidates in 4 slots\n", ["line 1: {message}"])
}

test "a mistake's line number counts blank lines, and quit keeps its exit code" with scenarios {
  expect run_session(square, "/undo/quit/") == printed(opening, ["line 2: there's nothing to undo"])
}

test "a mistake with a word or a slot isn't a step" with scenarios {
  files = Files { grid: "...#.......\n", words: "cat\ndog\nholiday" }
  commands = "place 1A horse/place 3A cat/place 1A a&t/add ---/ban/add Catch 22/clear 1D/"
    + "clear 1A some/undo/changes/add Catch 22;/show 2A/"
  output = """
    3 candidates in 2 slots
    (no changes)
    4 candidates in 2 slots
    CATCH22
    HOLIDAY

    """
  mistakes: List<Str> = [
    "line 1: that word is the wrong length for the slot",
    "line 2: there's no slot '3A'",
    "line 3: '&' can't be part of a word",
    "line 4: that word has no letters",
    "line 5: 'ban' isn't a command; try help",
    "line 6: {bare_score}",
    "line 7: there's no slot '1D'",
    "line 8: 'clear 1A some' isn't a command; try help",
    "line 9: there's nothing to undo",
  ]
  expect run_session(files, commands) == printed(output, mistakes)
}

test "a command after a semicolon is a mistake, and the whole line is skipped" with scenarios {
  files = Files { grid: "...#...\n", words: "cat\ndog\nemu\nyak" }
  commands =
    "place 1A emu; lock 1A/ban cat; ban dog/changes/locks/ban cat;50;too common/show 1A/undo/"
  output = """
    8 candidates in 2 slots
    (no changes)
    (no locks)
    6 candidates in 2 slots
    DOG
    EMU
    YAK
    8 candidates in 2 slots

    """
  mistakes: List<Str> = ["line 1: {letter_in_score('l')}", "line 2: {letter_in_score('b')}"]
  expect run_session(files, commands) == printed(output, mistakes)
}

test "an apostrophe or a ligature can't be entered, and other letters take a square"
    with scenarios {
  files = Files { grid: "...\n", words: "ĳle\nÆon\nmaß\nkır\nkir\n" }
  mistakes: List<Str> = [
    "line 1: '\u{2bb}' isn't a single letter",
    "line 2: '\u{fb01}' isn't a single letter",
  ]
  expect run_session(files, "enter 1 1 \u{2bb}/enter 1 1 \u{fb01}/show 1A/")
    == printed("4 candidates in 1 slot\nKIR\nMAß\nÆON\nĲLE\n", mistakes)
}
