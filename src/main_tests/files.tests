// Reading the grid and the word list.
import server/scenarios { run_command }
import ../main {
  Files, bare_score, corner, letter_in_score, printed, refused, run_session, square, with_files,
}

test "a missing file stops the command" with scenarios {
  with_files(square, () => {
    expect run_command("grid gone") == refused("\"gone\": no such file or folder")
  })
}

test "a bad grid stops the command" with scenarios {
  expect run_session(Files { ..square, grid: "..\n.&\n" }, "")
    == refused("in the grid, line 2: '&' isn't '#', '.' or a letter")
}

test "a grid whose rows would be shifted or joined stops the command" with scenarios {
  (grid, message) = each(
    ("...  \n ... \n  ...\n", "line 2: this row isn't indented exactly as the first is"),
    ("...\n.#.\n...\n\n...\n.#.\n...\n", "line 5: there's a blank line above this row"),
  )
  expect run_session(Files { ..corner, grid }, "show/") == refused("in the grid, {message}")
}

test "a bad word list stops the command" with scenarios {
  expect run_session(Files { ..square, words: "..\n.&\n" }, "")
    == refused("in the word list, line 2: '&' can't be part of a word")
}

test "a ligature or an invisible filler stops the command" with scenarios {
  (words, message) = each(
    ("bird\n\u{fb01}sh\ncat\n", "line 2: '\u{fb01}' can't be part of a word"),
    ("dog\nbird\nca\u{3164}t\n", "line 3: '\u{3164}' can't be part of a word"),
  )
  expect run_session(Files { grid: "...#....\n", words }, "show/")
    == refused("in the word list, {message}")
}

test "a lone CR after a second semicolon stops the command" with scenarios {
  files = Files { grid: "...\n", words: "cat;50\ndog;25;a pet\remu;30\n" }
  expect run_session(files, "show 1A/")
    == refused("in the word list, line 2: lines have to end in LF or CR LF")
}

test "a score after a comma or a space stops the command" with scenarios {
  (words, line) = each(("horse\ncat,50\ndog,25\n", 2), ("cat;50\n\ndog -1.5 \r\nhorse 50\n", 3))
  expect run_session(Files { grid: "...#.....\n", words }, "show/")
    == refused("in the word list, line {line}: {bare_score}")
}

test "a word in a list's score stops the command" with scenarios {
  (words, line, char) = each(("cat;50\ndog;25emu;30\nyak;40\n", 2, 'e'), ("cat;dog;emu", 1, 'd'))
  expect run_session(Files { grid: "...\n", words }, "show 1A/")
    == refused("in the word list, line {line}: {letter_in_score(char)}")
}

test "a score may have signs or be empty, and anything may follow a second semicolon"
    with scenarios {
  grid = "\n  ...#.......  \n  ###########\n \n\n"
  words = "cat;50;a pet\ndog;1,5\nemu;\nyak; -2.5 \nCatch 22;;a novel\n"
  expect run_session(Files { grid, words }, "show 1A/show 2A/")
    == printed("5 candidates in 2 slots\nCAT\nDOG\nEMU\nYAK\nCATCH22\n")
}

test "a word may have digits, and a phrase may end in a number before a semicolon" with scenarios {
  files = Files {
    grid: "...#....#.......#........\n",
    words: "Catch 22;\nApollo 13;40\nB-52\nR2D2\n 2001\n7 Up\n",
  }

  expect run_session(files, "show 1A/show 2A/show 3A/show 4A/")
    == printed("6 candidates in 4 slots\n7UP\nB52\n2001\nR2D2\nCATCH22\nAPOLLO13\n")
}

test "an apostrophe that Unicode calls a letter takes no square" with scenarios {
  files = Files { grid: "....#......\n", words: "Hawai\u{2bb}i\nisn\u{2bc}t\nisn't\n" }
  expect run_session(files, "show 1A/show 2A/")
    == printed("2 candidates in 2 slots\nISNT\nHAWAII\n")
}

test "full-width letters and digits are the ordinary ones" with scenarios {
  files = Files { grid: "ｃ..#...\n", words: "ＣＡＴ\ncat\nｄog\nＢ５２\n" }
  (three, two) = ("3 candidates in 2 slots\n", "2 candidates in 2 slots\n")
  expect run_session(files, "show 1A/show 2A/enter 1 5 Ｄ/show 2A/undo/")
    == printed("{three}CAT\nB52\nDOG\n{two}DOG\n{three}")
}

test "files from Windows editors are read" with scenarios {
  files = Files { grid: "\u{feff}..\r\n", words: "\u{feff}at\r\n" }
  expect run_session(files, "") == printed("1 candidate in 1 slot\n")
}

test "files from Windows editors are used, and a number is blamed before a sign" with scenarios {
  words = "\u{feff}at\r\nam\r\nto\r\nme\r\nno\r\non\r\nan\r\n"
  files = Files { grid: "\u{feff}..#\r\n", words }
  output = """
    7 candidates in 1 slot
    ..#
    1A  ..  7  AM AN AT ME NO ON ...
    7 candidates in 1 slot
    6 candidates in 1 slot
    ..#
    1A  ..  6  AN AT ME NO ON TO
    6 candidates in 1 slot

    """
  mistakes: List<Str> = ["line 2: {bare_score}"]
  expect run_session(files, "show/add a&t 50/ban am/show/") == printed(output, mistakes)
}
