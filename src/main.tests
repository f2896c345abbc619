// These tests run the real main on a simulated machine.
import server/scenarios { CommandResult, becomes_true, run_command, start_command }

// What's in the two files that the command is given.
data Files { grid: Text, words: Text }

const square = Files { grid: "..\n..\n", words: "at\nam\nto\nme\nno\non\nan\n" }
const corner = Files { grid: "...\n.##\n.##\n", words: "cat\ncow\ncub\ndog\nden\ndry" }
const ring = Files { grid: "...\n.#.\n...\n", words: "cat\ncow\nten\nwin\ndog\nden\ngun\nnet" }
const other_ring = Files { ..ring, words: "cat\ncow\nten\nwin\ntan\nwon\ncub\nbun" }
const two_parts = Files { grid: "...#...\n", words: "cat\ndog\nemu" }

// The status that `square` starts with.
const opening = "20 candidates in 4 slots\n"

const bare_score =
  "a score goes after a ';', and a phrase that ends in a number needs a ';' after it"

fn letter_in_score(char: Char) -> Text {
  "the score after a ';' can't have the letter '{char}', "
    + "so put each word or command on its own line"
}

// Plays the scene on a machine that has the files as "grid" and "words".
fn with_files(files: Files, scene: fn()) {
  disk = [("grid", files.grid.bytes), ("words", files.words.bytes)]
  scenarios.run(main, autostart: false, files: disk, scene)
}

// Runs a whole session. A slash in `commands` ends a line.
fn run_session(files: Files, commands: Str) -> CommandResult {
  var outcome = CommandResult { exit_code: -1 }
  with_files(files, () => {
    outcome = run_command("grid words", input: commands.replace("/", "\n"))
  })

  outcome
}

// A session that prints this output, and reports these mistakes.
fn printed(output: Str, mistakes: [Str] = []) -> CommandResult {
  CommandResult {
    exit_code: if mistakes.is_empty() { 0 } else { 1 },
    stdout: output,
    stderr: mistakes.map(mistake => "crossfill: {mistake}\n").join(""),
  }
}

// A session that doesn't start.
fn refused(message: Str) -> CommandResult {
  CommandResult { exit_code: 2, stderr: "crossfill: {message}\n" }
}

test "letters are entered, erased and undone" with scenarios {
  four = "4 candidates in 4 slots\n"
  expect run_session(square, "enter 1 2 t/show 1d//erase 1 2/undo/undo/show 3A")
    == printed("{opening}{four}AN\n{opening}{four}{opening}ME\nNO\nON\nTO\n")
}

test "quit stops the session" with scenarios {
  expect run_session(square, "quit/show") == printed(opening)
}

test "help lists the commands" with scenarios {
  outcome = run_session(square, "help")
  expect outcome == printed(outcome.stdout)
  expect outcome.stdout.starts_with(opening) and outcome.stdout.ends_with("stop\n")
}

test "show gives the grid and every slot" with scenarios {
  output = """
    20 candidates in 4 slots
    12 candidates in 4 slots
    A.
    ..
    1A  A.  3  AM AN AT
    3A  ..  3  ME NO TO
    1D  A.  3  AM AN AT
    2D  ..  3  ME NO TO
    12 candidates in 4 slots

    """
  expect run_session(square, "enter 1 1 a/show") == printed(output)
}

test "show gives just the first few of a slot's candidates" with scenarios {
  expect run_session(Files { ..square, grid: "..#" }, "show").stdout
    .contains("\n..#\n1A  ..  7  AM AN AT ME NO ON ...\n")
}

test "a dead end is reported, and can be undone" with scenarios {
  expect run_session(square, "enter 2 2 q/show 1A/undo")
    == printed("{opening}dead end at 3A: no candidates in 4 slots\n(dead end)\n{opening}")
}

test "show marks a dead end" with scenarios {
  outcome = run_session(square, "enter 2 2 q/show")
  expect outcome == printed(outcome.stdout)
  expect outcome.stdout.starts_with(opening) and outcome.stdout.contains("3A  .Q  0  (dead end)\n")
}

test "clear keeps the letters of a full crossing slot, unless it's told to empty all"
    with scenarios {
  (command, rows) = each(("clear 1a", "\nA.\nN.\n"), ("clear 1a all", "\n..\nN.\n"))
  expect run_session(Files { ..square, grid: "AT\nN.\n" }, "{command}/show").stdout.contains(rows)
}

test "a banned word is no candidate, until the ban is undone" with scenarios {
  expect run_session(square, "  ban\t N-o ;50 /show 3A/undo")
    == printed("{opening}12 candidates in 4 slots\nME\nON\nTO\n{opening}")
}

test "added words take their usual places among the candidates" with scenarios {
  files = Files { grid: "...\n", words: "cat\nemu\n" }
  expect run_session(files, "add yak/add dog/add ant/add doe/show 1A").stdout
    .ends_with("6 candidates in 1 slot\nANT\nCAT\nDOE\nDOG\nEMU\nYAK\n")
}

test "a new session has no changes" with scenarios {
  expect run_session(square, "changes") == printed("{opening}(no changes)\n")
}

test "changes sorts each group letter by letter, and isn't a step" with scenarios {
  commands = "add emu/ban zz/add elks/add elk/ban yak/add gnu/changes/undo/changes"
  (added, banned) = ("added ELK\nadded ELKS\nadded EMU\n", "banned YAK\nbanned ZZ\n")
  expect run_session(square, commands)
    == printed("{opening.repeat(7)}{added}added GNU\n{banned}{opening}{added}{banned}")
}

test "a mistaken command is reported, and the session goes on" with scenarios {
  (command, message) = each(
    ("undo", "there's nothing to undo"),
    ("enter 3 1 a", "that square is off the grid"),
    ("erase 1 9223372036854775807", "that square is off the grid"),
    ("erase 0 1", "'0' isn't a row or a column, which count from 1"),
    ("enter 1 x a", "'x' isn't a row or a column, which count from 1"),
    ("enter 1 1 ab", "'ab' isn't a single letter"),
    ("enter 1 1 #", "'#' isn't a single letter"),
    ("show 2A", "there's no slot '2A'"),
    ("clear 2A", "there's no slot '2A'"),
    ("clear 2A all", "there's no slot '2A'"),
    ("clear 1A some", "'clear 1A some' isn't a command; try help"),
    ("place 1A", "'place 1A' isn't a command; try help"),
    ("place 2A at", "there's no slot '2A'"),
    ("place 1A -", "that word has no letters"),
    ("place 1A a", "that word is the wrong length for the slot"),
    ("place 1A cat", "that word is the wrong length for the slot"),
    ("add", "'add' isn't a command; try help"),
    ("add ?!", "that word has no letters"),
    ("add \u{fb01}n", "'\u{fb01}' can't be part of a word"),
    ("add ox;5\rax", "lines have to end in LF or CR LF"),
    ("ban", "'ban' isn't a command; try help"),
    ("ban ---", "that word has no letters"),
    ("ban ;50", "that word has no letters"),
    ("ban a&t", "'&' can't be part of a word"),
    ("ban a\tt", "'\t' can't be part of a word"),
    ("ban at 50", bare_score[..]),
    ("lock", "'lock' isn't a command; try help"),
    ("lock 2A", "there's no slot '2A'"),
    ("lock 1A 1D", "'lock 1A 1D' isn't a command; try help"),
    ("unlock 2A", "there's no slot '2A'"),
    ("locks 1A", "'locks 1A' isn't a command; try help"),
    ("enter 1 1", "'enter 1 1' isn't a command; try help"),
  )
  expect run_session(square, "{command}/enter 1 2 t/")
    == printed("{opening}4 candidates in 4 slots\n", ["line 1: {message}"])
}

test "a mistake's line number counts blank lines, and quit keeps its exit code" with scenarios {
  expect run_session(square, "/undo/quit/") == printed(opening, ["line 2: there's nothing to undo"])
}

test "a missing file stops the command" with scenarios {
  with_files(square, () => {
    expect run_command("grid gone") == refused("\"gone\": no such file or folder")
  })
}

test "a bad grid stops the command" with scenarios {
  expect run_session(Files { ..square, grid: "..\n.&\n" }, "")
    == refused("in the grid, line 2: '&' isn't '#', '.' or a letter")
}

test "a bad word list stops the command" with scenarios {
  expect run_session(Files { ..square, words: "..\n.&\n" }, "")
    == refused("in the word list, line 2: '&' can't be part of a word")
}

test "a score after a comma or a space stops the command" with scenarios {
  (words, line) = each(("horse\ncat,50\ndog,25\n", 2), ("cat;50\n\ndog -1.5 \r\nhorse 50\n", 3))
  expect run_session(Files { grid: "...#.....\n", words }, "show/")
    == refused("in the word list, line {line}: {bare_score}")
}

test "a word may have digits, and a phrase may end in a number before a semicolon" with scenarios {
  files = Files {
    grid: "...#....#.......#........\n",
    words: "Catch 22;\nApollo 13;40\nB-52\nR2D2\n 2001\n7 Up\n",
  }

  expect run_session(files, "show 1A/show 2A/show 3A/show 4A/")
    == printed("6 candidates in 4 slots\n7UP\nB52\n2001\nR2D2\nCATCH22\nAPOLLO13\n")
}

test "an apostrophe that Unicode calls a letter takes no square" with scenarios {
  files = Files { grid: "....#......\n", words: "Hawai\u{2bb}i\nisn\u{2bc}t\nisn't\n" }
  expect run_session(files, "show 1A/show 2A/")
    == printed("2 candidates in 2 slots\nISNT\nHAWAII\n")
}

test "full-width letters and digits are the ordinary ones" with scenarios {
  files = Files { grid: "ｃ..#...\n", words: "ＣＡＴ\ncat\nｄog\nＢ５２\n" }
  (three, two) = ("3 candidates in 2 slots\n", "2 candidates in 2 slots\n")
  expect run_session(files, "show 1A/show 2A/enter 1 5 Ｄ/show 2A/undo/")
    == printed("{three}CAT\nB52\nDOG\n{two}DOG\n{three}")
}

test "a ligature or an invisible filler stops the command" with scenarios {
  (words, message) = each(
    ("bird\n\u{fb01}sh\ncat\n", "line 2: '\u{fb01}' can't be part of a word"),
    ("dog\nbird\nca\u{3164}t\n", "line 3: '\u{3164}' can't be part of a word"),
  )
  expect run_session(Files { grid: "...#....\n", words }, "show/")
    == refused("in the word list, {message}")
}

test "an apostrophe or a ligature can't be entered, and other letters take a square"
    with scenarios {
  files = Files { grid: "...\n", words: "ĳle\nÆon\nmaß\nkır\nkir\n" }
  mistakes: List<Str> = [
    "line 1: '\u{2bb}' isn't a single letter",
    "line 2: '\u{fb01}' isn't a single letter",
  ]
  expect run_session(files, "enter 1 1 \u{2bb}/enter 1 1 \u{fb01}/show 1A/")
    == printed("4 candidates in 1 slot\nKIR\nMAß\nÆON\nĲLE\n", mistakes)
}

test "files from Windows editors are read" with scenarios {
  files = Files { grid: "\u{feff}..\r\n", words: "\u{feff}at\r\n" }
  expect run_session(files, "") == printed("1 candidate in 1 slot\n")
}

test "each command is answered as it's typed" with scenarios {
  with_files(square, () => {
    process = start_command("grid words")
    process.type_text("enter 1 2 t\n")
    expect becomes_true(1s, () => process.stdout() == "{opening}4 candidates in 4 slots\n")
    process.close_input()
    expect process.wait_for_exit(1s) == 0
  })
}

test "a word is placed over another, and a crossing isn't added" with scenarios {
  commands = "place 1a cat/show/place 1A dog/show/undo/show 1D/undo/changes/"
  output = """
    24 candidates in 4 slots
    4 candidates in 4 slots
    CAT
    .#.
    ...
    1A  CAT  1  CAT
    3A  ...  1  WIN
    1D  C..  1  COW
    2D  T..  1  TEN
    4 candidates in 4 slots
    dead end at 3A: no candidates in 4 slots
    DOG
    .#.
    ...
    1A  DOG  0  (dead end)
    3A  ...  0  (dead end)
    1D  D..  0  (dead end)
    2D  G..  0  (dead end)
    dead end at 3A: no candidates in 4 slots
    4 candidates in 4 slots
    COW
    24 candidates in 4 slots
    (no changes)

    """
  expect run_session(ring, commands) == printed(output)
}

test "a placed phrase is added, and stays when its slot is cleared" with scenarios {
  files = Files { grid: "......#......\n", words: "animal\nzebras" }
  commands = "place 1A isn't it/show 2A/clear 1A/show 2A/changes/undo/undo/show 2A/changes/"
  output = """
    4 candidates in 2 slots
    added ISNTIT
    3 candidates in 2 slots
    ANIMAL
    ZEBRAS
    6 candidates in 2 slots
    ANIMAL
    ISNTIT
    ZEBRAS
    added ISNTIT
    3 candidates in 2 slots
    4 candidates in 2 slots
    ANIMAL
    ZEBRAS
    (no changes)

    """
  expect run_session(files, commands) == printed(output)
}

test "lifting a ban brings a word back, and banning a placed word is a dead end" with scenarios {
  commands = "ban cow/show 3A/add COW/show 3A/changes/place 1A cat/ban Cat/show/undo/show 1A/"
  output = """
    24 candidates in 4 slots
    20 candidates in 4 slots
    GUN
    NET
    TEN
    24 candidates in 4 slots
    GUN
    NET
    TEN
    WIN
    (no changes)
    4 candidates in 4 slots
    dead end at 1A: no candidates in 4 slots
    CAT
    .#.
    ...
    1A  CAT  0  (dead end)
    3A  ...  0  (dead end)
    1D  C..  0  (dead end)
    2D  T..  0  (dead end)
    dead end at 1A: no candidates in 4 slots
    4 candidates in 4 slots
    CAT

    """
  expect run_session(ring, commands) == printed(output)
}

test "a banned word can't be placed until it's added" with scenarios {
  commands = "ban dog/ban yak/place 1A dog/place 1A yak/add yak/place 1A yak/changes/ban yak/"
    + "changes/undo/undo/undo/changes/"
  output = """
    6 candidates in 2 slots
    4 candidates in 2 slots
    4 candidates in 2 slots
    6 candidates in 2 slots
    3 candidates in 2 slots
    added YAK
    banned DOG
    dead end at 1A: no candidates in 1 slot
    banned DOG
    banned YAK
    3 candidates in 2 slots
    6 candidates in 2 slots
    4 candidates in 2 slots
    banned DOG
    banned YAK

    """
  mistakes: List<Str> = [
    "line 3: that word is banned; add it first to lift the ban",
    "line 4: that word is banned; add it first to lift the ban",
  ]
  expect run_session(two_parts, commands) == printed(output, mistakes)
}

test "clear spares a full crossing slot, but not a partly filled one" with scenarios {
  commands =
    "place 1A cat/place 1D cow/enter 2 3 e/clear 1A/show/clear 1A all/show/undo/undo/show 1A/"
  output = """
    24 candidates in 4 slots
    4 candidates in 4 slots
    4 candidates in 4 slots
    4 candidates in 4 slots
    4 candidates in 4 slots
    C..
    O#E
    W..
    1A  C..  1  CAT
    3A  W..  1  WIN
    1D  COW  1  COW
    2D  .E.  1  TEN
    4 candidates in 4 slots
    4 candidates in 4 slots
    ...
    O#E
    W..
    1A  ...  1  CAT
    3A  W..  1  WIN
    1D  .OW  1  COW
    2D  .E.  1  TEN
    4 candidates in 4 slots
    4 candidates in 4 slots
    4 candidates in 4 slots
    CAT

    """
  expect run_session(ring, commands) == printed(output)
}

test "a mistake with a word or a slot isn't a step" with scenarios {
  files = Files { grid: "...#.......\n", words: "cat\ndog\nholiday" }
  commands = "place 1A horse/place 3A cat/place 1A a&t/add ---/ban/add Catch 22/clear 1D/"
    + "clear 1A some/undo/changes/add Catch 22;/show 2A/"
  output = """
    3 candidates in 2 slots
    (no changes)
    4 candidates in 2 slots
    CATCH22
    HOLIDAY

    """
  mistakes: List<Str> = [
    "line 1: that word is the wrong length for the slot",
    "line 2: there's no slot '3A'",
    "line 3: '&' can't be part of a word",
    "line 4: that word has no letters",
    "line 5: 'ban' isn't a command; try help",
    "line 6: {bare_score}",
    "line 7: there's no slot '1D'",
    "line 8: 'clear 1A some' isn't a command; try help",
    "line 9: there's nothing to undo",
  ]
  expect run_session(files, commands) == printed(output, mistakes)
}

test "words are added and placed at a dead end" with scenarios {
  files = Files { grid: "ox\n..\n", words: "at\nan\nto\nno\non" }
  commands = "add ox/place 1A at/place 3A to/place 3A no/show/place 3A xi/changes/show/undo/undo/"
  output = """
    dead end at 1A: no candidates in 4 slots
    dead end at 2D: no candidates in 4 slots
    4 candidates in 4 slots
    dead end at 1D: no candidates in 4 slots
    4 candidates in 4 slots
    AT
    NO
    1A  AT  1  AT
    3A  NO  1  NO
    1D  AN  1  AN
    2D  TO  1  TO
    4 candidates in 4 slots
    added XI
    dead end at 1D: no candidates in 4 slots
    added OX
    added XI
    AT
    XI
    1A  AT  0  (dead end)
    3A  XI  0  (dead end)
    1D  AX  0  (dead end)
    2D  TI  0  (dead end)
    dead end at 1D: no candidates in 4 slots
    4 candidates in 4 slots
    dead end at 1D: no candidates in 4 slots

    """
  expect run_session(files, commands) == printed(output)
}

test "each command is one step, even if it changes nothing" with scenarios {
  commands = "place 1A cat/place 2A cat/undo/add cat/add elks;50/add elk/add a/ban zebra/ban dog/"
    + "show 2A/changes/undo/undo/undo/undo/undo/undo/show 1A/"
  output = """
    6 candidates in 2 slots
    3 candidates in 2 slots
    dead end at 2A: no candidates in 1 slot
    3 candidates in 2 slots
    3 candidates in 2 slots
    3 candidates in 2 slots
    4 candidates in 2 slots
    4 candidates in 2 slots
    4 candidates in 2 slots
    3 candidates in 2 slots
    ELK
    EMU
    added A
    added ELK
    added ELKS
    banned DOG
    banned ZEBRA
    4 candidates in 2 slots
    4 candidates in 2 slots
    4 candidates in 2 slots
    3 candidates in 2 slots
    3 candidates in 2 slots
    3 candidates in 2 slots
    CAT

    """
  expect run_session(two_parts, commands) == printed(output)
}

test "locks are listed in the order that show lists the slots" with scenarios {
  commands = "locks/lock 2d/lock 3A/lock 1A/lock 1a/unlock 1D/unlock 3A/locks/unlock 1A/unlock 2D/"
  output = """
    16 candidates in 4 slots
    (no locks)
    locked 2D
    locked 3A 2D
    locked 1A 3A 2D
    locked 1A 3A 2D
    locked 1A 3A 2D
    locked 1A 2D
    locked 1A 2D
    locked 2D
    (no locks)

    """
  expect run_session(other_ring, commands) == printed(output)
}

test "locking isn't a step, and undo leaves the locks alone" with scenarios {
  commands = "place 1A cat/place 1D cow/lock 1A/undo/show 1D/locks/"
  output = """
    12 candidates in 2 slots
    3 candidates in 2 slots
    2 candidates in 2 slots
    locked 1A
    3 candidates in 2 slots
    COW
    CUB
    locked 1A

    """
  expect run_session(corner, commands) == printed(output)
}

test "a locked slot's word can be banned and added, and locks work at a dead end" with scenarios {
  commands = "place 1A cat/lock 1A/ban cat/lock 1D/unlock 1D/add cat/show 1A/locks/"
  output = """
    12 candidates in 2 slots
    3 candidates in 2 slots
    locked 1A
    dead end at 1A: no candidates in 2 slots
    locked 1A 1D
    locked 1A
    3 candidates in 2 slots
    CAT
    locked 1A

    """
  expect run_session(corner, commands) == printed(output)
}

test "a locked slot keeps its letters until it's unlocked" with scenarios {
  commands = "place 1A cat/lock 1A/erase 1 2/enter 1 2 o/place 1A cow/clear 1A/clear 1A all/"
    + "show 1A/unlock 1A/place 1A cow/show 1A/"
  output = """
    12 candidates in 2 slots
    3 candidates in 2 slots
    locked 1A
    CAT
    (no locks)
    3 candidates in 2 slots
    COW

    """
  mistakes: List<Str> = [
    "line 3: 1A is locked",
    "line 4: 1A is locked",
    "line 5: 1A is locked",
    "line 6: 1A is locked",
    "line 7: 1A is locked",
  ]
  expect run_session(corner, commands) == printed(output, mistakes)
}

test "a crossing slot can't take a locked letter, and its word isn't added" with scenarios {
  commands = "place 1A cat/lock 1A/place 1D emu/changes/place 1D cow/clear 1D all/show 1D/"
    + "clear 1D/show 1D/"
  output = """
    12 candidates in 2 slots
    3 candidates in 2 slots
    locked 1A
    (no changes)
    2 candidates in 2 slots
    COW
    3 candidates in 2 slots
    COW
    CUB

    """
  mistakes: List<Str> = ["line 3: 1A is locked", "line 6: 1A is locked"]
  expect run_session(corner, commands) == printed(output, mistakes)
}

test "a locked slot can be filled, and its letters written again" with scenarios {
  commands = "lock 1D/erase 2 1/clear 1D all/enter 1 1 d/enter 1 1 D/place 1D den/place 1D den/"
    + "place 1A dog/show 1D/"
  output = """
    12 candidates in 2 slots
    locked 1D
    12 candidates in 2 slots
    12 candidates in 2 slots
    6 candidates in 2 slots
    6 candidates in 2 slots
    3 candidates in 2 slots
    3 candidates in 2 slots
    2 candidates in 2 slots
    DEN

    """
  expect run_session(corner, commands) == printed(output)
}

test "unlocking a slot leaves a crossing slot's lock on their square" with scenarios {
  commands = "place 1A cat/place 2D ten/lock 2D/lock 1A/unlock 1A/erase 1 3/erase 1 2/show 2D/"
  output = """
    16 candidates in 4 slots
    8 candidates in 4 slots
    7 candidates in 4 slots
    locked 2D
    locked 1A 2D
    locked 2D
    7 candidates in 4 slots
    TEN

    """
  mistakes: List<Str> = ["line 6: 2D is locked"]
  expect run_session(other_ring, commands) == printed(output, mistakes)
}

test "the first locked slot is named, whichever was locked first" with scenarios {
  commands = "place 1A cat/place 1D cow/lock 1D/lock 1A/lock 9A/enter 1 1 d/locks/show 1A/"
  output = """
    12 candidates in 2 slots
    3 candidates in 2 slots
    2 candidates in 2 slots
    locked 1D
    locked 1A 1D
    locked 1A 1D
    CAT

    """
  mistakes: List<Str> = ["line 5: there's no slot '9A'", "line 6: 1A is locked"]
  expect run_session(corner, commands) == printed(output, mistakes)
}

test "undo takes back a letter of a locked slot, and the lock stays on" with scenarios {
  commands = "lock 1A/enter 1 1 q/undo/locks/place 1D dog/undo/show 1A/"
  output = """
    12 candidates in 2 slots
    locked 1A
    dead end at 1A: no candidates in 2 slots
    12 candidates in 2 slots
    locked 1A
    3 candidates in 2 slots
    12 candidates in 2 slots
    CAT
    COW
    CUB
    DEN
    DOG
    DRY

    """
  expect run_session(corner, commands) == printed(output)
}

test "a lock guards the letters that undo puts back" with scenarios {
  commands = "place 1A cat/place 1A cod/lock 1A/undo/changes/erase 1 2/show 1A/undo/locks/"
  output = """
    12 candidates in 2 slots
    3 candidates in 2 slots
    added COD
    4 candidates in 2 slots
    locked 1A
    3 candidates in 2 slots
    (no changes)
    CAT
    12 candidates in 2 slots
    locked 1A

    """
  mistakes: List<Str> = ["line 6: 1A is locked"]
  expect run_session(corner, commands) == printed(output, mistakes)
}

test "undo takes back a word that crosses a locked slot, and unlocking isn't a step"
    with scenarios {
  files = Files { grid: "...\n.##\n.##\n", words: "cat\ncow" }
  commands = "place 1A cub/lock 1D/undo/changes/show 1A/unlock 1D/undo/"
  output = """
    4 candidates in 2 slots
    added CUB
    3 candidates in 2 slots
    locked 1D
    4 candidates in 2 slots
    (no changes)
    CAT
    COW
    (no locks)

    """
  mistakes: List<Str> = ["line 7: there's nothing to undo"]
  expect run_session(files, commands) == printed(output, mistakes)
}

test "a command after a semicolon is a mistake, and the whole line is skipped" with scenarios {
  files = Files { grid: "...#...\n", words: "cat\ndog\nemu\nyak" }
  commands =
    "place 1A emu; lock 1A/ban cat; ban dog/changes/locks/ban cat;50;too common/show 1A/undo/"
  output = """
    8 candidates in 2 slots
    (no changes)
    (no locks)
    6 candidates in 2 slots
    DOG
    EMU
    YAK
    8 candidates in 2 slots

    """
  mistakes: List<Str> = ["line 1: {letter_in_score('l')}", "line 2: {letter_in_score('b')}"]
  expect run_session(files, commands) == printed(output, mistakes)
}

test "a word in a list's score stops the command" with scenarios {
  (words, line, char) = each(("cat;50\ndog;25emu;30\nyak;40\n", 2, 'e'), ("cat;dog;emu", 1, 'd'))
  expect run_session(Files { grid: "...\n", words }, "show 1A/")
    == refused("in the word list, line {line}: {letter_in_score(char)}")
}

test "a score may have signs or be empty, and anything may follow a second semicolon"
    with scenarios {
  grid = "\n  ...#.......  \n  ###########\n \n\n"
  words = "cat;50;a pet\ndog;1,5\nemu;\nyak; -2.5 \nCatch 22;;a novel\n"
  expect run_session(Files { grid, words }, "show 1A/show 2A/")
    == printed("5 candidates in 2 slots\nCAT\nDOG\nEMU\nYAK\nCATCH22\n")
}

test "a grid whose rows would be shifted or joined stops the command" with scenarios {
  (grid, message) = each(
    ("...  \n ... \n  ...\n", "line 2: this row isn't indented exactly as the first is"),
    ("...\n.#.\n...\n\n...\n.#.\n...\n", "line 5: there's a blank line above this row"),
  )
  expect run_session(Files { ..corner, grid }, "show/") == refused("in the grid, {message}")
}

test "undo goes back through adds, bans and a dead end that was left by erasing" with scenarios {
  commands = "add cod/ban cow/enter 1 1 c/enter 1 2 q/erase 1 2/ban cod/add cow/undo/undo/show 1A/"
    + "undo/undo/undo/undo/changes/undo/changes/"
  output = """
    12 candidates in 2 slots
    14 candidates in 2 slots
    12 candidates in 2 slots
    6 candidates in 2 slots
    dead end at 1A: no candidates in 2 slots
    6 candidates in 2 slots
    4 candidates in 2 slots
    6 candidates in 2 slots
    4 candidates in 2 slots
    6 candidates in 2 slots
    CAT
    COD
    CUB
    dead end at 1A: no candidates in 2 slots
    6 candidates in 2 slots
    12 candidates in 2 slots
    14 candidates in 2 slots
    added COD
    12 candidates in 2 slots
    (no changes)

    """
  expect run_session(corner, commands) == printed(output)
}

test "when two parts compete for a word, the one that's emptied needn't be the last edited"
    with scenarios {
  files = Files { grid: "..#..\n", words: "at\nto" }
  commands = "enter 1 4 a/enter 1 1 a/show 1A/show 2A/undo/show 1A/"
  output = """
    4 candidates in 2 slots
    2 candidates in 2 slots
    dead end at 2A: no candidates in 1 slot
    AT
    (dead end)
    2 candidates in 2 slots
    TO

    """
  expect run_session(files, commands) == printed(output)
}

test "the first dead end stays until a change names it afresh, and undo brings it back"
    with scenarios {
  commands = "enter 1 5 q/enter 1 1 q/add cat/ban yak/undo/erase 1 5/undo/"
  output = """
    6 candidates in 2 slots
    dead end at 2A: no candidates in 1 slot
    dead end at 2A: no candidates in 2 slots
    dead end at 2A: no candidates in 2 slots
    dead end at 1A: no candidates in 2 slots
    dead end at 2A: no candidates in 2 slots
    dead end at 1A: no candidates in 1 slot
    dead end at 2A: no candidates in 2 slots

    """
  expect run_session(two_parts, commands) == printed(output)
}

test "a given letter can be erased or locked, but not undone" with scenarios {
  files = Files { ..square, grid: ".T\n..\n" }
  commands = "undo/erase 1 2/undo/lock 1A/enter 1 2 m/ban me/place 1A me/show 1A/quit/show 1D/"
  output = """
    4 candidates in 4 slots
    20 candidates in 4 slots
    4 candidates in 4 slots
    locked 1A
    4 candidates in 4 slots
    AT

    """
  mistakes: List<Str> = [
    "line 1: there's nothing to undo",
    "line 5: 1A is locked",
    "line 7: that word is banned; add it first to lift the ban",
  ]
  expect run_session(files, commands) == printed(output, mistakes)
}

test "words of lengths that the list doesn't have are added, banned and undone" with scenarios {
  files = Files { grid: "..#...#....\n", words: "cat" }
  commands = "add elks/ban ox/add ox/ban elks/changes/undo/undo/changes/undo/undo/add at/changes/"
  output = """
    dead end at 1A: no candidates in 2 slots
    dead end at 1A: no candidates in 1 slot
    dead end at 1A: no candidates in 1 slot
    3 candidates in 3 slots
    dead end at 3A: no candidates in 1 slot
    added OX
    banned ELKS
    3 candidates in 3 slots
    dead end at 1A: no candidates in 1 slot
    added ELKS
    banned OX
    dead end at 1A: no candidates in 1 slot
    dead end at 1A: no candidates in 2 slots
    dead end at 3A: no candidates in 1 slot
    added AT

    """
  expect run_session(files, commands) == printed(output)
}

test "added words cross listed words and each other" with scenarios {
  files = Files { grid: "...\n##.\n", words: "cat\nto" }
  commands = "add φως/add σε/add tv/show 2D/enter 2 3 v/show 1A/undo/ban to/ban tv/show 1A/"
  output = """
    2 candidates in 2 slots
    2 candidates in 2 slots
    4 candidates in 2 slots
    5 candidates in 2 slots
    TO
    TV
    ΣΕ
    2 candidates in 2 slots
    CAT
    5 candidates in 2 slots
    4 candidates in 2 slots
    2 candidates in 2 slots
    ΦΩΣ

    """
  expect run_session(files, commands) == printed(output)
}

test "a locked crossing slot stops a plain clear until it's full" with scenarios {
  files = Files { ..square, grid: "A.\nN.\n" }
  commands = "lock 1A/clear 1D/enter 1 2 t/clear 1D/show/"
  output = """
    4 candidates in 4 slots
    locked 1A
    4 candidates in 4 slots
    4 candidates in 4 slots
    AT
    ..
    1A  AT  1  AT
    3A  ..  1  NO
    1D  A.  1  AN
    2D  T.  1  TO
    4 candidates in 4 slots

    """
  expect run_session(files, commands) == printed(output, ["line 2: 1A is locked"])
}

test "files from Windows editors are used, and a number is blamed before a sign" with scenarios {
  words = "\u{feff}at\r\nam\r\nto\r\nme\r\nno\r\non\r\nan\r\n"
  files = Files { grid: "\u{feff}..#\r\n", words }
  output = """
    7 candidates in 1 slot
    ..#
    1A  ..  7  AM AN AT ME NO ON ...
    7 candidates in 1 slot
    6 candidates in 1 slot
    ..#
    1A  ..  6  AN AT ME NO ON TO
    6 candidates in 1 slot

    """
  mistakes: List<Str> = ["line 2: {bare_score}"]
  expect run_session(files, "show/add a&t 50/ban am/show/") == printed(output, mistakes)
}

test "a lone CR after a second semicolon stops the command" with scenarios {
  files = Files { grid: "...\n", words: "cat;50\ndog;25;a pet\remu;30\n" }
  expect run_session(files, "show 1A/")
    == refused("in the word list, line 2: lines have to end in LF or CR LF")
}
