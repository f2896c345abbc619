// Placing, clearing, adding and banning whole words, and undoing those.
import server/scenarios
import ../main { Files, corner, opening, printed, ring, run_session, square, two_parts }

test "a word is placed over another, and a crossing isn't added" with scenarios {
  commands = "place 1a cat/show/place 1A dog/show/undo/show 1D/undo/changes/"
  output = """
    24 candidates in 4 slots
    4 candidates in 4 slots
    CAT
    .#.
    ...
    1A  CAT  1  CAT
    3A  ...  1  WIN
    1D  C..  1  COW
    2D  T..  1  TEN
    4 candidates in 4 slots
    dead end at 3A: no candidates in 4 slots
    DOG
    .#.
    ...
    1A  DOG  0  (dead end)
    3A  ...  0  (dead end)
    1D  D..  0  (dead end)
    2D  G..  0  (dead end)
    dead end at 3A: no candidates in 4 slots
    4 candidates in 4 slots
    COW
    24 candidates in 4 slots
    (no changes)

    """
  expect run_session(ring, commands) == printed(output)
}

test "a placed phrase is added, and stays when its slot is cleared" with scenarios {
  files = Files { grid: "......#......\n", words: "animal\nzebras" }
  commands = "place 1A isn't it/show 2A/clear 1A/show 2A/changes/undo/undo/show 2A/changes/"
  output = """
    4 candidates in 2 slots
    added ISNTIT
    3 candidates in 2 slots
    ANIMAL
    ZEBRAS
    6 candidates in 2 slots
    ANIMAL
    ISNTIT
    ZEBRAS
    added ISNTIT
    3 candidates in 2 slots
    4 candidates in 2 slots
    ANIMAL
    ZEBRAS
    (no changes)

    """
  expect run_session(files, commands) == printed(output)
}

test "clear keeps the letters of a full crossing slot, unless it's told to empty all"
    with scenarios {
  (command, rows) = each(("clear 1a", "\nA.\nN.\n"), ("clear 1a all", "\n..\nN.\n"))
  expect run_session(Files { ..square, grid: "AT\nN.\n" }, "{command}/show").stdout.contains(rows)
}

test "clear spares a full crossing slot, but not a partly filled one" with scenarios {
  commands =
    "place 1A cat/place 1D cow/enter 2 3 e/clear 1A/show/clear 1A all/show/undo/undo/show 1A/"
  output = """
    24 candidates in 4 slots
    4 candidates in 4 slots
    4 candidates in 4 slots
    4 candidates in 4 slots
    4 candidates in 4 slots
    C..
    O#E
    W..
    1A  C..  1  CAT
    3A  W..  1  WIN
    1D  COW  1  COW
    2D  .E.  1  TEN
    4 candidates in 4 slots
    4 candidates in 4 slots
    ...
    O#E
    W..
    1A  ...  1  CAT
    3A  W..  1  WIN
    1D  .OW  1  COW
    2D  .E.  1  TEN
    4 candidates in 4 slots
    4 candidates in 4 slots
    4 candidates in 4 slots
    CAT

    """
  expect run_session(ring, commands) == printed(output)
}

test "added words take their usual places among the candidates" with scenarios {
  files = Files { grid: "...\n", words: "cat\nemu\n" }
  expect run_session(files, "add yak/add dog/add ant/add doe/show 1A").stdout
    .ends_with("6 candidates in 1 slot\nANT\nCAT\nDOE\nDOG\nEMU\nYAK\n")
}

test "added words cross listed words and each other" with scenarios {
  files = Files { grid: "...\n##.\n", words: "cat\nto" }
  commands = "add φως/add σε/add tv/show 2D/enter 2 3 v/show 1A/undo/ban to/ban tv/show 1A/"
  output = """
    2 candidates in 2 slots
    2 candidates in 2 slots
    4 candidates in 2 slots
    5 candidates in 2 slots
    TO
    TV
    ΣΕ
    2 candidates in 2 slots
    CAT
    5 candidates in 2 slots
    4 candidates in 2 slots
    2 candidates in 2 slots
    ΦΩΣ

    """
  expect run_session(files, commands) == printed(output)
}

test "words of lengths that the list doesn't have are added, banned and undone" with scenarios {
  files = Files { grid: "..#...#....\n", words: "cat" }
  commands = "add elks/ban ox/add ox/ban elks/changes/undo/undo/changes/undo/undo/add at/changes/"
  output = """
    dead end at 1A: no candidates in 2 slots
    dead end at 1A: no candidates in 1 slot
    dead end at 1A: no candidates in 1 slot
    3 candidates in 3 slots
    dead end at 3A: no candidates in 1 slot
    added OX
    banned ELKS
    3 candidates in 3 slots
    dead end at 1A: no candidates in 1 slot
    added ELKS
    banned OX
    dead end at 1A: no candidates in 1 slot
    dead end at 1A: no candidates in 2 slots
    dead end at 3A: no candidates in 1 slot
    added AT

    """
  expect run_session(files, commands) == printed(output)
}

test "words are added and placed at a dead end" with scenarios {
  files = Files { grid: "ox\n..\n", words: "at\nan\nto\nno\non" }
  commands = "add ox/place 1A at/place 3A to/place 3A no/show/place 3A xi/changes/show/undo/undo/"
  output = """
    dead end at 1A: no candidates in 4 slots
    dead end at 2D: no candidates in 4 slots
    4 candidates in 4 slots
    dead end at 1D: no candidates in 4 slots
    4 candidates in 4 slots
    AT
    NO
    1A  AT  1  AT
    3A  NO  1  NO
    1D  AN  1  AN
    2D  TO  1  TO
    4 candidates in 4 slots
    added XI
    dead end at 1D: no candidates in 4 slots
    added OX
    added XI
    AT
    XI
    1A  AT  0  (dead end)
    3A  XI  0  (dead end)
    1D  AX  0  (dead end)
    2D  TI  0  (dead end)
    dead end at 1D: no candidates in 4 slots
    4 candidates in 4 slots
    dead end at 1D: no candidates in 4 slots

    """
  expect run_session(files, commands) == printed(output)
}

test "a banned word is no candidate, until the ban is undone" with scenarios {
  expect run_session(square, "  ban\t N-o ;50 /show 3A/undo")
    == printed("{opening}12 candidates in 4 slots\nME\nON\nTO\n{opening}")
}

test "lifting a ban brings a word back, and banning a placed word is a dead end" with scenarios {
  commands = "ban cow/show 3A/add COW/show 3A/changes/place 1A cat/ban Cat/show/undo/show 1A/"
  output = """
    24 candidates in 4 slots
    20 candidates in 4 slots
    GUN
    NET
    TEN
    24 candidates in 4 slots
    GUN
    NET
    TEN
    WIN
    (no changes)
    4 candidates in 4 slots
    dead end at 1A: no candidates in 4 slots
    CAT
    .#.
    ...
    1A  CAT  0  (dead end)
    3A  ...  0  (dead end)
    1D  C..  0  (dead end)
    2D  T..  0  (dead end)
    dead end at 1A: no candidates in 4 slots
    4 candidates in 4 slots
    CAT

    """
  expect run_session(ring, commands) == printed(output)
}

test "a banned word can't be placed until it's added" with scenarios {
  commands = "ban dog/ban yak/place 1A dog/place 1A yak/add yak/place 1A yak/changes/ban yak/"
    + "changes/undo/undo/undo/changes/"
  output = """
    6 candidates in 2 slots
    4 candidates in 2 slots
    4 candidates in 2 slots
    6 candidates in 2 slots
    3 candidates in 2 slots
    added YAK
    banned DOG
    dead end at 1A: no candidates in 1 slot
    banned DOG
    banned YAK
    3 candidates in 2 slots
    6 candidates in 2 slots
    4 candidates in 2 slots
    banned DOG
    banned YAK

    """
  mistakes: List<Str> = [
    "line 3: that word is banned; add it first to lift the ban",
    "line 4: that word is banned; add it first to lift the ban",
  ]
  expect run_session(two_parts, commands) == printed(output, mistakes)
}

test "a new session has no changes" with scenarios {
  expect run_session(square, "changes") == printed("{opening}(no changes)\n")
}

test "changes sorts each group letter by letter, and isn't a step" with scenarios {
  commands = "add emu/ban zz/add elks/add elk/ban yak/add gnu/changes/undo/changes"
  (added, banned) = ("added ELK\nadded ELKS\nadded EMU\n", "banned YAK\nbanned ZZ\n")
  expect run_session(square, commands)
    == printed("{opening.repeat(7)}{added}added GNU\n{banned}{opening}{added}{banned}")
}

test "each command is one step, even if it changes nothing" with scenarios {
  commands = "place 1A cat/place 2A cat/undo/add cat/add elks;50/add elk/add a/ban zebra/ban dog/"
    + "show 2A/changes/undo/undo/undo/undo/undo/undo/show 1A/"
  output = """
    6 candidates in 2 slots
    3 candidates in 2 slots
    dead end at 2A: no candidates in 1 slot
    3 candidates in 2 slots
    3 candidates in 2 slots
    3 candidates in 2 slots
    4 candidates in 2 slots
    4 candidates in 2 slots
    4 candidates in 2 slots
    3 candidates in 2 slots
    ELK
    EMU
    added A
    added ELK
    added ELKS
    banned DOG
    banned ZEBRA
    4 candidates in 2 slots
    4 candidates in 2 slots
    4 candidates in 2 slots
    3 candidates in 2 slots
    3 candidates in 2 slots
    3 candidates in 2 slots
    CAT

    """
  expect run_session(two_parts, commands) == printed(output)
}

test "undo goes back through adds, bans and a dead end that was left by erasing" with scenarios {
  commands = "add cod/ban cow/enter 1 1 c/enter 1 2 q/erase 1 2/ban cod/add cow/undo/undo/show 1A/"
    + "undo/undo/undo/undo/changes/undo/changes/"
  output = """
    12 candidates in 2 slots
    14 candidates in 2 slots
    12 candidates in 2 slots
    6 candidates in 2 slots
    dead end at 1A: no candidates in 2 slots
    6 candidates in 2 slots
    4 candidates in 2 slots
    6 candidates in 2 slots
    4 candidates in 2 slots
    6 candidates in 2 slots
    CAT
    COD
    CUB
    dead end at 1A: no candidates in 2 slots
    6 candidates in 2 slots
    12 candidates in 2 slots
    14 candidates in 2 slots
    added COD
    12 candidates in 2 slots
    (no changes)

    """
  expect run_session(corner, commands) == printed(output)
}
