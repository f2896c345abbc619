// Locking slots, what a lock refuses, and undo while slots are locked.
import server/scenarios
import ../main { Files, corner, other_ring, printed, run_session, square }

test "locks are listed in the order that show lists the slots" with scenarios {
  commands = "locks/lock 2d/lock 3A/lock 1A/lock 1a/unlock 1D/unlock 3A/locks/unlock 1A/unlock 2D/"
  output = """
    16 candidates in 4 slots
    (no locks)
    locked 2D
    locked 3A 2D
    locked 1A 3A 2D
    locked 1A 3A 2D
    locked 1A 3A 2D
    locked 1A 2D
    locked 1A 2D
    locked 2D
    (no locks)

    """
  expect run_session(other_ring, commands) == printed(output)
}

test "a locked slot keeps its letters until it's unlocked" with scenarios {
  commands = "place 1A cat/lock 1A/erase 1 2/enter 1 2 o/place 1A cow/clear 1A/clear 1A all/"
    + "show 1A/unlock 1A/place 1A cow/show 1A/"
  output = """
    12 candidates in 2 slots
    3 candidates in 2 slots
    locked 1A
    CAT
    (no locks)
    3 candidates in 2 slots
    COW

    """
  mistakes: List<Str> = [
    "line 3: 1A is locked",
    "line 4: 1A is locked",
    "line 5: 1A is locked",
    "line 6: 1A is locked",
    "line 7: 1A is locked",
  ]
  expect run_session(corner, commands) == printed(output, mistakes)
}

test "a locked slot can be filled, and its letters written again" with scenarios {
  commands = "lock 1D/erase 2 1/clear 1D all/enter 1 1 d/enter 1 1 D/place 1D den/place 1D den/"
    + "place 1A dog/show 1D/"
  output = """
    12 candidates in 2 slots
    locked 1D
    12 candidates in 2 slots
    12 candidates in 2 slots
    6 candidates in 2 slots
    6 candidates in 2 slots
    3 candidates in 2 slots
    3 candidates in 2 slots
    2 candidates in 2 slots
    DEN

    """
  expect run_session(corner, commands) == printed(output)
}

test "a locked slot's word can be banned and added, and locks work at a dead end" with scenarios {
  commands = "place 1A cat/lock 1A/ban cat/lock 1D/unlock 1D/add cat/show 1A/locks/"
  output = """
    12 candidates in 2 slots
    3 candidates in 2 slots
    locked 1A
    dead end at 1A: no candidates in 2 slots
    locked 1A 1D
    locked 1A
    3 candidates in 2 slots
    CAT
    locked 1A

    """
  expect run_session(corner, commands) == printed(output)
}

test "a given letter can be erased or locked, but not undone" with scenarios {
  files = Files { ..square, grid: ".T\n..\n" }
  commands = "undo/erase 1 2/undo/lock 1A/enter 1 2 m/ban me/place 1A me/show 1A/quit/show 1D/"
  output = """
    4 candidates in 4 slots
    20 candidates in 4 slots
    4 candidates in 4 slots
    locked 1A
    4 candidates in 4 slots
    AT

    """
  mistakes: List<Str> = [
    "line 1: there's nothing to undo",
    "line 5: 1A is locked",
    "line 7: that word is banned; add it first to lift the ban",
  ]
  expect run_session(files, commands) == printed(output, mistakes)
}

test "a crossing slot can't take a locked letter, and its word isn't added" with scenarios {
  commands = "place 1A cat/lock 1A/place 1D emu/changes/place 1D cow/clear 1D all/show 1D/"
    + "clear 1D/show 1D/"
  output = """
    12 candidates in 2 slots
    3 candidates in 2 slots
    locked 1A
    (no changes)
    2 candidates in 2 slots
    COW
    3 candidates in 2 slots
    COW
    CUB

    """
  mistakes: List<Str> = ["line 3: 1A is locked", "line 6: 1A is locked"]
  expect run_session(corner, commands) == printed(output, mistakes)
}

test "a locked crossing slot stops a plain clear until it's full" with scenarios {
  files = Files { ..square, grid: "A.\nN.\n" }
  commands = "lock 1A/clear 1D/enter 1 2 t/clear 1D/show/"
  output = """
    4 candidates in 4 slots
    locked 1A
    4 candidates in 4 slots
    4 candidates in 4 slots
    AT
    ..
    1A  AT  1  AT
    3A  ..  1  NO
    1D  A.  1  AN
    2D  T.  1  TO
    4 candidates in 4 slots

    """
  expect run_session(files, commands) == printed(output, ["line 2: 1A is locked"])
}

test "unlocking a slot leaves a crossing slot's lock on their square" with scenarios {
  commands = "place 1A cat/place 2D ten/lock 2D/lock 1A/unlock 1A/erase 1 3/erase 1 2/show 2D/"
  output = """
    16 candidates in 4 slots
    8 candidates in 4 slots
    7 candidates in 4 slots
    locked 2D
    locked 1A 2D
    locked 2D
    7 candidates in 4 slots
    TEN

    """
  mistakes: List<Str> = ["line 6: 2D is locked"]
  expect run_session(other_ring, commands) == printed(output, mistakes)
}

test "the first locked slot is named, whichever was locked first" with scenarios {
  commands = "place 1A cat/place 1D cow/lock 1D/lock 1A/lock 9A/enter 1 1 d/locks/show 1A/"
  output = """
    12 candidates in 2 slots
    3 candidates in 2 slots
    2 candidates in 2 slots
    locked 1D
    locked 1A 1D
    locked 1A 1D
    CAT

    """
  mistakes: List<Str> = ["line 5: there's no slot '9A'", "line 6: 1A is locked"]
  expect run_session(corner, commands) == printed(output, mistakes)
}

test "locking isn't a step, and undo leaves the locks alone" with scenarios {
  commands = "place 1A cat/place 1D cow/lock 1A/undo/show 1D/locks/"
  output = """
    12 candidates in 2 slots
    3 candidates in 2 slots
    2 candidates in 2 slots
    locked 1A
    3 candidates in 2 slots
    COW
    CUB
    locked 1A

    """
  expect run_session(corner, commands) == printed(output)
}

test "undo takes back a letter of a locked slot, and the lock stays on" with scenarios {
  commands = "lock 1A/enter 1 1 q/undo/locks/place 1D dog/undo/show 1A/"
  output = """
    12 candidates in 2 slots
    locked 1A
    dead end at 1A: no candidates in 2 slots
    12 candidates in 2 slots
    locked 1A
    3 candidates in 2 slots
    12 candidates in 2 slots
    CAT
    COW
    CUB
    DEN
    DOG
    DRY

    """
  expect run_session(corner, commands) == printed(output)
}

test "a lock guards the letters that undo puts back" with scenarios {
  commands = "place 1A cat/place 1A cod/lock 1A/undo/changes/erase 1 2/show 1A/undo/locks/"
  output = """
    12 candidates in 2 slots
    3 candidates in 2 slots
    added COD
    4 candidates in 2 slots
    locked 1A
    3 candidates in 2 slots
    (no changes)
    CAT
    12 candidates in 2 slots
    locked 1A

    """
  mistakes: List<Str> = ["line 6: 1A is locked"]
  expect run_session(corner, commands) == printed(output, mistakes)
}

test "undo takes back a word that crosses a locked slot, and unlocking isn't a step"
    with scenarios {
  files = Files { grid: "...\n.##\n.##\n", words: "cat\ncow" }
  commands = "place 1A cub/lock 1D/undo/changes/show 1A/unlock 1D/undo/"
  output = """
    4 candidates in 2 slots
    added CUB
    3 candidates in 2 slots
    locked 1D
    4 candidates in 2 slots
    (no changes)
    CAT
    COW
    (no locks)

    """
  mistakes: List<Str> = ["line 7: there's nothing to undo"]
  expect run_session(files, commands) == printed(output, mistakes)
}
