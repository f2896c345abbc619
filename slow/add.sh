#!/bin/sh
# Adds the library to a new project, as another program's author would, and releases that program.
set -eu

library=$(cd "$(dirname "$0")/.." && pwd)
stet new app tool empty
cd app
stet add "$library" puzzles/crossfill

cat > src/main.stet <<'END'
import puzzles/crossfill { Grid, Letter, Locked, Puzzle, SlotId, WordList, parse_word, spell }

// The release has to prove this, and so the library's claims that it depends on.
fn first_word(puzzle: Puzzle, slot: SlotId) -> Text? {
  require slot < puzzle.grid().slots.size
  claim (result is none) == puzzle.is_dead_end(slot)

  spell(try puzzle.candidates(slot).first())
}

fn main() {
  var puzzle = Puzzle.new(Grid.parse("..\n.."), WordList.parse("at\nan\nto\nno\non"))
  puzzle.enter(0, 1, Letter.of('t') else panic("t is a letter"))
  for id, slot in puzzle.grid().slots {
    Console.print("{slot.name()} {first_word(puzzle, id) else "none"}")
  }

  if puzzle.place(0, parse_word("it")) { Console.print("placed a new word") }
  puzzle.clear(0)
  puzzle.clear_all(1)
  puzzle.add(parse_word("o.k."))
  puzzle.ban(parse_word("on;50"))
  for word in puzzle.changes().added { Console.print("added {spell(word)}") }
  for word in puzzle.changes().banned { Console.print("banned {spell(word)}") }

  puzzle.place(0, parse_word("at"))
  puzzle.lock(0)
  puzzle.clear_all(2) catch Locked(locked) { Console.print("{locked}") }
  for slot in puzzle.locks() { puzzle.unlock(slot) }
  puzzle.clear_all(2)
}
END

stet release
out/main > shown
diff - shown <<'END'
1A AT
3A NO
1D AN
2D TO
placed a new word
added IT
added OK
banned ON
1A is locked
END
