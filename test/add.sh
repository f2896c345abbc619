#!/bin/sh
# Adds the library to a new project, as another program's author would, and calls it from there.
set -eu

library=$(cd "$(dirname "$0")/.." && pwd)
stet new app tool empty
cd app
stet add "$library" puzzles/crossfill

cat > src/main.stet <<'END'
import puzzles/crossfill { Grid, Letter, Puzzle, WordList, spell }

fn main() {
  var puzzle = Puzzle.new(Grid.parse("..\n.."), WordList.parse("at\nan\nto\nno\non"))
  puzzle.enter(0, 1, Letter.of('t') else panic("t is a letter"))
  for id, slot in puzzle.grid().slots {
    for word in puzzle.candidates(id) { Console.print("{slot.name()} {spell(word)}") }
  }
}
END

stet run src/main.stet > out
diff - out <<'END'
1A AT
3A NO
1D AN
2D TO
END
