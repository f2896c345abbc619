// Keep this the same as the example in README.md.
import crossfill { Grid, Letter, Puzzle, WordList, spell }

test "the README's example" {
  var puzzle = Puzzle.new(Grid.parse("..\n.."), WordList.parse("at\nan\nto\nno\non"))
  slot = puzzle.grid().find_slot("1D") else panic("the grid has a 1D")

  puzzle.enter(0, 1, Letter.of('t') else panic("t is a letter"))
  expect puzzle.candidates(slot).map(word => spell(word)) == ["AN"]

  puzzle.enter(1, 1, Letter.of('q') else panic("q is a letter"))
  expect puzzle.first_dead_end() is not none and puzzle.is_dead_end(slot)

  expect puzzle.undo() and puzzle.candidate_count(slot) == 1
}
