// Keep this the same as the examples in README.md.
import crossfill { Grid, Letter, Locked, Puzzle, WordList, parse_word, spell }

test "the README's example" {
  var puzzle = Puzzle.new(Grid.parse("..\n.."), WordList.parse("at\nan\nto\nno\non"))
  slot = puzzle.grid().find_slot("1D") else panic("the grid has a 1D")

  puzzle.enter(0, 1, Letter.of('t') else panic("t is a letter"))
  expect puzzle.candidates(slot).map(word => spell(word)) == ["AN"]

  puzzle.enter(1, 1, Letter.of('q') else panic("q is a letter"))
  expect puzzle.first_dead_end() is not none and puzzle.is_dead_end(slot)

  expect puzzle.undo() and puzzle.candidate_count(slot) == 1
}

test "the README's example of whole words" {
  var puzzle = Puzzle.new(Grid.parse("......#......"), WordList.parse("animal\nzebras"))
  expect puzzle.place(0, parse_word("isn't it"))  // It's true because the word was added.
  puzzle.clear(0)
  puzzle.ban(parse_word("zebras"))
  expect puzzle.candidates(1).map(word => spell(word)) == ["ANIMAL", "ISNTIT"]
  expect puzzle.changes().banned == [parse_word("ZEBRAS")]

  puzzle.add(parse_word("zebras"))
  expect puzzle.has_word(parse_word("zebras")) and puzzle.candidate_count(1) == 3
}

test "the README's example of a lock" {
  var puzzle = Puzzle.new(Grid.parse("...\n.##\n.##"), WordList.parse("cat\ncow"))
  puzzle.place(0, parse_word("cat"))
  puzzle.lock(0)
  expect puzzle.clear_all(1) fails Locked { slot: 0, name: "1A" }

  puzzle.unlock(0)
  expect puzzle.locks().is_empty() and puzzle.undo()
}
