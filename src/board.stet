// The part of a puzzle that never changes: a grid, and the words of the right length for each slot.
import ./grid { Grid }
import ./words { Shelf, WordList }

pub type Board { pub readonly grid: Grid, pub readonly shelves: List<Frozen<Shelf>> }

pub fn Board.new(take grid: Grid, words: WordList) -> Board {
  shelves = grid.slots.map(slot => words.shelf(slot.squares.size))
  Board { grid, shelves }
}
