// The part of a puzzle that never changes: a grid, and the words of the right length for each slot.
import ./grid { Grid }
import ./letters { Word }
import ./words { Shelf, WordList }

pub type Board { pub readonly grid: Grid, pub readonly shelves: List<Frozen<Shelf>> }
  claim @shelves.size == @grid.slots.size
  claim every slot in 0..@shelves.size { @shelves[slot].length == @grid.slots[slot].squares.size }
  // An id means the same word in all the slots of one length.
  claim every a in @shelves {
    every b in @shelves {
      if a.length == b.length { a.words == b.words }
    }
  }

pub fn Board.new(take grid: Grid, words: WordList) -> Board {
  claim identical(result.grid, old grid)
  claim every shelf in result.shelves {
    every word: Word {
      shelf.words.has(word) == (word.size == shelf.length and words.has(word))
    }
  }

  shelves = grid.slots.map(slot => words.shelf(slot.squares.size))
  Board { grid, shelves }
}
