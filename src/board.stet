// The part of a puzzle that letters don't change: a grid, and the words of each slot's length.
import ./grid { Grid }
import ./letters { Word }
import ./own_shelf { OwnShelf }
import ./own_words { OwnWords }
import ./words { WordList }

pub type Board {
  pub readonly grid: Frozen<Grid>,
  pub readonly words: OwnWords,
  pub readonly shelves: List<Frozen<OwnShelf>>,
}
  claim @shelves.size == @grid.slots.size
  claim every slot in 0..@shelves.size { @shelves[slot].length() == @grid.slots[slot].squares.size }

  claim every shelf in @shelves {
    every word: Word {
      shelf.has(word) == (word.size == shelf.length() and @words.has(word))
    }
  }

  // An id means the same word in all the slots of one length.
  claim every a in @shelves {
    every b in @shelves {
      if a.length() == b.length() {
        a.listed.words == b.listed.words and a.added.words == b.added.words
      }
    }
  }

pub fn Board.new(take grid: Grid, list: WordList) -> Board {
  claim identical(result.grid.value, old grid)
  claim every word: Word {
    result.words.has(word) == list.has(word)
      and result.words.is_listed(word) == list.has(word)
      and not result.words.is_banned(word)
  }

  Board.of(Frozen.of(grid), OwnWords.new(list))
}

pub fn Board.of(take grid: Frozen<Grid>, take words: OwnWords) -> Board {
  claim identical(result.grid, old grid) and identical(result.words, old words)

  shelves = grid.slots.map(slot => words.shelf_or_empty(slot.squares.size))
  Board { grid, words, shelves }
}

// Returns the same grid with other words.
pub fn Board.with_words(self, take words: OwnWords) -> Frozen<Board> {
  Frozen.of(Board.of(@grid, words))
}
