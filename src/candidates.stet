// Works out which words are left in each slot, at the start and after each edit.
import bitset { BitSet }
import ./board { Board }
import ./grid { SlotId, SquareId }
import ./letters { Letter }
import ./ripple { Ripple, is_dead_end_right }
import ./rules { Sets, are_right, are_words, fit_letters, keeps_fills, keeps_viable }

pub type Candidates {
  // For each slot, the ids of its words on its shelf. A copy shares each set until that changes.
  pub readonly sets: Sets,
  // The slot that ran out of words first. The slots that it crosses then run out too.
  pub readonly first_dead_end: SlotId?,
}
  claim is_dead_end_right(@sets, @first_dead_end)

// Starts from the whole word list. `letters` has what's entered in each square.
pub fn Candidates.new(board: Board, letters: [Letter?]) -> Candidates {
  claim are_right(board, letters, result.sets)

  sets = board.shelves.map(shelf => Frozen.of(shelf.all()))
  var ripple = Ripple.new(sets, pending: BitSet.new().complement(sets.size))
  for square, entered in letters {
    invariant are_words(board, ripple.sets) and fit_letters(board, letters[..square], ripple.sets)
    invariant every slot in 0..board.shelves.size { ripple.pending.has(slot) }
    invariant keeps_fills(board, letters, ripple.sets) and keeps_viable(board, letters, ripple.sets)

    if entered is some(letter) { ripple.remove_conflicts(board, square, letter) }
  }

  ripple.settle(board)
  Candidates { sets: ripple.sets, first_dead_end: ripple.first_dead_end }
}

// Returns what's left once an empty square has this letter. Only the slots that the change reaches
// are looked at.
pub fn Candidates.after_entering(
  self,
  board: Board,
  square: SquareId,
  letter: Letter,
  before: ProofOnly<List<Letter?>>,
) -> Candidates {
  proved require square < before.size and before[square] is none and are_right(board, before, @sets)
  claim are_right(board, before.with_item_at(square, letter), result.sets)

  var ripple = Ripple.resume(@sets, @first_dead_end)
  spec letters = before.with_item_at(square, letter)
  ripple.remove_conflicts(board, square, letter)
  prove keeps_fills(board, letters, ripple.sets)
  prove keeps_viable(board, letters, ripple.sets)
  ripple.settle(board)
  Candidates { sets: ripple.sets, first_dead_end: ripple.first_dead_end }
}

// Returns what's left once a letter has been erased or written over, which gave `letters`. That
// letter may have ruled out words anywhere, so this starts again from the whole word list.
pub fn Candidates.after_erasing(self, board: Board, letters: [Letter?]) -> Candidates {
  claim are_right(board, letters, result.sets)

  var fresh = Candidates.new(board, letters)

  // Undo keeps every version, so share the sets that came out the same.
  for slot, set in @sets {
    invariant are_right(board, letters, fresh.sets)

    if set.has_all(fresh.sets[slot].value) and fresh.sets[slot].has_all(set.value) {
      fresh.sets[slot] = set
    }
  }

  fresh
}
