// Works out which words are left in each slot, at the start and after each edit.
import bitset { BitSet }
import ./board { Board }
import ./dead_ends { confine_dead_ends }
import ./grid { SlotId, SquareId }
import ./letters { Letter }
import ./parts { is_one_part }
import ./ripple { Ripple, has_words }
import ./rules { Sets, are_right, are_words, fit_letters, is_empty, keeps_fills, keeps_viable }

pub type Candidates {
  // For each slot, the ids of its words on its shelf. A copy shares each set until that changes.
  pub readonly sets: Sets,
  // Of the slots that have no words, the one that ran out first.
  pub readonly first_dead_end: SlotId?,
}
  claim is_dead_end_right(@sets, @first_dead_end)

spec fn is_dead_end_right(sets: Sets, dead_end: SlotId?) -> Bool {
  match dead_end {
    some(slot) => slot < sets.size and is_empty(sets, slot)
    none => every slot in 0..sets.size { not is_empty(sets, slot) }
  }
}

// `emptied` has slots in the order that they ran out. Some may have got words back since.
fn Candidates.of(take sets: Sets, emptied: [SlotId]) -> Candidates {
  for slot in emptied {
    if not has_words(sets[slot].value) { return Candidates { sets, first_dead_end: slot } }
  }

  Candidates { first_dead_end: sets.find_where(set => not has_words(set.value)), sets }
}

// Starts from the whole word list. `letters` has what's entered in each square.
pub fn Candidates.new(board: Board, letters: [Letter?]) -> Candidates {
  claim are_right(board, letters, result.sets)

  sets = board.shelves.map(shelf => Frozen.of(shelf.all()))
  var ripple = Ripple.new(sets, pending: BitSet.new().complement(sets.size))
  for square, entered in letters {
    invariant are_words(board, ripple.sets) and fit_letters(board, letters[..square], ripple.sets)
    invariant every slot in 0..board.shelves.size { ripple.pending.has(slot) }
    invariant keeps_fills(board, letters, ripple.sets) and keeps_viable(board, letters, ripple.sets)

    if entered is some(letter) { ripple.remove_conflicts(board, square, letter) }
  }

  fitting = ripple.sets
  ripple.settle(board)
  left = if needs_confining(board, ripple) {
    confine_dead_ends(board, fitting, ripple.sets, ripple.emptied[0])
  } else {
    ripple.sets
  }

  Candidates.of(left, ripple.emptied)
}

fn needs_confining(board: Board, ripple: Ripple) -> Bool {
  not ripple.emptied.is_empty() and not is_one_part(board)
}

// Returns what's left once this letter is added to those in `before`, in an empty square. Only the
// slots that the change reaches are looked at, unless a grid of several parts has a dead end.
pub fn Candidates.after_entering(
  self,
  board: Board,
  square: SquareId,
  letter: Letter,
  before: [Letter?],
) -> Candidates {
  proved require square < before.size and before[square] is none and are_right(board, before, @sets)
  claim are_right(board, before.with_item_at(square, letter), result.sets)

  var letters = copy before
  letters[square] = letter
  var ripple = Ripple.new(@sets, pending: BitSet.new())
  ripple.remove_conflicts(board, square, letter)
  prove keeps_fills(board, letters, ripple.sets)
  prove keeps_viable(board, letters, ripple.sets)
  ripple.settle(board)

  var emptied = copy ripple.emptied
  if @first_dead_end is some(first) { emptied.insert(0, first) }
  if not needs_confining(board, ripple) { return Candidates.of(ripple.sets, emptied) }

  // A dead end may cancel removals that earlier edits made, so confining it starts afresh. If two
  // parts compete for a word, that may also move the dead end to the other one.
  fresh = @afresh(board, letters)
  if fresh.first_dead_end is some(first) { emptied.push(first) }
  Candidates.of(fresh.sets, emptied)
}

// Returns what's left for these letters, starting again from the whole word list. A letter that was
// erased or written over calls for that, since it may have ruled out words anywhere.
pub fn Candidates.afresh(self, board: Board, letters: [Letter?]) -> Candidates {
  claim are_right(board, letters, result.sets)

  var fresh = Candidates.new(board, letters)

  // Undo keeps every version, so share the sets that came out the same.
  for slot, set in @sets {
    invariant are_right(board, letters, fresh.sets)

    if set.has_all(fresh.sets[slot].value) and fresh.sets[slot].has_all(set.value) {
      fresh.sets[slot] = set
    }
  }

  fresh
}
