// Works out which words are left in each slot, by removing words until no rule removes any more.
import bitset { BitSet }
import ./board { Board }
import ./grid { Place, SlotId, SquareId }
import ./letters { Letter }

pub type Candidates {
  // For each slot, the ids of its words on its shelf. A copy shares each set until that changes.
  pub readonly sets: List<Frozen<BitSet>>,
  // The slot that ran out of words first. The slots that it crosses then run out too.
  pub readonly first_dead_end: SlotId?,
}

// Starts from the whole word list. `letters` has what's entered in each square.
pub fn Candidates.new(board: Board, letters: [Letter?]) -> Candidates {
  sets = board.shelves.map(shelf => Frozen.of(shelf.all()))
  first_dead_end = sets.find_where(set => set.first_from(0) is none)
  var ripple = Ripple { pending: BitSet.new().complement(sets.size), sets, first_dead_end }
  for square, entered in letters {
    if entered is some(letter) { ripple.remove_conflicts(board, square, letter) }
  }

  ripple.settle(board)
}

// Returns what's left once an empty square has this letter. Only the slots that the change reaches
// are looked at.
pub fn Candidates.after_entering(
  self,
  board: Board,
  square: SquareId,
  letter: Letter,
) -> Candidates {
  var ripple = Ripple { sets: @sets, first_dead_end: @first_dead_end, pending: BitSet.new() }
  ripple.remove_conflicts(board, square, letter)
  ripple.settle(board)
}

// Returns what's left once a letter has been erased or written over, which gave `letters`. That
// letter may have ruled out words anywhere, so this starts again from the whole word list.
pub fn Candidates.after_erasing(self, board: Board, letters: [Letter?]) -> Candidates {
  var fresh = Candidates.new(board, letters)

  // Undo keeps every version, so share the sets that came out the same.
  for slot, set in @sets {
    if set.has_all(fresh.sets[slot].value) and fresh.sets[slot].has_all(set.value) {
      fresh.sets[slot] = set
    }
  }

  fresh
}

// Candidates that haven't settled yet. A slot is pending if it may still rule out others' words.
type Ripple { sets: List<Frozen<BitSet>>, first_dead_end: SlotId?, pending: BitSet }

fn Ripple.settle(take self, board: Board) -> Candidates {
  // Sweeping round the grid lets a slot collect several removals before it passes them on.
  var next: Size = 0
  while (@pending.first_from(next) else @pending.first_from(0)) is some(slot) {
    @pending.remove(slot)
    source = @sets[slot]
    @remove_unmatched(board, slot, source.value)
    @remove_repeats(board, slot, source.value)
    next = slot + 1
  }

  Candidates { sets: @sets, first_dead_end: @first_dead_end }
}

// Removes the words that would put another letter in this square.
fn Ripple.remove_conflicts(edit self, board: Board, square: SquareId, entered: Letter) {
  for place in board.grid.places[square] {
    for letter, words in board.shelves[place.slot].columns[place.position] {
      if letter != entered { @remove(place.slot, words) }
    }
  }
}

// Removes the words that cross `slot` with a letter that none of its words, `source`, has there.
fn Ripple.remove_unmatched(edit self, board: Board, slot: SlotId, source: BitSet) {
  for position, square in board.grid.slots[slot].squares {
    column = board.shelves[slot].columns[position]
    for place in board.grid.places[square] {
      if place.slot != slot { @match_crossing(board, place, column, source) }
    }
  }
}

fn Ripple.match_crossing(
  edit self,
  board: Board,
  place: Place,
  column: Map<Letter, BitSet>,
  source: BitSet,
) {
  for letter, words in board.shelves[place.slot].columns[place.position] {
    is_matched = column.get(letter) is some(matches) and source.has_any(matches)
    if not is_matched { @remove(place.slot, words) }
  }
}

// If `slot` has only one word in `source`, removes that word from the other slots.
fn Ripple.remove_repeats(edit self, board: Board, slot: SlotId, source: BitSet) {
  only = source.first_from(0) else return
  if source.first_from(only + 1) is not none { return }
  for other, shelf in board.shelves {
    if other != slot and shelf.length == board.shelves[slot].length and @sets[other].has(only) {
      @remove(other, source)
    }
  }
}

// Every removal goes through here, so none can fail to ripple.
fn Ripple.remove(edit self, slot: SlotId, words: BitSet) {
  if not @sets[slot].has_any(words) { return }
  @sets[slot].edit_value(set => set.remove_all(words))
  @pending.add(slot)
  if @first_dead_end is none and @sets[slot].first_from(0) is none { @first_dead_end = slot }
}
