// Keeps a dead end from harming the parts of a grid that it isn't connected to.
//
// Slots that cross run out together, and are then said to have *collapsed*. On the way, one may
// have had a single choice, and so have taken that word from the other parts. Once it's empty,
// there's no reason for that removal, nor for any that followed from it.
import bitset { BitSet }
import ./board { Board }
import ./grid { SlotId }
import ./parts { has_crossing, part_of }
import ./ripple { Ripple, has_words, only_choice }
import ./rules { Sets }

// `fitting` has the words that fit the letters, and `rippled` is what's left of them after a ripple
// in which `first` ran out first. Returns what's left if collapsed slots take nothing from others.
pub fn confine_dead_ends(board: Board, fitting: Sets, rippled: Sets, first: SlotId) -> Sets {
  var sets = without_collapsed_parts(board, fitting, rippled)

  // A part may have collapsed only because another, which is gone too, had taken its words. If
  // just one of them can come back, the dead end should stay where it began, so that part is last.
  origin = part_of(board, first)
  order = origin.complement(fitting.size).list() + origin.list()
  var tried = BitSet.new()
  for slot in order {
    if tried.has(slot) or not has_collapsed(board, sets, slot) { continue }
    part = part_of(board, slot)
    tried.add_all(part)
    if revived(board, fitting, sets, part) is some(fuller) { sets = fuller }
  }

  sets
}

// Ripples again with the collapsed slots empty from the start, until no others collapse.
fn without_collapsed_parts(board: Board, fitting: Sets, rippled: Sets) -> Sets {
  var start = fitting, sets = rippled
  while clear_collapsed(board, edit start, sets) {
    sets = settled(board, start, BitSet.new().complement(start.size))
  }

  sets
}

// Empties each slot of `start` that has collapsed in `sets`. Returns false if that changed nothing.
fn clear_collapsed(board: Board, edit start: Sets, sets: Sets) -> Bool {
  var has_changed = false
  for slot in 0..start.size {
    if has_words(start[slot].value) and has_collapsed(board, sets, slot) {
      start[slot] = Frozen.of(BitSet.new())
      has_changed = true
    }
  }

  has_changed
}

// Gives a collapsed part its words again. Returns none if any slot then runs out, in that part or
// another.
fn revived(board: Board, fitting: Sets, sets: Sets, part: BitSet) -> Sets? {
  var start = sets
  for slot in 0..sets.size {
    if not part.has(slot) { continue }
    start[slot] = Frozen.of(untaken(board, sets, slot, fitting[slot].value))
    if not has_words(start[slot].value) { return none }
  }

  left = settled(board, start, part)
  for slot in 0..start.size {
    if has_words(start[slot].value) and not has_words(left[slot].value) { return none }
  }

  left
}

// Returns those of these words for `slot` that aren't any slot's only choice.
fn untaken(board: Board, sets: Sets, slot: SlotId, take words: BitSet) -> BitSet {
  for other, shelf in board.shelves {
    if shelf.length == board.shelves[slot].length and only_choice(sets[other].value) is some(id) {
      words.remove(id)
    }
  }

  words
}

fn settled(board: Board, start: Sets, pending: BitSet) -> Sets {
  var ripple = Ripple.new(start, pending)
  ripple.settle(board)
  ripple.sets
}

fn has_collapsed(board: Board, sets: Sets, slot: SlotId) -> Bool {
  not has_words(sets[slot].value) and has_crossing(board, slot)
}
