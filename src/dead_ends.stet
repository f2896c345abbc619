// Keeps a dead end from harming the parts of a grid that it isn't connected to.
//
// Slots that cross run out together, and are then said to have *collapsed*. On the way, one may
// have had a single choice, and so have taken that word from the other parts. Once it's empty,
// there's no reason for that removal, nor for any that followed from it.
part proofs/dead_ends

import bitset { BitSet }
import ./board { Board }
import ./grid { SlotId }
import ./letters { Letter }
import ./parts { crossings_share_fate, has_crossing, is_closed, part_of, share_fate }
import ./reasons {
  covers_firm, fewer_rule_out_more, firm_reasons_last, has_some_of, is_collapsed, is_firm,
  is_firmly_out, is_ripple_of, is_within_uncollapsed, none_collapse, none_run_out_needlessly,
  only_firm_removed, remover_is_firm, stay_firm, upholds,
}
import ./ripple { Ripple, has_words, only_choice }
import ./rules {
  Sets, are_all_fitting, are_words, covers, crosses, has, has_reasons, has_rippled, is_empty,
  is_fullest, is_settled, is_stable, is_taken, is_within, rules_out, word_of,
}

// `fitting` has the words that fit the letters, and `rippled` is what's left of them after a ripple
// in which `first` ran out first. Returns what's left if collapsed slots take nothing from others.
internal fn confine_dead_ends(board: Board, fitting: Sets, rippled: Sets, first: SlotId) -> Sets {
  proved require are_words(board, fitting) and is_ripple_of(board, fitting, rippled)
  claim is_confined(board, fitting, result)
  claim terminates

  var sets = without_collapsed_parts(board, fitting, rippled)

  // A part may have collapsed only because another, which is gone too, had taken its words. If
  // just one of them can come back, the dead end should stay where it began, so that part is last.
  origin = part_of(board, first)
  order = origin.complement(fitting.size).list() + origin.list()
  var tried = BitSet.new()
  for done, slot in order {
    invariant is_sound(board, fitting, sets)
    invariant every other in 0..sets.size {
      if (tried.has(other) or order[..done].has(other)) and is_collapsed(board, sets, other) {
        is_hopeless(board, fitting, sets, other)
      }
    }

    if tried.has(slot) or not has_collapsed(board, sets, slot) { continue }
    part = part_of(board, slot)
    tried.add_all(part)
    if revived(board, fitting, sets, part) is some(fuller) {
      prove every other: Sets {
        if covers(other, fuller) { covers(other, sets) }
      }

      sets = fuller
    }
  }

  sets
}

// Ripples again with the collapsed slots empty from the start, until no others collapse.
fn without_collapsed_parts(board: Board, fitting: Sets, rippled: Sets) -> Sets {
  proved require are_words(board, fitting) and is_ripple_of(board, fitting, rippled)
  claim is_sound(board, fitting, result)
  claim terminates

  var start = fitting, sets = rippled
  while clear_collapsed(board, edit start, sets) {
    invariant is_cleared(board, fitting, start) and is_ripple_of(board, start, sets)
    decreases start.count(set => has_words(set.value))

    sets = settled(board, start, BitSet.new().complement(start.size))
  }

  proof ripple_is_sound(board, fitting, start, sets)
  sets
}

// Empties each slot of `start` that has collapsed in `sets`. Returns false if that changed nothing.
fn clear_collapsed(board: Board, edit start: Sets, sets: Sets) -> Bool {
  proved require are_words(board, start)
  claim is_cleared(board, old start, start)
  claim if result {
    start.count(set => has_words(set.value)) < (old start).count(set => has_words(set.value))
  } else {
    identical(start, old start) and none_collapse(board, start, sets)
  }

  var has_changed = false
  for slot in 0..start.size {
    invariant is_cleared(board, old start, start)
    invariant if has_changed {
      start.count(set => has_words(set.value)) < (old start).count(set => has_words(set.value))
    } else {
      identical(start, old start) and every done in 0..slot {
        if is_collapsed(board, sets, done) { is_empty(start, done) }
      }
    }

    if has_words(start[slot].value) and has_collapsed(board, sets, slot) {
      start[slot] = Frozen.of(BitSet.new())
      has_changed = true
    }
  }

  has_changed
}

// Gives a collapsed part its words again. Returns none if any slot then runs out, in that part or
// another.
fn revived(board: Board, fitting: Sets, sets: Sets, part: BitSet) -> Sets? {
  proved require is_sound(board, fitting, sets) and is_collapsed_part(board, sets, part)
  claim if result is some(fuller) {
    is_sound(board, fitting, fuller) and covers(fuller, sets) and every slot in 0..sets.size {
      if part.has(slot) { not is_empty(fuller, slot) }
    }
  } else {
    every slot: Int {
      if part.has(slot) { is_hopeless(board, fitting, sets, slot) }
    }
  }

  start = refilled(board, fitting, sets, part)
  proof refill_is_explained(board, fitting, sets, part, start)
  left = settled(board, start, part)
  for slot, set in sets {
    invariant every done in 0..slot {
      if part.has(done) or not is_empty(sets, done) { not is_empty(left, done) }
    }

    if (part.has(slot) or has_words(set.value)) and not has_words(left[slot].value) {
      proof failed_refill_is_hopeless(board, fitting, sets, part, start, left, slot)
      return none
    }
  }

  proof ripple_is_sound(board, fitting, start, left)
  left
}

fn refilled(board: Board, fitting: Sets, sets: Sets, part: BitSet) -> Sets {
  proved require are_words(board, fitting) and are_words(board, sets)
  claim is_refilled(board, fitting, sets, part, sets.size, result)

  var start = sets
  for slot in 0..sets.size {
    if part.has(slot) { start[slot] = Frozen.of(untaken(board, fitting, sets, slot)) }
  }

  start
}

// Returns the slot's fitting words that aren't any slot's only choice in `sets`.
fn untaken(board: Board, fitting: Sets, sets: Sets, slot: SlotId) -> BitSet {
  proved require are_words(board, fitting) and are_words(board, sets)
  claim every id: Int {
    result.has(id)
      == (has(fitting, slot, id)
        and not is_only_choice(board, sets, sets.size, word_of(board, slot, id)))
  }

  var words = fitting[slot].value
  for other, shelf in board.shelves {
    invariant every id: Int {
      words.has(id)
        == (has(fitting, slot, id)
          and not is_only_choice(board, sets, other, word_of(board, slot, id)))
    }

    if shelf.length() == board.shelves[slot].length()
        and only_choice(sets[other].value) is some(only) {
      words.remove(only)
    }
  }

  words
}

fn settled(board: Board, start: Sets, pending: BitSet) -> Sets {
  proved require are_words(board, start)
  proved require every slot in 0..start.size {
    pending.has(slot) or has_rippled(board, start, slot)
  }

  claim is_ripple_of(board, start, result)

  var ripple = Ripple.new(start, pending)
  ripple.settle(board)
  ripple.sets
}

fn has_collapsed(board: Board, sets: Sets, slot: SlotId) -> Bool {
  claim result == is_collapsed(board, sets, slot)

  not has_words(sets[slot].value) and has_crossing(board, slot)
}
