// Removes words from the slots, until no rule removes any more.
part proofs/ripple

import bitset { BitSet }
import ./board { Board }
import ./grid { Place, SlotId, SquareId }
import ./letters { Letter, Word }
import ./reasons {
  is_ripple_of, none_collapse, none_run_out_needlessly, only_firm_removed, ripple_stays_firm,
  ripple_stays_upheld,
}
import ./rules {
  History, Sets, are_turns, are_words, clashes, has, has_answers, has_rippled, is_empty, is_fill,
  is_stable, is_taken, is_turn, is_unmatched, is_unmatched_at, is_viable, is_within, offers,
  ran_out_first, rules_out, word_of,
}

// Candidates that haven't settled yet. A slot is pending if it may still rule out others' words.
pub type Ripple {
  pub readonly sets: Sets,
  pub readonly pending: BitSet,
  // The slots that have no words, in the order that they ran out.
  pub readonly emptied: List<SlotId>,
}
  claim every slot: SlotId {
    @emptied.has(slot) == (slot < @sets.size and is_empty(@sets, slot))
  }

pub fn Ripple.new(take sets: Sets, take pending: BitSet) -> Ripple {
  var emptied = List<SlotId>()
  for slot, set in sets {
    if not has_words(set.value) { emptied.push(slot) }
  }

  Ripple { sets, pending, emptied }
}

internal fn Ripple.settle(edit self, board: Board) {
  proved require @is_tracked(board)
  claim is_ripple_of(board, old @sets, @sets) and loses_nothing(board, old @sets, @sets)
  claim @records_order(board, old @sets)
  claim terminates

  // Sweeping round the grid lets a slot collect several removals before it passes them on.
  var next: Size = 0
  spec var states: List<Sets> = [@sets]
  while (@pending.first_from(next) else @pending.first_from(0)) is some(slot) {
    invariant @is_tracked(board) and is_within(@sets, old @sets)

    // A slot never rules out a word of a fill that's still among the candidates.
    invariant loses_nothing(board, old @sets, @sets)
    invariant if none_collapse(board, old @sets, @sets) {
      only_firm_removed(board, old @sets, @sets)
    }

    invariant none_run_out_needlessly(board, old @sets, @sets)
    decreases @work_left(board, board.shelves.size)

    spec before = self
    @pass_on(board, slot)
    proof ruling_out_loses_nothing(board, before.sets, slot, @sets)
    proof ripple_stays_firm(board, old @sets, before.sets, slot, @sets)
    proof ripple_stays_upheld(board, old @sets, before.sets, slot, @sets)
    proof less_work(board, before, self, slot, board.shelves.size)
    proof history_grows(board, old @sets, states, before, slot, self)
    spec states = states + [@sets]
    next = slot + 1
  }
}

// Removes all that this slot rules out in the others.
fn Ripple.pass_on(edit self, board: Board, slot: SlotId) {
  proved require @is_tracked(board)
  claim @is_tracked(board) and slot < @sets.size and @is_after(old self, slot)
  claim is_turn(board, old @sets, slot, @sets) and @extends_order(old self)

  @pending.remove(slot)
  source = @sets[slot]
  @remove_unmatched(board, slot, source.value)
  @remove_repeats(board, slot, source.value)
}

// Removes the words that would put another letter in this square.
internal fn Ripple.remove_conflicts(edit self, board: Board, square: SquareId, entered: Letter) {
  proved require are_words(board, @sets)
  claim @keeps(old self, board, (target, word) => {
    not clashes(board, target, word, square, entered)
  })

  places = board.grid.places[square]
  for done, place in places {
    invariant @keeps(old self, board, (target, word) => {
      every k in 0..done {
        places[k].slot != target or word.get(places[k].position) == entered
      }
    })

    @keep_letter(board, place, entered)
  }
}

fn Ripple.keep_letter(edit self, board: Board, place: Place, entered: Letter) {
  proved require are_words(board, @sets)
  claim @keeps(old self, board, (target, word) => {
    target != place.slot or word.get(place.position) == entered
  })

  ids = @sets[place.slot].value
  @remove(place.slot, board.shelves[place.slot].misfits(ids, place.position, own => own == entered))
}

// Removes the words that cross `slot` with a letter that none of its words, `source`, has there.
fn Ripple.remove_unmatched(edit self, board: Board, slot: SlotId, source: BitSet) {
  proved require @can_pass_on(board, slot, source)
  claim @can_pass_on(board, slot, source)
  claim @keeps(old self, board, (target, word) => {
    target == slot or not is_unmatched(board, slot, source, target, word)
  })

  for position in 0..board.grid.slots[slot].squares.size {
    invariant @keeps(old self, board, (target, word) => {
      target == slot
        or every at in 0..position { not is_unmatched_at(board, slot, source, at, target, word) }
    })

    @match_square(board, Place { slot, position }, source)
  }
}

// Does that for the one square that's at `from`.
fn Ripple.match_square(edit self, board: Board, from: Place, source: BitSet) {
  proved require @can_pass_on(board, from.slot, source)
  claim @can_pass_on(board, from.slot, source)
  claim @keeps(old self, board, (target, word) => {
    target == from.slot
      or not is_unmatched_at(board, from.slot, source, from.position, target, word)
  })

  places = board.grid.places[board.grid.slots[from.slot].squares[from.position]]
  for done, place in places {
    invariant @can_pass_on(board, from.slot, source)
    invariant @keeps(old self, board, (target, word) => {
      target == from.slot or every k in 0..done {
        places[k].slot != target
          or offers(board, from.slot, source, from.position, word.get(places[k].position))
      }
    })

    if place.slot != from.slot { @match_crossing(board, from, source, place) }
  }
}

fn Ripple.match_crossing(edit self, board: Board, from: Place, source: BitSet, place: Place) {
  proved require @can_pass_on(board, from.slot, source)
  proved require place.slot != from.slot and from.position < board.shelves[from.slot].length()
  claim @can_pass_on(board, from.slot, source)
  claim @keeps(old self, board, (target, word) => {
    target != place.slot
      or offers(board, from.slot, source, from.position, word.get(place.position))
  })

  source_shelf = board.shelves[from.slot]
  prove every letter: Letter {
    source_shelf.has_letter(source, from.position, letter)
      == offers(board, from.slot, source, from.position, letter)
  }

  misfits = board.shelves[place.slot].misfits(@sets[place.slot].value, place.position, letter => {
    source_shelf.has_letter(source, from.position, letter)
  })

  @remove(place.slot, misfits)
}

// If `slot` has only one word in `source`, removes that word from the other slots.
fn Ripple.remove_repeats(edit self, board: Board, slot: SlotId, source: BitSet) {
  proved require @can_pass_on(board, slot, source)
  claim @can_pass_on(board, slot, source)
  claim @keeps(old self, board, (target, word) => {
    target == slot or not is_taken(board, slot, source, word)
  })

  only = only_choice(source) else return
  for other, shelf in board.shelves {
    invariant @keeps(old self, board, (target, word) => {
      target == slot or target >= other or word != word_of(board, slot, only)
    })

    if other != slot and shelf.length() == board.shelves[slot].length() and @sets[other].has(only) {
      @remove(other, source)
    }
  }
}

// Every removal goes through here, so none can fail to ripple.
fn Ripple.remove(edit self, slot: SlotId, words: BitSet) {
  claim @follows(old self)
  claim every other in 0..@sets.size {
    other == slot or identical(@sets[other], (old @sets)[other])
  }

  claim every target: Int {
    every id: Int {
      has(@sets, target, id)
        == (has(old @sets, target, id) and not (target == slot and words.has(id)))
    }
  }

  if not @sets[slot].has_any(words) { return }
  @sets[slot].edit_value(set => set.remove_all(words))
  @pending.add(slot)
  if not has_words(@sets[slot].value) { @emptied.push(slot) }
}

pub fn has_words(set: BitSet) -> Bool { set.first_from(0) is not none }

// Returns none unless the set has exactly one word.
pub fn only_choice(set: BitSet) -> Size? {
  first = try set.first_from(0)
  if set.first_from(first + 1) is none { first } else { none }
}
