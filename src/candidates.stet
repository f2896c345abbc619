// Works out which words are left in each slot, by removing words until no rule removes any more.
part proofs/candidates

import bitset { BitSet }
import ./board { Board }
import ./grid { Place, SlotId, SquareId }
import ./letters { Letter, Word }
import ./rules {
  Sets, are_words, clashes, conflicts, fit_letters, has, has_rippled, is_empty, are_right,
  has_answers, is_fill, is_viable, is_word, keeps_fills, keeps_viable, is_taken, is_unmatched,
  is_unmatched_at, is_within, offers, rules_out, word_of,
}

pub type Candidates {
  // For each slot, the ids of its words on its shelf. A copy shares each set until that changes.
  pub readonly sets: Sets,
  // The slot that ran out of words first. The slots that it crosses then run out too.
  pub readonly first_dead_end: SlotId?,
}
  claim is_dead_end_right(@sets, @first_dead_end)

pub spec fn is_dead_end_right(sets: Sets, dead_end: SlotId?) -> Bool {
  match dead_end {
    some(slot) => slot < sets.size and is_empty(sets, slot)
    none => every slot in 0..sets.size { not is_empty(sets, slot) }
  }
}

// Starts from the whole word list. `letters` has what's entered in each square.
pub fn Candidates.new(board: Board, letters: [Letter?]) -> Candidates {
  claim are_right(board, letters, result.sets)

  sets = board.shelves.map(shelf => Frozen.of(shelf.all()))
  first_dead_end = sets.find_where(set => set.first_from(0) is none)
  var ripple = Ripple { pending: BitSet.new().complement(sets.size), sets, first_dead_end }
  for square, entered in letters {
    invariant are_words(board, ripple.sets) and fit_letters(board, letters[..square], ripple.sets)
    invariant every slot in 0..board.shelves.size { ripple.pending.has(slot) }
    invariant keeps_fills(board, letters, ripple.sets) and keeps_viable(board, letters, ripple.sets)

    if entered is some(letter) { ripple.remove_conflicts(board, square, letter) }
  }

  ripple.settle(board)
}

// Returns what's left once an empty square has this letter. Only the slots that the change reaches
// are looked at.
pub fn Candidates.after_entering(
  self,
  board: Board,
  square: SquareId,
  letter: Letter,
  before: ProofOnly<List<Letter?>>,
) -> Candidates {
  proved require square < before.size and before[square] is none and are_right(board, before, @sets)
  claim are_right(board, before.with_item_at(square, letter), result.sets)

  var ripple = Ripple { sets: @sets, first_dead_end: @first_dead_end, pending: BitSet.new() }
  spec letters = before.with_item_at(square, letter)
  ripple.remove_conflicts(board, square, letter)
  prove keeps_fills(board, letters, ripple.sets)
  prove keeps_viable(board, letters, ripple.sets)
  ripple.settle(board)
}

// Returns what's left once a letter has been erased or written over, which gave `letters`. That
// letter may have ruled out words anywhere, so this starts again from the whole word list.
pub fn Candidates.after_erasing(self, board: Board, letters: [Letter?]) -> Candidates {
  claim are_right(board, letters, result.sets)

  var fresh = Candidates.new(board, letters)

  // Undo keeps every version, so share the sets that came out the same.
  for slot, set in @sets {
    invariant are_right(board, letters, fresh.sets)

    if set.has_all(fresh.sets[slot].value) and fresh.sets[slot].has_all(set.value) {
      fresh.sets[slot] = set
    }
  }

  fresh
}

// Candidates that haven't settled yet. A slot is pending if it may still rule out others' words.
type Ripple { sets: Sets, first_dead_end: SlotId?, pending: BitSet }
  claim is_dead_end_right(@sets, @first_dead_end)

fn Ripple.settle(take self, board: Board) -> Candidates {
  proved require @is_tracked(board)
  claim are_words(board, result.sets) and is_within(result.sets, old @sets)
  claim every source in 0..result.sets.size { has_rippled(board, result.sets, source) }
  claim loses_nothing(board, old @sets, result.sets)
  claim terminates

  // Sweeping round the grid lets a slot collect several removals before it passes them on.
  var next: Size = 0
  while (@pending.first_from(next) else @pending.first_from(0)) is some(slot) {
    invariant @is_tracked(board) and is_within(@sets, old @sets)

    // A slot never rules out a word of a fill that's still among the candidates.
    invariant loses_nothing(board, old @sets, @sets)
    decreases @work_left(board, board.shelves.size)

    spec before = self
    @pass_on(board, slot)
    proof ruling_out_loses_nothing(board, before.sets, slot, @sets)
    proof less_work(board, before, self, slot, board.shelves.size)
    next = slot + 1
  }

  Candidates { sets: @sets, first_dead_end: @first_dead_end }
}

// Removes all that this slot rules out in the others.
fn Ripple.pass_on(edit self, board: Board, slot: SlotId) {
  proved require @is_tracked(board)
  claim @is_tracked(board) and slot < @sets.size and @is_after(old self, slot)
  claim every target: Int {
    every id: Int {
      has(@sets, target, id)
        == (has(old @sets, target, id)
          and not rules_out(board, slot, (old @sets)[slot].value, target, id))
    }
  }

  @pending.remove(slot)
  source = @sets[slot]
  @remove_unmatched(board, slot, source.value)
  @remove_repeats(board, slot, source.value)
}

// Removes the words that would put another letter in this square.
fn Ripple.remove_conflicts(edit self, board: Board, square: SquareId, entered: Letter) {
  proved require are_words(board, @sets)
  claim @keeps(old self, board, (target, word) => {
    not clashes(board, target, word, square, entered)
  })

  places = board.grid.places[square]
  for done, place in places {
    invariant @keeps(old self, board, (target, word) => {
      every k in 0..done {
        places[k].slot != target or word.get(places[k].position) == entered
      }
    })

    @keep_letter(board, place, entered)
  }
}

fn Ripple.keep_letter(edit self, board: Board, place: Place, entered: Letter) {
  proved require are_words(board, @sets)
  claim @keeps(old self, board, (target, word) => {
    target != place.slot or word.get(place.position) == entered
  })

  column = board.shelves[place.slot].columns[place.position]
  for letter, words in column {
    invariant @keeps(old self, board, (target, word) => {
      target != place.slot
        or (word.get(place.position) is some(own) and (own == entered or _rest.has(own)))
    })

    if letter != entered { @remove(place.slot, words) }
  }
}

// Removes the words that cross `slot` with a letter that none of its words, `source`, has there.
fn Ripple.remove_unmatched(edit self, board: Board, slot: SlotId, source: BitSet) {
  proved require @can_pass_on(board, slot, source)
  claim @can_pass_on(board, slot, source)
  claim @keeps(old self, board, (target, word) => {
    target == slot or not is_unmatched(board, slot, source, target, word)
  })

  for position in 0..board.grid.slots[slot].squares.size {
    invariant @keeps(old self, board, (target, word) => {
      target == slot
        or every at in 0..position { not is_unmatched_at(board, slot, source, at, target, word) }
    })

    @match_square(board, Place { slot, position }, source)
  }
}

// Does that for the one square that's at `from`.
fn Ripple.match_square(edit self, board: Board, from: Place, source: BitSet) {
  proved require @can_pass_on(board, from.slot, source)
  claim @can_pass_on(board, from.slot, source)
  claim @keeps(old self, board, (target, word) => {
    target == from.slot
      or not is_unmatched_at(board, from.slot, source, from.position, target, word)
  })

  places = board.grid.places[board.grid.slots[from.slot].squares[from.position]]
  for done, place in places {
    invariant @can_pass_on(board, from.slot, source)
    invariant @keeps(old self, board, (target, word) => {
      target == from.slot or every k in 0..done {
        places[k].slot != target
          or offers(board, from.slot, source, from.position, word.get(places[k].position))
      }
    })

    if place.slot != from.slot { @match_crossing(board, from, source, place) }
  }
}

fn Ripple.match_crossing(edit self, board: Board, from: Place, source: BitSet, place: Place) {
  proved require @can_pass_on(board, from.slot, source)
  proved require place.slot != from.slot
  claim @can_pass_on(board, from.slot, source)
  claim @keeps(old self, board, (target, word) => {
    target != place.slot
      or offers(board, from.slot, source, from.position, word.get(place.position))
  })

  column = board.shelves[place.slot].columns[place.position]
  for letter, words in column {
    invariant @can_pass_on(board, from.slot, source)
    invariant @keeps(old self, board, (target, word) => {
      target != place.slot
        or (word.get(place.position) is some(own)
          and (_rest.has(own) or offers(board, from.slot, source, from.position, own)))
    })

    if not is_offered(board, from, source, letter) { @remove(place.slot, words) }
  }
}

fn is_offered(board: Board, from: Place, source: BitSet, letter: Letter) -> Bool {
  claim result == offers(board, from.slot, source, from.position, letter)

  board.shelves[from.slot].columns[from.position].get(letter) is some(words)
    and source.has_any(words)
}

// If `slot` has only one word in `source`, removes that word from the other slots.
fn Ripple.remove_repeats(edit self, board: Board, slot: SlotId, source: BitSet) {
  proved require @can_pass_on(board, slot, source)
  claim @can_pass_on(board, slot, source)
  claim @keeps(old self, board, (target, word) => {
    target == slot or not is_taken(board, slot, source, word)
  })

  only = source.first_from(0) else return
  if source.first_from(only + 1) is not none { return }
  for other, shelf in board.shelves {
    invariant @keeps(old self, board, (target, word) => {
      target == slot or target >= other or word != word_of(board, slot, only)
    })

    if other != slot and shelf.length == board.shelves[slot].length and @sets[other].has(only) {
      @remove(other, source)
    }
  }
}

// Every removal goes through here, so none can fail to ripple.
fn Ripple.remove(edit self, slot: SlotId, words: BitSet) {
  claim @follows(old self)
  claim every other in 0..@sets.size {
    other == slot or identical(@sets[other], (old @sets)[other])
  }

  claim every target: Int {
    every id: Int {
      has(@sets, target, id)
        == (has(old @sets, target, id) and not (target == slot and words.has(id)))
    }
  }

  if not @sets[slot].has_any(words) { return }
  @sets[slot].edit_value(set => set.remove_all(words))
  @pending.add(slot)
  if @first_dead_end is none and @sets[slot].first_from(0) is none { @first_dead_end = slot }
}
