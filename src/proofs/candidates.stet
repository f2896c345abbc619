// The lemmas that prove the candidates right. None of this is compiled.
part of candidates

// Every slot has a word, or else the grid is all one part.
spec fn is_all_or_nothing(board: Board, sets: Sets) -> Bool {
  (every slot in 0..sets.size { not is_empty(sets, slot) }) or every slot in 0..board.shelves.size {
    is_crossed(board, slot) and share_fate(board, 0, slot)
  }
}

proof fn plain_ripple_is_right(
  board: Board,
  letters: [Letter?],
  earlier: Sets,
  start: Sets,
  sets: Sets,
) {
  require are_words(board, earlier)
    and has_reasons(board, letters, earlier)
    and are_fitting(board, letters, earlier, start)
  require is_ripple_of(board, start, sets) and is_all_or_nothing(board, sets)
  require keeps_fills(board, letters, sets) and keeps_viable(board, letters, sets)
  claim are_right(board, letters, sets)

  if every slot in 0..sets.size { not is_empty(sets, slot) } {
    live_ripple_is_right(board, letters, earlier, start, sets)
  }

  prove every slot in 0..sets.size {
    if is_empty(sets, slot) {
      has_reasons(board, letters, sets) and is_fullest(board, letters, sets)
    }
  } by {
    total_collapse_is_right(board, letters, sets, slot)
  }
}

// Short of a dead end, every slot that ruled out a word still has some of the words that it had.
proof fn live_ripple_is_right(
  board: Board,
  letters: [Letter?],
  earlier: Sets,
  start: Sets,
  sets: Sets,
) {
  require are_words(board, earlier)
    and has_reasons(board, letters, earlier)
    and are_fitting(board, letters, earlier, start)
  require is_ripple_of(board, start, sets) and keeps_viable(board, letters, sets)
  require every slot in 0..sets.size { not is_empty(sets, slot) }
  claim has_reasons(board, letters, sets) and is_fullest(board, letters, sets)

  prove only_firm_removed(board, start, sets)
  prove every source in 0..sets.size {
    every slot: Int {
      every id: Int {
        if rules_out(board, source, earlier[source].value, slot, id) {
          rules_out(board, source, sets[source].value, slot, id)
        }
      }
    }
  } by {
    fewer_rule_out_more(board, earlier, sets, source)
  }

  prove every other: Sets {
    if is_settled(board, letters, other) and covers(other, sets) { is_viable(board, other) }
  }
}

// In a grid of one part, a dead end empties every slot, and nothing else was possible.
proof fn total_collapse_is_right(board: Board, letters: [Letter?], sets: Sets, dead: SlotId) {
  require is_stable(board, sets)
    and keeps_viable(board, letters, sets)
    and dead < sets.size
    and is_empty(sets, dead)
  require every slot in 0..sets.size { is_crossed(board, slot) and share_fate(board, 0, slot) }
  claim has_reasons(board, letters, sets) and is_fullest(board, letters, sets)

  prove every slot in 0..sets.size {
    every id: Int {
      any source in 0..sets.size { rules_out(board, source, sets[source].value, slot, id) }
    }
  } by {
    collapse_is_a_reason(board, sets, slot, id)
  }

  // The empty sets are the fullest because no others that obey the rules have a word either.
  prove every other: Sets {
    if is_settled(board, letters, other) { is_within(other, sets) }
  }
}

// Unless parts compete for a word, the rules leave no choice of candidates.
proof fn right_sets_agree(board: Board, letters: [Letter?], sets: Sets, other: Sets) {
  require are_right(board, letters, sets) and are_right(board, letters, other)
  require is_all_or_nothing(board, sets)
  claim have_same_words(other, sets)

  if every slot in 0..sets.size { not is_empty(sets, slot) } {
    prove is_viable(board, sets) and is_within(sets, other)
  } else {
    prove every slot in 0..sets.size { is_empty(sets, slot) }
    prove covers(other, sets) and is_within(other, sets)
  }
}

proof fn plain_ripple_is_as_new(board: Board, letters: [Letter?], sets: Sets) {
  require are_right(board, letters, sets) and is_all_or_nothing(board, sets)
  claim are_as_new(board, letters, sets)

  prove every other: Sets {
    if are_right(board, letters, other) { have_same_words(other, sets) }
  } by {
    right_sets_agree(board, letters, sets, other)
  }
}

// Once a ripple has reached a dead end, there are no fills to lose.
proof fn dead_end_has_no_fills(
  board: Board,
  letters: [Letter?],
  rippled: Sets,
  dead: SlotId,
  sets: Sets,
) {
  require keeps_fills(board, letters, rippled) and keeps_viable(board, letters, rippled)
  require dead < board.shelves.size and is_empty(rippled, dead)
  claim keeps_fills(board, letters, sets) and keeps_viable(board, letters, sets)

  prove every answers: List<Word> { not is_valid_fill(board, letters, answers) }
  prove every other: Sets {
    if is_viable(board, other) { not is_empty(other, dead) and not is_within(other, rippled) }
  }
}

proof fn named_slot_ran_out_first(board: Board, start: Sets, ripple: Ripple, found: Candidates) {
  require ripple.records_order(board, start)
    and is_stable(board, ripple.sets)
    and found.sets.size == ripple.sets.size
  require if found.first_dead_end is some(first) {
    is_listed_first(ripple.emptied, found.sets, first)
  }

  claim if found.first_dead_end is some(first) { ran_out_first(board, start, found.sets, first) }

  if found.first_dead_end is some(first) {
    listed_first_ran_out_first(board, start, ripple, found.sets, first)
  }
}
