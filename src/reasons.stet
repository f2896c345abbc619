// Why the reason for a removal still holds when the ripple ends, so long as no slot has collapsed.
// These are terms and lemmas for proofs, and none of this is compiled.
import ./board { Board }
import ./grid { SlotId }
import ./parts { emptiness_spreads }
import ./rules {
  Sets, are_words, covers, crosses, has, has_rippled, is_crossed, is_empty, is_stable, is_turn,
  is_unmatched, is_within, rules_out, word_of,
}

pub spec fn is_collapsed(board: Board, sets: Sets, slot: Int) -> Bool {
  is_empty(sets, slot) and is_crossed(board, slot)
}

pub spec fn none_collapse(board: Board, before: Sets, after: Sets) -> Bool {
  every slot in 0..before.size {
    if is_collapsed(board, after, slot) { is_empty(before, slot) }
  }
}

pub spec fn has_one_at_most(sets: Sets, slot: Int) -> Bool {
  every a: Int {
    every b: Int {
      if has(sets, slot, a) and has(sets, slot, b) { a == b }
    }
  }
}

// A firm slot can only run out by collapsing. One with no crossings is firm once it has taken its
// only choice from all the others, since none of them can then take that word from it.
pub spec fn is_firm(board: Board, sets: Sets, slot: Int) -> Bool {
  not is_empty(sets, slot)
    and (is_crossed(board, slot)
      or (has_one_at_most(sets, slot) and has_rippled(board, sets, slot)))
}

pub spec fn is_firmly_out(board: Board, sets: Sets, slot: Int, id: Int) -> Bool {
  any source in 0..sets.size {
    is_firm(board, sets, source) and rules_out(board, source, sets[source].value, slot, id)
  }
}

pub spec fn stay_firm(board: Board, before: Sets, after: Sets) -> Bool {
  every slot in 0..before.size {
    if is_firm(board, before, slot) { is_firm(board, after, slot) }
  }
}

// `other` has a word in each slot that's firm in `sets`.
pub spec fn covers_firm(board: Board, other: Sets, sets: Sets) -> Bool {
  every slot in 0..sets.size {
    if is_firm(board, sets, slot) { not is_empty(other, slot) }
  }
}

pub spec fn is_within_uncollapsed(board: Board, other: Sets, sets: Sets) -> Bool {
  every slot: Int {
    every id: Int {
      if has(other, slot, id) { has(sets, slot, id) or is_collapsed(board, sets, slot) }
    }
  }
}

// Each word that was lost on the way to `after` was removed by a slot that's firm there.
pub spec fn only_firm_removed(board: Board, before: Sets, after: Sets) -> Bool {
  opaque
  stay_firm(board, before, after)
    and (every slot: Int {
      every id: Int {
        if has(before, slot, id) or is_firmly_out(board, before, slot, id) {
          has(after, slot, id) or is_firmly_out(board, after, slot, id)
        }
      }
    })
    and every other: Sets {
      if is_stable(board, other)
          and covers_firm(board, other, after)
          and is_within_uncollapsed(board, other, before) {
        is_within_uncollapsed(board, other, after)
      }
    }
}

// In this slot, `other` has some of the words of `sets`, and no others.
pub spec fn has_some_of(other: Sets, sets: Sets, slot: Int) -> Bool {
  not is_empty(other, slot) and every id: Int {
    if has(other, slot, id) { has(sets, slot, id) }
  }
}

// The empty slots have nothing left to remove, and `other` shows that the rest can all keep words.
pub spec fn upholds(board: Board, other: Sets, sets: Sets) -> Bool {
  is_stable(board, other) and every slot in 0..sets.size {
    if is_empty(sets, slot) {
      has_rippled(board, sets, slot)
    } else {
      has_some_of(other, sets, slot)
    }
  }
}

// If the slots that had words could all keep some, then they have.
pub spec fn none_run_out_needlessly(board: Board, before: Sets, after: Sets) -> Bool {
  opaque
  every other: Sets {
    if upholds(board, other, before) { upholds(board, other, after) and covers(after, before) }
  }
}

// What's known of `sets`, once a ripple from `start` has ended there.
pub spec fn is_ripple_of(board: Board, start: Sets, sets: Sets) -> Bool {
  is_stable(board, sets)
    and is_within(sets, start)
    and none_run_out_needlessly(board, start, sets)
    and (not none_collapse(board, start, sets) or only_firm_removed(board, start, sets))
}

// Fewer words offer fewer letters, so a slot that loses some, but not all, rules out no less.
pub proof fn fewer_rule_out_more(board: Board, more: Sets, fewer: Sets, source: Int) {
  require 0 <= source < more.size and source < fewer.size
  require has_some_of(fewer, more, source) or (is_empty(more, source) and is_empty(fewer, source))
  claim every slot: Int {
    every id: Int {
      if rules_out(board, source, more[source].value, slot, id) {
        rules_out(board, source, fewer[source].value, slot, id)
      }
    }
  }

  prove every id: Int { has(more, source, id) == more[source].has(id) }
  prove every id: Int { has(fewer, source, id) == fewer[source].has(id) }
}

// A slot that rules out a word, and has done so, is firm.
pub proof fn remover_is_firm(board: Board, sets: Sets, source: Int, slot: Int, id: Int) {
  require are_words(board, sets) and has_rippled(board, sets, source) and not is_empty(sets, source)
  require rules_out(board, source, sets[source].value, slot, id)
  claim is_firm(board, sets, source)

  if is_unmatched(board, source, sets[source].value, slot, word_of(board, slot, id)) {
    // Only a slot that crosses a word can fail to match it.
    prove crosses(board, source, slot)
  } else {
    prove has_one_at_most(sets, source)
  }
}

pub proof fn firm_reasons_last(board: Board, before: Sets, after: Sets) {
  require before.size == after.size and stay_firm(board, before, after)
  require every slot in 0..before.size {
    if is_firm(board, before, slot) { has_some_of(after, before, slot) }
  }

  claim every slot: Int {
    every id: Int {
      if is_firmly_out(board, before, slot, id) { is_firmly_out(board, after, slot, id) }
    }
  }

  prove every source in 0..before.size {
    if is_firm(board, before, source) {
      every slot: Int {
        every id: Int {
          if rules_out(board, source, before[source].value, slot, id) {
            is_firmly_out(board, after, slot, id)
          }
        }
      }
    }
  } by {
    fewer_rule_out_more(board, before, after, source)
  }
}

proof fn firm_slots_survive(board: Board, before: Sets, source: SlotId, after: Sets, slot: Int) {
  require is_turn(board, before, source, after) and none_collapse(board, before, after)
  require 0 <= slot < before.size and is_firm(board, before, slot)
  claim is_firm(board, after, slot)

  if not is_crossed(board, slot) {
    prove every id: Int {
      if has(before, slot, id) { has(after, slot, id) }
    }

    fewer_rule_out_more(board, after, before, slot)
  }
}

// A slot that removes a word in its turn is firm afterward, and still rules that word out.
proof fn removal_is_firm(
  board: Board,
  before: Sets,
  source: SlotId,
  after: Sets,
  slot: Int,
  id: Int,
) {
  require is_turn(board, before, source, after) and none_collapse(board, before, after)
  require has(before, slot, id) and not has(after, slot, id)
  claim is_firm(board, after, source) and is_firmly_out(board, after, slot, id)

  if is_empty(before, source) {
    prove crosses(board, source, slot) and crosses(board, slot, source)
    emptiness_spreads(board, before, source, slot)
  } else {
    fewer_rule_out_more(board, before, after, source)
    fewer_rule_out_more(board, after, before, source)
    remover_is_firm(board, after, source, slot, id)
  }
}

proof fn turn_is_firm(board: Board, before: Sets, source: SlotId, after: Sets) {
  require is_turn(board, before, source, after) and none_collapse(board, before, after)
  claim only_firm_removed(board, before, after)

  prove every slot in 0..before.size {
    if is_firm(board, before, slot) { is_firm(board, after, slot) }
  } by {
    firm_slots_survive(board, before, source, after, slot)
  }

  firm_reasons_last(board, before, after)
  prove every slot: Int {
    every id: Int {
      if has(before, slot, id) and not has(after, slot, id) {
        is_firm(board, after, source) and is_firmly_out(board, after, slot, id)
      }
    }
  } by {
    removal_is_firm(board, before, source, after, slot, id)
  }

  prove every other: Sets {
    if is_stable(board, other)
        and covers_firm(board, other, after)
        and is_within_uncollapsed(board, other, before) {
      is_within_uncollapsed(board, other, after)
    }
  } by {
    if is_firm(board, after, source) {
      fewer_rule_out_more(board, before, other, source)
      prove has_rippled(board, other, source)
    }
  }
}

pub proof fn ripple_stays_firm(
  board: Board,
  start: Sets,
  before: Sets,
  source: SlotId,
  after: Sets,
) {
  require is_turn(board, before, source, after)
    and is_within(before, start)
    and start.size == before.size
  require if none_collapse(board, start, before) { only_firm_removed(board, start, before) }
  claim if none_collapse(board, start, after) { only_firm_removed(board, start, after) }

  if none_collapse(board, start, after) {
    turn_is_firm(board, before, source, after)
    prove every other: Sets {
      if covers_firm(board, other, after) { covers_firm(board, other, before) }
    }
  }
}

proof fn turn_is_upheld(board: Board, before: Sets, source: SlotId, after: Sets, other: Sets) {
  require is_turn(board, before, source, after) and upholds(board, other, before)
  claim upholds(board, other, after) and covers(after, before)

  if not is_empty(before, source) { fewer_rule_out_more(board, before, other, source) }
  prove has_rippled(board, other, source)

  prove every slot in 0..before.size {
    if is_empty(before, slot) { is_empty(after, slot) and has_rippled(board, after, slot) }
  } by {
    fewer_rule_out_more(board, after, before, slot)
  }
}

pub proof fn ripple_stays_upheld(
  board: Board,
  start: Sets,
  before: Sets,
  source: SlotId,
  after: Sets,
) {
  require is_turn(board, before, source, after) and start.size == before.size
  require none_run_out_needlessly(board, start, before)
  claim none_run_out_needlessly(board, start, after)

  prove every other: Sets {
    if upholds(board, other, start) { upholds(board, other, after) and covers(after, start) }
  } by {
    turn_is_upheld(board, before, source, after, other)
  }
}
