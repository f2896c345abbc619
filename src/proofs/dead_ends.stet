// The terms and lemmas that prove a confined dead end right. None of this is compiled.
part of dead_ends

// `start` is `fitting`, with some slots that have crossings emptied.
spec fn is_cleared(board: Board, fitting: Sets, start: Sets) -> Bool {
  are_words(board, start)
    and is_within(start, fitting)
    and is_within_uncollapsed(board, fitting, start)
}

// Outside the collapsed slots, only firm slots have removed words from `fitting`.
spec fn is_explained(board: Board, fitting: Sets, sets: Sets) -> Bool {
  opaque
  (every slot: Int {
    every id: Int {
      if has(fitting, slot, id) and not has(sets, slot, id) {
        is_collapsed(board, sets, slot) or is_firmly_out(board, sets, slot, id)
      }
    }
  })
    and every other: Sets {
      if is_stable(board, other) and is_within(other, fitting) and covers_firm(board, other, sets) {
        is_within_uncollapsed(board, other, sets)
      }
    }
}

// All is as it should be, except that a collapsed part may still be able to come back.
spec fn is_sound(board: Board, fitting: Sets, sets: Sets) -> Bool {
  are_words(board, fitting)
    and is_stable(board, sets)
    and is_within(sets, fitting)
    and is_explained(board, fitting, sets)
}

// The slot can't keep a word along with the slots that have some now.
spec fn is_hopeless(board: Board, fitting: Sets, sets: Sets, slot: Int) -> Bool {
  every other: Sets {
    if is_stable(board, other) and is_within(other, fitting) and covers(other, sets) {
      is_empty(other, slot)
    }
  }
}

spec fn is_collapsed_part(board: Board, sets: Sets, part: BitSet) -> Bool {
  is_closed(board, part)
    and (every slot: Int {
      if part.has(slot) { is_collapsed(board, sets, slot) }
    })
    and every a: Int {
      every b: Int {
        if part.has(a) and part.has(b) { share_fate(board, a, b) }
      }
    }
}

spec fn is_only_choice(board: Board, sets: Sets, count: Int, word: [Letter]) -> Bool {
  any source in 0..sets.size {
    source < count and is_taken(board, source, sets[source].value, word)
  }
}

// `start` is `sets`, with the untaken words put back in the part's slots that are below `count`.
spec fn is_refilled(
  board: Board,
  fitting: Sets,
  sets: Sets,
  part: BitSet,
  count: Int,
  start: Sets,
) -> Bool {
  start.size == sets.size and every slot: Int {
    every id: Int {
      has(start, slot, id)
        == if part.has(slot) and slot < count {
          has(fitting, slot, id)
            and not is_only_choice(board, sets, sets.size, word_of(board, slot, id))
        } else {
          has(sets, slot, id)
        }
    }
  }
}

proof fn ripple_is_sound(board: Board, fitting: Sets, start: Sets, sets: Sets) {
  require are_words(board, fitting)
    and start.size == fitting.size
    and is_within(start, fitting)
    and is_explained(board, fitting, start)
  require is_ripple_of(board, start, sets) and none_collapse(board, start, sets)
  claim is_sound(board, fitting, sets)

  prove only_firm_removed(board, start, sets) and stay_firm(board, start, sets)

  prove every slot: Int {
    if is_collapsed(board, start, slot) { is_collapsed(board, sets, slot) }
  }
}

// A slot outside the part doesn't cross it, and its only choice wasn't put back.
proof fn refill_disturbs_nothing(
  board: Board,
  fitting: Sets,
  sets: Sets,
  part: BitSet,
  start: Sets,
  source: Int,
) {
  require is_stable(board, sets) and is_closed(board, part)
  require is_refilled(board, fitting, sets, part, sets.size, start)
  require 0 <= source < sets.size and not part.has(source)
  claim has_rippled(board, start, source)

  fewer_rule_out_more(board, start, sets, source)
}

proof fn refill_is_explained(board: Board, fitting: Sets, sets: Sets, part: BitSet, start: Sets) {
  require is_sound(board, fitting, sets) and is_collapsed_part(board, sets, part)
  require is_refilled(board, fitting, sets, part, sets.size, start)
  claim are_words(board, start)
    and is_within(start, fitting)
    and is_within(sets, start)
    and is_explained(board, fitting, start)
  claim every source in 0..start.size { part.has(source) or has_rippled(board, start, source) }
  claim every other: Sets {
    if is_stable(board, other) and is_within(other, fitting) and covers_firm(board, other, sets) {
      is_within_refill(board, other, sets, part, start)
    }
  }

  prove every source in 0..start.size {
    if not part.has(source) { has_rippled(board, start, source) }
  } by {
    refill_disturbs_nothing(board, fitting, sets, part, start, source)
  }

  firm_reasons_last(board, sets, start)
  prove every slot: Int {
    every id: Int {
      if part.has(slot) and has(fitting, slot, id) and not has(start, slot, id) {
        is_firmly_out(board, sets, slot, id)
      }
    }
  } by {
    prove every source in 0..sets.size {
      if is_taken(board, source, sets[source].value, word_of(board, slot, id)) {
        is_firmly_out(board, sets, slot, id)
      }
    } by {
      remover_is_firm(board, sets, source, slot, id)
    }
  }

  prove every other: Sets {
    if is_stable(board, other) and is_within(other, fitting) and covers_firm(board, other, sets) {
      is_within_refill(board, other, sets, part, start)
    }
  } by {
    firm_reasons_bind_others(board, sets, other)
  }

  prove every slot: Int {
    if is_collapsed(board, sets, slot) and not part.has(slot) { is_collapsed(board, start, slot) }
  }

  prove every other: Sets {
    if covers_firm(board, other, start) { covers_firm(board, other, sets) }
  }
}

spec fn is_within_refill(board: Board, other: Sets, sets: Sets, part: BitSet, start: Sets) -> Bool {
  every slot: Int {
    every id: Int {
      if has(other, slot, id) {
        has(start, slot, id) or (is_collapsed(board, sets, slot) and not part.has(slot))
      }
    }
  }
}

proof fn firm_reasons_bind_others(board: Board, sets: Sets, other: Sets) {
  require are_words(board, sets) and is_stable(board, other)
  require covers_firm(board, other, sets) and is_within_uncollapsed(board, other, sets)
  claim every slot: Int {
    every id: Int {
      if has(other, slot, id) { not is_firmly_out(board, sets, slot, id) }
    }
  }

  prove every source in 0..sets.size {
    if is_firm(board, sets, source) {
      every slot: Int {
        every id: Int {
          if has(other, slot, id) { not rules_out(board, source, sets[source].value, slot, id) }
        }
      }
    }
  } by {
    fewer_rule_out_more(board, sets, other, source)
  }
}

// If the part could keep words along with the others, `slot` wouldn't have run out.
proof fn failed_refill_is_hopeless(
  board: Board,
  fitting: Sets,
  sets: Sets,
  part: BitSet,
  start: Sets,
  left: Sets,
  slot: SlotId,
) {
  require is_sound(board, fitting, sets) and is_collapsed_part(board, sets, part)
  require is_refilled(board, fitting, sets, part, sets.size, start)
    and none_run_out_needlessly(board, start, left)
  require slot < sets.size and is_empty(left, slot) and (part.has(slot) or not is_empty(sets, slot))
  claim every member: Int {
    if part.has(member) { is_hopeless(board, fitting, sets, member) }
  }

  refill_is_explained(board, fitting, sets, part, start)
  prove every member: Int {
    every other: Sets {
      if part.has(member)
          and is_stable(board, other)
          and is_within(other, fitting)
          and covers(other, sets) {
        is_empty(other, member)
      }
    }
  } by {
    if not is_empty(other, member) {
      prove is_within_refill(board, other, sets, part, start)
      prove every own in 0..sets.size {
        if part.has(own) or not is_empty(sets, own) {
          has_some_of(other, start, own) and not is_empty(start, own)
        }
      }

      prove upholds(board, other, start)
      prove covers(left, start)
    }
  }
}

// A collapsed slot's words are all ruled out by the empty slots that cross it.
pub proof fn collapse_is_a_reason(board: Board, sets: Sets, slot: Int, id: Int) {
  require is_stable(board, sets) and is_collapsed(board, sets, slot)
  claim any source in 0..sets.size { rules_out(board, source, sets[source].value, slot, id) }

  prove every source: Int {
    if crosses(board, slot, source) {
      0 <= source < sets.size and rules_out(board, source, sets[source].value, slot, id)
    }
  } by {
    crossings_share_fate(board, slot, source)
  }
}

// No collapsed part can come back.
pub spec fn is_confined(board: Board, fitting: Sets, sets: Sets) -> Bool {
  is_sound(board, fitting, sets) and every slot in 0..sets.size {
    if is_collapsed(board, sets, slot) { is_hopeless(board, fitting, sets, slot) }
  }
}

pub proof fn confined_is_right(board: Board, letters: [Letter?], fitting: Sets, sets: Sets) {
  require are_all_fitting(board, letters, fitting) and is_confined(board, fitting, sets)
  claim is_settled(board, letters, sets)
    and has_reasons(board, letters, sets)
    and is_fullest(board, letters, sets)

  prove every slot: Int {
    every id: Int {
      if is_collapsed(board, sets, slot) {
        any source in 0..sets.size { rules_out(board, source, sets[source].value, slot, id) }
      }
    }
  } by {
    collapse_is_a_reason(board, sets, slot, id)
  }

  prove every other: Sets {
    if is_settled(board, letters, other) and covers(other, sets) { is_within(other, sets) }
  } by {
    prove is_within(other, fitting) and covers_firm(board, other, sets)
  }
}
