// The terms and lemmas that prove the ripple right. None of this is compiled.
part of ripple

// Since `earlier`, words have only been removed, and each slot that lost any is pending.
spec fn Ripple.follows(self, earlier: Ripple) -> Bool {
  @sets.size == earlier.sets.size
    and @extends_order(earlier)
    and is_within(@sets, earlier.sets)
    and (every slot in 0..@sets.size {
      if @pending.has(slot) {
        earlier.pending.has(slot) or has_lost_a_word(earlier.sets, @sets, slot)
      }
    })
    and every slot in 0..@sets.size {
      @pending.has(slot)
        or (not earlier.pending.has(slot) and identical(@sets[slot], earlier.sets[slot]))
    }
}

// This follows `earlier`, and has just those of its words that pass the test, which is given each
// word and its slot.
spec fn Ripple.keeps(
  self,
  earlier: Ripple,
  board: Board,
  passes: fn(Int, [Letter]) -> Bool,
) -> Bool {
  @follows(earlier) and every slot: Int {
    every id: Int {
      has(@sets, slot, id)
        == (has(earlier.sets, slot, id) and passes(slot, word_of(board, slot, id)))
    }
  }
}

// `source` is what the slot has now.
spec fn Ripple.can_pass_on(self, board: Board, slot: SlotId, source: BitSet) -> Bool {
  are_words(board, @sets) and slot < @sets.size and identical(@sets[slot].value, source)
}

spec fn has_lost_a_word(earlier: Sets, later: Sets, slot: Int) -> Bool {
  any id: Int { has(earlier, slot, id) and not has(later, slot, id) }
}

spec fn words_left(sets: Sets, slot: Int, below: Int) -> Int {
  claim result >= 0

  if below <= 0 {
    0
  } else {
    words_left(sets, slot, below - 1) + if has(sets, slot, below - 1) { 1 } else { 0 }
  }
}

// The ripple ends because this falls at each step: a slot only becomes pending by losing a word.
spec fn Ripple.work_left(self, board: Board, slots: Int) -> Int {
  claim result >= 0

  if not (0 < slots <= board.shelves.size) { return 0 }
  slot = slots - 1
  words = words_left(@sets, slot, board.shelves[slot].size())
  @work_left(board, slot) + words + if @pending.has(slot) { 1 } else { 0 }
}

proof fn fewer_words(earlier: Sets, later: Sets, slot: Int, below: Int) {
  require is_within(later, earlier)
  claim words_left(later, slot, below) <= words_left(earlier, slot, below)
  claim if any id in 0..below { has(earlier, slot, id) and not has(later, slot, id) } {
    words_left(later, slot, below) < words_left(earlier, slot, below)
  }

  if below > 0 { fewer_words(earlier, later, slot, below - 1) }
}

proof fn less_work(board: Board, earlier: Ripple, later: Ripple, done: SlotId, slots: Int) {
  require are_words(board, earlier.sets) and slots <= board.shelves.size
  require later.is_after(earlier, done) and earlier.pending.has(done)
  claim later.work_left(board, slots) + (if done < slots { 1 } else { 0 })
    <= earlier.work_left(board, slots)

  if slots > 0 {
    less_work(board, earlier, later, done, slots - 1)
    fewer_words(earlier.sets, later.sets, slots - 1, board.shelves[slots - 1].size())
  }
}

// Since `earlier`, `done` has stopped being pending, and only slots that lost a word have started.
spec fn Ripple.is_after(self, earlier: Ripple, done: SlotId) -> Bool {
  is_within(@sets, earlier.sets) and every slot in 0..earlier.sets.size {
    if @pending.has(slot) {
      (earlier.pending.has(slot) and slot != done) or has_lost_a_word(earlier.sets, @sets, slot)
    }
  }
}

// Every slot that could still rule out a word is pending.
spec fn Ripple.is_tracked(self, board: Board) -> Bool {
  are_words(board, @sets)
    and every slot in 0..@sets.size { @pending.has(slot) or has_rippled(board, @sets, slot) }
}

// Each fill, and each viable choice of words, that was among `before` is still among `after`.
spec fn loses_nothing(board: Board, before: Sets, after: Sets) -> Bool {
  (every answers: List<Word> {
    if is_fill(board, answers) and has_answers(board, before, answers) {
      has_answers(board, after, answers)
    }
  })
    and every other: Sets {
      if is_viable(board, other) and is_within(other, before) { is_within(other, after) }
    }
}

proof fn ruling_out_loses_nothing(board: Board, before: Sets, source: SlotId, after: Sets) {
  require are_words(board, before) and source < before.size
  require every slot: Int {
    every id: Int {
      if has(before, slot, id) and not has(after, slot, id) {
        rules_out(board, source, before[source].value, slot, id)
      }
    }
  }

  claim loses_nothing(board, before, after)

  prove every other: Sets {
    if is_viable(board, other) and is_within(other, before) { is_within(other, after) }
  } by {
    prove every slot: Int {
      every id: Int {
        if has(other, slot, id) { has(after, slot, id) }
      }
    } by {
      viable_words_stay(board, other, before, source, slot, id)
    }
  }
}

// Fewer words offer fewer letters, so a slot rules out no more with all its words than with some.
proof fn viable_words_stay(
  board: Board,
  viable: Sets,
  sets: Sets,
  source: SlotId,
  slot: Int,
  id: Int,
) {
  require is_viable(board, viable) and is_within(viable, sets)
  require source < viable.size and source < sets.size and has(viable, slot, id)
  claim not rules_out(board, source, sets[source].value, slot, id)

  prove not rules_out(board, source, viable[source].value, slot, id)
  prove every word: Int {
    if viable[source].has(word) { has(viable, source, word) and sets[source].has(word) }
  }
}

// The slots that have run out since `earlier` are listed after those that had already.
spec fn Ripple.extends_order(self, earlier: Ripple) -> Bool {
  earlier.emptied.size <= @emptied.size and every k in 0..@emptied.size {
    if k < earlier.emptied.size {
      @emptied[k] == earlier.emptied[k]
    } else {
      not is_empty(earlier.sets, @emptied[k])
    }
  }
}

// Of these slots, the ones that are empty in `state` come first.
spec fn are_empty_in_order(state: Sets, emptied: [SlotId]) -> Bool {
  every later in 0..emptied.size {
    every sooner in 0..later {
      if is_empty(state, emptied[later]) { is_empty(state, emptied[sooner]) }
    }
  }
}

// The ripple came here from `start` through these states, and its slots ran out in the listed
// order.
spec fn Ripple.has_history(self, board: Board, start: Sets, states: [Sets]) -> Bool {
  opaque
  are_turns(board, start, states)
    and identical(states[states.size - 1], @sets)
    and every state in states {
      is_within(@sets, state) and are_empty_in_order(state, @emptied)
    }
}

pub spec fn Ripple.records_order(self, board: Board, start: Sets) -> Bool {
  any history: History { @has_history(board, start, history.states) }
}

proof fn history_grows(
  board: Board,
  start: Sets,
  states: [Sets],
  before: Ripple,
  source: SlotId,
  after: Ripple,
) {
  require before.has_history(board, start, states)
  require is_turn(board, before.sets, source, after.sets) and after.extends_order(before)
  claim after.has_history(board, start, states + [after.sets])
}

// No slot that's listed before `first` is empty in `left`.
pub spec fn is_listed_first(emptied: [SlotId], left: Sets, first: SlotId) -> Bool {
  every k in 0..emptied.size {
    if is_empty(left, emptied[k]) {
      any at in 0..k + 1 { emptied[at] == first }
    }
  }
}

pub proof fn listed_first_ran_out_first(
  board: Board,
  start: Sets,
  ripple: Ripple,
  left: Sets,
  first: SlotId,
) {
  require ripple.records_order(board, start) and is_stable(board, ripple.sets)
  require left.size == ripple.sets.size and is_listed_first(ripple.emptied, left, first)
  claim ran_out_first(board, start, left, first)

  prove every history: History {
    if ripple.has_history(board, start, history.states) { ran_out_first(board, start, left, first) }
  } by {
    prove every state in history.states {
      every slot in 0..left.size {
        if is_empty(left, slot) and is_empty(state, slot) { is_empty(state, first) }
      }
    }
  }
}
