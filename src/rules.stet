// The spec's rules, as terms for claims. None of this is compiled, and it uses neither the word
// index nor the table of crossings.
import bitset { BitSet }
import ./board { Board }
import ./letters { Letter, Word }

// For each slot, a set of ids of words on its shelf.
pub type Sets = List<Frozen<BitSet>>

pub spec fn has(sets: Sets, slot: Int, id: Int) -> Bool {
  0 <= slot < sets.size and sets[slot].has(id)
}

pub spec fn is_empty(sets: Sets, slot: Int) -> Bool {
  every id: Int { not has(sets, slot, id) }
}

pub spec fn is_within(part: Sets, whole: Sets) -> Bool {
  every slot: Int {
    every id: Int {
      if has(part, slot, id) { has(whole, slot, id) }
    }
  }
}

pub spec fn have_same_words(a: Sets, b: Sets) -> Bool {
  a.size == b.size and every slot: Int {
    every id: Int { has(a, slot, id) == has(b, slot, id) }
  }
}

// `other` has a word in each slot in which `sets` has one.
pub spec fn covers(other: Sets, sets: Sets) -> Bool {
  every slot in 0..sets.size { is_empty(sets, slot) or not is_empty(other, slot) }
}

pub spec fn is_id(board: Board, slot: Int, id: Int) -> Bool {
  0 <= slot < board.shelves.size and 0 <= id < board.shelves[slot].size()
}

// The id is of one of the puzzle's words, and so not of a banned one.
pub spec fn is_word(board: Board, slot: Int, id: Int) -> Bool {
  is_id(board, slot, id) and not board.shelves[slot].banned_ids.has(id)
}

pub spec fn word_of(board: Board, slot: Int, id: Int) -> [Letter] {
  if is_id(board, slot, id) { board.shelves[slot].word(id) } else { [] }
}

// A slot's ids stand for just the puzzle's words of its length.
pub proof fn ids_are_own_words(board: Board, slot: Size) {
  require slot < board.shelves.size
  claim every id: Size {
    if is_word(board, slot, id) { board.shelves[slot].has(board.shelves[slot].word(id)) }
  }

  claim every word: Word {
    if board.shelves[slot].has(word) {
      any id: Int {
        is_word(board, slot, id) and word_of(board, slot, id) == word
      }
    }
  }
}

pub spec fn squares_of(board: Board, slot: Int) -> [Size] {
  if 0 <= slot < board.grid.slots.size { board.grid.slots[slot].squares } else { [] }
}

pub spec fn crosses(board: Board, a: Int, b: Int) -> Bool {
  a != b and any i in 0..squares_of(board, a).size {
    any j in 0..squares_of(board, b).size { squares_of(board, a)[i] == squares_of(board, b)[j] }
  }
}

pub spec fn is_crossed(board: Board, slot: Int) -> Bool {
  any other: Int { crosses(board, slot, other) }
}

// In this slot, the word would put some other letter in the square.
pub spec fn clashes(board: Board, slot: Int, word: [Letter], square: Int, letter: Letter) -> Bool {
  any position in 0..squares_of(board, slot).size {
    squares_of(board, slot)[position] == square and word.get(position) != letter
  }
}

// The first rule: the word conflicts with an entered letter.
pub spec fn conflicts(board: Board, letters: [Letter?], slot: Int, word: [Letter]) -> Bool {
  any square in 0..letters.size {
    letters[square] is some(letter) and clashes(board, slot, word, square, letter)
  }
}

// One of the words that `source` has left has this letter at this position.
pub spec fn offers(
  board: Board,
  source: Int,
  left: BitSet,
  position: Int,
  letter: Letter?,
) -> Bool {
  any id: Int {
    left.has(id) and word_of(board, source, id).get(position) == letter
  }
}

// The word passes through the square at this position of `source`, with a letter it doesn't offer.
pub spec fn is_unmatched_at(
  board: Board,
  source: Int,
  left: BitSet,
  at: Int,
  slot: Int,
  word: [Letter],
) -> Bool {
  any position in 0..squares_of(board, slot).size {
    squares_of(board, source).get(at) == squares_of(board, slot)[position]
      and not offers(board, source, left, at, word.get(position))
  }
}

// The second rule: `source` crosses the word, and has no candidate that shares its letter there.
pub spec fn is_unmatched(
  board: Board,
  source: Int,
  left: BitSet,
  slot: Int,
  word: [Letter],
) -> Bool {
  any at in 0..squares_of(board, source).size {
    is_unmatched_at(board, source, left, at, slot, word)
  }
}

// The third rule: the word is the only choice that `source` has left.
pub spec fn is_taken(board: Board, source: Int, left: BitSet, word: [Letter]) -> Bool {
  (any id: Int { left.has(id) }) and every id: Int {
    if left.has(id) { word_of(board, source, id) == word }
  }
}

pub spec fn rules_out(board: Board, source: Int, left: BitSet, slot: Int, id: Int) -> Bool {
  word = word_of(board, slot, id)
  source != slot
    and (is_unmatched(board, source, left, slot, word) or is_taken(board, source, left, word))
}

// There's a set for each slot, and each id in it is of a word on that slot's shelf.
pub spec fn are_words(board: Board, sets: Sets) -> Bool {
  sets.size == board.shelves.size and every slot: Int {
    every id: Int {
      if has(sets, slot, id) { is_word(board, slot, id) }
    }
  }
}

// One step of a ripple: `after` is `before`, less all that `source` rules out.
pub spec fn is_turn(board: Board, before: Sets, source: Int, after: Sets) -> Bool {
  are_words(board, before)
    and after.size == before.size
    and 0 <= source < before.size
    and every slot: Int {
      every id: Int {
        has(after, slot, id)
          == (has(before, slot, id)
            and not rules_out(board, source, before[source].value, slot, id))
      }
    }
}

// The first rule removes nothing more.
pub spec fn fit_letters(board: Board, letters: [Letter?], sets: Sets) -> Bool {
  every slot: Int {
    every id: Int {
      if has(sets, slot, id) {
        not conflicts(board, letters, slot, word_of(board, slot, id))
      }
    }
  }
}

// `sets` has just those words of `earlier` that the first rule allows.
pub spec fn are_fitting(board: Board, letters: [Letter?], earlier: Sets, sets: Sets) -> Bool {
  sets.size == earlier.size and every slot: Int {
    every id: Int {
      has(sets, slot, id)
        == (has(earlier, slot, id)
          and not conflicts(board, letters, slot, word_of(board, slot, id)))
    }
  }
}

// `sets` has just those of the puzzle's words that the first rule allows.
pub spec fn are_all_fitting(board: Board, letters: [Letter?], sets: Sets) -> Bool {
  sets.size == board.shelves.size and every slot: Int {
    every id: Int {
      has(sets, slot, id)
        == (is_word(board, slot, id)
          and not conflicts(board, letters, slot, word_of(board, slot, id)))
    }
  }
}

// The second and third rules remove nothing more on account of `source`.
pub spec fn has_rippled(board: Board, sets: Sets, source: Int) -> Bool {
  0 <= source < sets.size and every slot: Int {
    every id: Int {
      if has(sets, slot, id) { not rules_out(board, source, sets[source].value, slot, id) }
    }
  }
}

// The second and third rules remove nothing more.
pub spec fn is_stable(board: Board, sets: Sets) -> Bool {
  are_words(board, sets) and every source in 0..sets.size { has_rippled(board, sets, source) }
}

pub spec fn is_settled(board: Board, letters: [Letter?], sets: Sets) -> Bool {
  is_stable(board, sets) and fit_letters(board, letters, sets)
}

// Every slot has a word, and the second and third rules remove none of them.
pub spec fn is_viable(board: Board, sets: Sets) -> Bool {
  are_words(board, sets)
    and every slot in 0..sets.size { not is_empty(sets, slot) and has_rippled(board, sets, slot) }
}

// What a complete fill is, in terms that don't depend on the three rules. Each slot has one of the
// puzzle's words, none is used twice, and wherever two slots share a square, their words agree.
pub spec fn is_fill(board: Board, answers: [Word]) -> Bool {
  answers.size == board.shelves.size
    and (every slot in 0..answers.size { board.shelves[slot].has(answers[slot]) })
    and every a in 0..answers.size {
      every b in 0..answers.size {
        a == b or (answers[a] != answers[b] and agree(board, a, answers[a], b, answers[b]))
      }
    }
}

pub spec fn agree(board: Board, a: Int, a_word: [Letter], b: Int, b_word: [Letter]) -> Bool {
  every i in 0..squares_of(board, a).size {
    every j in 0..squares_of(board, b).size {
      if squares_of(board, a)[i] == squares_of(board, b)[j] { a_word.get(i) == b_word.get(j) }
    }
  }
}

// A complete fill that has every entered letter in its square.
pub spec fn is_valid_fill(board: Board, letters: [Letter?], answers: [Word]) -> Bool {
  is_fill(board, answers) and every slot in 0..answers.size {
    every position, square in squares_of(board, slot) {
      if square < letters.size and letters[square] is some(letter) {
        answers[slot].get(position) == letter
      }
    }
  }
}

pub spec fn has_answers(board: Board, sets: Sets, answers: [Word]) -> Bool {
  every slot in 0..answers.size {
    every id: Int {
      if is_word(board, slot, id) and word_of(board, slot, id) == answers[slot] {
        has(sets, slot, id)
      }
    }
  }
}

// No word of any valid complete fill is missing.
pub spec fn keeps_fills(board: Board, letters: [Letter?], sets: Sets) -> Bool {
  every answers: List<Word> {
    if is_valid_fill(board, letters, answers) { has_answers(board, sets, answers) }
  }
}

// No word is missing that the three rules could have left, short of a dead end.
pub spec fn keeps_viable(board: Board, letters: [Letter?], sets: Sets) -> Bool {
  every other: Sets {
    if is_viable(board, other) and fit_letters(board, letters, other) { is_within(other, sets) }
  }
}

// For each word that's missing, one of the three rules still applies, even at a dead end.
pub spec fn has_reasons(board: Board, letters: [Letter?], sets: Sets) -> Bool {
  opaque
  every slot: Int {
    every id: Int {
      if is_word(board, slot, id) and not has(sets, slot, id) {
        conflicts(board, letters, slot, word_of(board, slot, id))
          or any source in 0..sets.size { rules_out(board, source, sets[source].value, slot, id) }
      }
    }
  }
}

// The rules would allow no more words, unless a slot that has some were emptied for them. Two empty
// slots that cross are each other's reason, so it takes this to stop a sound part being emptied.
pub spec fn is_fullest(board: Board, letters: [Letter?], sets: Sets) -> Bool {
  opaque
  every other: Sets {
    if is_settled(board, letters, other) and covers(other, sets) { is_within(other, sets) }
  }
}

// These are the candidates that the spec asks for.
pub spec fn are_right(board: Board, letters: [Letter?], sets: Sets) -> Bool {
  is_settled(board, letters, sets)
    and keeps_fills(board, letters, sets)
    and keeps_viable(board, letters, sets)
    and has_reasons(board, letters, sets)
    and is_fullest(board, letters, sets)
}

// The states that a ripple has passed through. Unlike a List's, their number has no limit.
pub spec data History { states: List<Sets> }

// Each state after `start` comes from the one before it by a turn.
pub spec fn are_turns(board: Board, start: Sets, states: [Sets]) -> Bool {
  states.size > 0 and identical(states[0], start) and every k in 1..states.size {
    any source: Int { is_turn(board, states[k - 1], source, states[k]) }
  }
}

// In these states, no slot that's a dead end in `left` is ever empty unless `first` is.
pub spec fn is_empty_first(states: [Sets], left: Sets, first: Int) -> Bool {
  every state in states {
    every slot in 0..left.size {
      if is_empty(left, slot) and is_empty(state, slot) { is_empty(state, first) }
    }
  }
}

// In a complete ripple from `start`, none of the dead ends of `left` runs out before `first` does.
pub spec fn ran_out_first(board: Board, start: Sets, left: Sets, first: Int) -> Bool {
  opaque
  any history: History {
    states = history.states
    are_turns(board, start, states)
      and is_stable(board, states[states.size - 1])
      and is_empty_first(states, left, first)
  }
}

// That's so for a ripple that starts from all the puzzle's words that fit the letters.
pub spec fn is_first_afresh(board: Board, letters: [Letter?], left: Sets, first: Int) -> Bool {
  any start: Sets {
    are_all_fitting(board, letters, start) and ran_out_first(board, start, left, first)
  }
}

// That's so for a ripple that starts from the words of `earlier` that fit the letters.
pub spec fn is_first_after(
  board: Board,
  letters: [Letter?],
  earlier: Sets,
  left: Sets,
  first: Int,
) -> Bool {
  any start: Sets {
    are_fitting(board, letters, earlier, start) and ran_out_first(board, start, left, first)
  }
}
