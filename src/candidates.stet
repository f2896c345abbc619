// Works out which words are left in each slot, at the start and after each edit.
part proofs/candidates

import bitset { BitSet }
import ./board { Board }
import ./dead_ends { collapse_is_a_reason, confine_dead_ends, confined_is_right }
import ./grid { SlotId, SquareId }
import ./letters { Letter, Word }
import ./parts { is_one_part, share_fate }
import ./reasons { fewer_rule_out_more, is_ripple_of, only_firm_removed }
import ./ripple { Ripple, has_words, is_listed_first, listed_first_ran_out_first }
import ./rules {
  History, Sets, are_all_fitting, are_fitting, are_right, are_words, covers, has_reasons,
  has_rippled, have_same_words, is_crossed, is_empty, is_empty_first, is_first_afresh,
  is_first_after, is_fullest, is_settled, is_stable, is_valid_fill, is_viable, is_within,
  keeps_fills, keeps_viable, ran_out_first, rules_out,
}

pub type Candidates {
  // For each slot, the ids of its words on its shelf. A copy shares each set until that changes.
  pub readonly sets: Sets,
  // Of the slots that have no words, the one that ran out first.
  pub readonly first_dead_end: SlotId?,
}
  claim is_dead_end_right(@sets, @first_dead_end)

spec fn is_dead_end_right(sets: Sets, dead_end: SlotId?) -> Bool {
  match dead_end {
    some(slot) => slot < sets.size and is_empty(sets, slot)
    none => every slot in 0..sets.size { not is_empty(sets, slot) }
  }
}

pub spec fn Candidates.names_first_afresh(self, board: Board, letters: [Letter?]) -> Bool {
  first = @first_dead_end else return true
  is_first_afresh(board, letters, @sets, first)
}

// The first dead end of `earlier` stays the first for as long as it's empty.
pub spec fn Candidates.names_first_after(
  self,
  earlier: Candidates,
  board: Board,
  letters: [Letter?],
) -> Bool {
  first = @first_dead_end else return true
  if earlier.first_dead_end is some(slot) and is_empty(@sets, slot) { return first == slot }
  is_first_after(board, letters, earlier.sets, @sets, first)
}

// These are the words that `Candidates.new` gives, however they were arrived at.
pub spec fn are_as_new(board: Board, letters: [Letter?], sets: Sets) -> Bool {
  opaque
  if Candidates.new(board, letters) returns fresh { return have_same_words(fresh.sets, sets) }
  true
}

pub spec fn Candidates.is_same_as(self, other: Candidates) -> Bool {
  have_same_words(@sets, other.sets) and @first_dead_end == other.first_dead_end
}

// `emptied` has slots in the order that they ran out. Some may have got words back since, and if
// all have, any dead end that's left is found in the order of the slots.
fn Candidates.of(take sets: Sets, emptied: [SlotId]) -> Candidates {
  claim identical(result.sets, old sets)
  claim if result.first_dead_end is some(first) { is_listed_first(emptied, result.sets, first) }

  for slot in emptied {
    if not has_words(sets[slot].value) { return Candidates { sets, first_dead_end: slot } }
  }

  Candidates { first_dead_end: sets.find_where(set => not has_words(set.value)), sets }
}

// Starts from all the puzzle's words. `letters` has what's entered in each square. A letter that
// was erased or written over calls for this, since it may have ruled out words anywhere.
pub fn Candidates.new(board: Board, letters: [Letter?]) -> Candidates {
  claim are_right(board, letters, result.sets) and result.names_first_afresh(board, letters)

  sets = board.shelves.map(shelf => Frozen.of(shelf.all()))
  spec listed = sets
  var ripple = Ripple.new(sets, pending: BitSet.new().complement(sets.size))
  for square, entered in letters {
    invariant are_all_fitting(board, letters[..square], ripple.sets)
    invariant every slot in 0..board.shelves.size { ripple.pending.has(slot) }

    if entered is some(letter) { ripple.remove_conflicts(board, square, letter) }
  }

  fitting = ripple.sets
  prove are_all_fitting(board, letters, fitting)
  prove keeps_fills(board, letters, fitting) and keeps_viable(board, letters, fitting)
  ripple.settle(board)
  prove keeps_fills(board, letters, ripple.sets) and keeps_viable(board, letters, ripple.sets)
  var left = ripple.sets
  if needs_confining(board, ripple) {
    left = confine_dead_ends(board, fitting, ripple.sets, ripple.emptied[0])
    proof confined_is_right(board, letters, fitting, left)
    proof dead_end_has_no_fills(board, letters, ripple.sets, ripple.emptied[0], left)
  } else {
    proof plain_ripple_is_right(board, letters, listed, fitting, left)
  }

  found = Candidates.of(left, ripple.emptied)
  proof named_slot_ran_out_first(board, fitting, ripple, found)
  found
}

fn needs_confining(board: Board, ripple: Ripple) -> Bool {
  claim result or is_all_or_nothing(board, ripple.sets)

  not ripple.emptied.is_empty() and not is_one_part(board)
}

// Returns what's left once this letter is added to those in `before`, in an empty square. Only the
// slots that the change reaches are looked at, unless a grid of several parts has a dead end.
internal fn Candidates.after_entering(
  self,
  board: Board,
  square: SquareId,
  letter: Letter,
  before: [Letter?],
) -> Candidates {
  proved require square < before.size and before[square] is none and are_right(board, before, @sets)
  claim are_right(board, before.with_item_at(square, letter), result.sets)
  claim are_as_new(board, before.with_item_at(square, letter), result.sets)
  claim result.names_first_after(self, board, before.with_item_at(square, letter))

  var letters = copy before
  letters[square] = letter
  var ripple = Ripple.new(@sets, pending: BitSet.new())
  ripple.remove_conflicts(board, square, letter)
  prove keeps_fills(board, letters, ripple.sets)
  spec fitting = ripple.sets
  prove are_fitting(board, letters, @sets, fitting) and has_reasons(board, letters, @sets)
  ripple.settle(board)

  var emptied = copy ripple.emptied
  var left = ripple.sets
  if needs_confining(board, ripple) {
    // A dead end may cancel removals that earlier edits made, so confining it starts afresh. If two
    // parts compete for a word, that may also move the dead end to the other one.
    fresh = Candidates.new(board, letters)
    if fresh.first_dead_end is some(first) { emptied.push(first) }
    left = fresh.sets
  } else {
    proof plain_ripple_is_right(board, letters, @sets, fitting, left)
    proof plain_ripple_is_as_new(board, letters, left)
  }

  if @first_dead_end is some(first) and not has_words(left[first].value) {
    return Candidates { sets: left, first_dead_end: first }
  }

  found = Candidates.of(left, emptied)
  proof named_slot_ran_out_first(board, fitting, ripple, found)
  found
}

// Works out the `former` candidates again. Which dead end came first depends on the edits that led
// to it, so that has to have been kept.
internal fn Candidates.again(
  board: Board,
  letters: [Letter?],
  first_dead_end: SlotId?,
  former: ProofOnly<Candidates>,
) -> Candidates {
  proved require are_as_new(board, letters, former.sets) and former.first_dead_end == first_dead_end
  claim are_right(board, letters, result.sets) and are_as_new(board, letters, result.sets)
  claim result.is_same_as(former)

  Candidates { sets: Candidates.new(board, letters).sets, first_dead_end }
}
