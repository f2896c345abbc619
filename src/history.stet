// What a puzzle keeps of each earlier state, and how undo gets that state back.
import ./board { Board }
import ./candidates { Candidates }
import ./grid { SlotId }
import ./letters { Letter }
import ./own_words { Reversal }
import ./state { State }

// What the history keeps of a State. The candidates grow with the list, and the board with the adds
// and bans so far. Either can take megabytes, so neither is kept, and undo works them out again.
pub type Saved {
  letters: List<Letter?>,
  // This is none unless the step changed the words.
  reversal: Reversal?,
  first_dead_end: SlotId?,
  pub readonly state: ProofOnly<State>,
}

pub fn Saved.of(take state: State, take reversal: Reversal?) -> Saved {
  Saved {
    state: proof_only(state),
    letters: state.letters,
    reversal,
    first_dead_end: state.candidates.first_dead_end,
  }
}

// Works out the saved state again, from the board of the state that came next.
internal fn Saved.restore(take self, next: Frozen<Board>) -> State {
  proved require @is_right() and @can_restore_from(next.value)
  claim result.is_right() and result.is_same_as((old self).state)

  board = match @reversal {
    some(reversal) => next.with_words(next.words.reversed(reversal, proof_only(@state.board.words)))
    none => next
  }

  candidates =
    Candidates.again(board.value, @letters, @first_dead_end, proof_only(@state.candidates))
  State { board, letters: @letters, candidates }
}

pub spec fn Saved.is_right(self) -> Bool {
  @state.is_right()
    and identical(@letters, @state.letters)
    and @first_dead_end == @state.candidates.first_dead_end
}

// This state's board can be got back from the `next` one.
pub spec fn Saved.can_restore_from(self, next: Board) -> Bool {
  reversal = @reversal else return identical(next, @state.board.value)
  identical(next.grid, @state.board.grid) and next.words.reverses_to(@state.board.words, reversal)
}

// Starting from the board that a puzzle has now, undo can get back each earlier one in turn.
pub spec fn can_restore_all(earlier: [Saved], now: Board) -> Bool {
  every step, saved in earlier {
    saved.can_restore_from(
      if step + 1 < earlier.size { earlier[step + 1].state.board.value } else { now }
    )
  }
}
