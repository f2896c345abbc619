// A puzzle's words, letters and candidates at one moment.
import ./board { Board }
import ./candidates { Candidates, are_as_new }
import ./letters { Letter }
import ./rules

// All that an edit changes, and so all that undo has to put back.
pub data State { board: Frozen<Board>, letters: List<Letter?>, candidates: Candidates }

pub spec fn State.is_right(self) -> Bool {
  rules.are_right(@board.value, @letters, @candidates.sets)
    and are_as_new(@board.value, @letters, @candidates.sets)
    and identical(@board.value, Board.of(@board.grid, @board.words))
}

pub spec fn State.is_same_as(self, other: State) -> Bool {
  identical(@board, other.board)
    and @letters == other.letters
    and @candidates.is_same_as(other.candidates)
}

// The right dead end is called the first, now that a square which had `previous` has `content`.
pub spec fn State.names_first(self, before: State, previous: Letter?, content: Letter?) -> Bool {
  if previous == content {
    identical(@candidates, before.candidates)
  } else if previous is none {
    @candidates.names_first_after(before.candidates, @board.value, @letters)
  } else {
    @candidates.names_first_afresh(@board.value, @letters)
  }
}

// Works the candidates out from all the board's words.
pub fn State.new(take board: Frozen<Board>, take letters: List<Letter?>) -> State {
  State { candidates: Candidates.new(board.value, letters), board, letters }
}
