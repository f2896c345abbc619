// A puzzle's words, letters and candidates at one moment, and how an edit changes them.
import ./board { Board }
import ./candidates { Candidates, are_as_new }
import ./grid { SquareId }
import ./letters { Letter }
import ./own_words { WordEdit }
import ./rules

// All that an edit changes, and so all that undo has to put back.
pub data State { board: Frozen<Board>, letters: List<Letter?>, candidates: Candidates }

// Works the candidates out from all the board's words.
pub fn State.new(take board: Frozen<Board>, take letters: List<Letter?>) -> State {
  State { candidates: Candidates.new(board.value, letters), board, letters }
}

// What one step does. Each of a Puzzle's edits comes down to one of these.
pub data Edit {
  // What each square holds afterward.
  letters: List<Letter?>,
  // The square of an `enter` or an `erase`. The edits that work in whole words have none.
  square: SquareId? = none,
  // This is none unless the puzzle's words change.
  word_edit: WordEdit? = none,
}

internal fn State.after(self, take change: Edit) -> State {
  proved require @is_right() and @fits(change)
  claim result.is_right() and result.is_after(self, old change)

  Edit { letters, square, word_edit } = take change
  if word_edit is some(it) {
    return State.new(@board.with_words(@board.words.after(it)), letters)
  }

  // Entering a letter in an empty square is the commonest edit, and needn't start again.
  if square is some(at) and @letters[at] is none and letters[at] is some(letter) {
    candidates = @candidates.after_entering(@board.value, at, letter, @letters)
    return State { board: @board, letters, candidates }
  }

  // If nothing changes, the first dead end has to stay the first.
  if letters == @letters {
    return State { board: @board, letters, candidates: @candidates }
  }

  State.new(@board, letters)
}

pub spec fn State.is_right(self) -> Bool {
  rules.are_right(@board.value, @letters, @candidates.sets)
    and are_as_new(@board.value, @letters, @candidates.sets)
    and identical(@board.value, Board.of(@board.grid, @board.words))
}

pub spec fn State.is_same_as(self, other: State) -> Bool {
  identical(@board, other.board)
    and @letters == other.letters
    and @candidates.is_same_as(other.candidates)
}

// The edit changes the words if it says that it does, and if it has a square, changes nothing else.
pub spec fn State.fits(self, change: Edit) -> Bool {
  (if change.word_edit is some(it) { @board.words.is_changed_by(it) })
    and if change.square is some(at) {
      change.word_edit is none
        and at < @letters.size
        and change.letters.size == @letters.size
        and change.letters == @letters.with_item_at(at, change.letters[at])
    }
}

// This is what the edit makes of `before`.
pub spec fn State.is_after(self, before: State, change: Edit) -> Bool {
  @letters == change.letters
    and identical(@board.grid, before.board.grid)
    and match change.word_edit {
      some(it) => @board.words.is_after(before.board.words, it)
        and @board.words.reverses_to(before.board.words, before.board.words.reversal_of(it))
      none => identical(@board, before.board)
    }
    and match change.square {
      some(at) => @names_first(before, before.letters.get(at) else none, @letters.get(at) else none)
      none => @names_first_after_words(before)
    }
}

// The right dead end is called the first, now that a square which had `previous` has `content`.
pub spec fn State.names_first(self, before: State, previous: Letter?, content: Letter?) -> Bool {
  if previous == content {
    identical(@candidates, before.candidates)
  } else if previous is none {
    @candidates.names_first_after(before.candidates, @board.value, @letters)
  } else {
    @candidates.names_first_afresh(@board.value, @letters)
  }
}

// The right dead end is called the first, after an edit that worked in whole words. If that changed
// anything, the dead end is named as a new puzzle's would be.
pub spec fn State.names_first_after_words(self, before: State) -> Bool {
  if @letters == before.letters and identical(@board, before.board) {
    identical(@candidates, before.candidates)
  } else {
    @candidates.names_first_afresh(@board.value, @letters)
  }
}
