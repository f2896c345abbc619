// The library's front door: a grid that's being filled, with its candidates kept current.
import ./board { Board }
import ./candidates { Candidates }
import ./grid { Grid, SlotId, SquareId }
import ./letters { Letter, Word }
import ./rules
import ./words { WordList }

// All that an edit changes, and so all that undo has to put back.
type State { letters: List<Letter?>, candidates: Candidates }

pub type Puzzle { board: Board, now: State, earlier: List<State> }
  claim @now.is_right(@board)
  claim every state in @earlier { state.is_right(@board) }

spec fn State.is_right(self, board: Board) -> Bool {
  rules.are_right(board, @letters, @candidates.sets)
}

pub table Refusal | message: Str {
  off_grid        | "that square is off the grid"
  block           | "that square is a block"
}

// The grid's given letters are entered already. They can be erased, but not undone.
pub fn Puzzle.new(take grid: Grid, words: WordList) -> Puzzle {
  letters = grid.squares.map(square => if square is :given(letter) { some(letter) } else { none })
  board = Board.new(grid, words)
  candidates = Candidates.new(board, letters)
  Puzzle { board, now: State { letters, candidates }, earlier: [] }
}

pub fn Puzzle.grid(self) -> read Grid { @board.grid }

// Returns what's entered in each square, in reading order.
pub fn Puzzle.letters(self) -> [Letter?] { @now.letters }

// Returns the words that can still go in the slot, in order.
pub fn Puzzle.candidates(self, slot: SlotId) -> List<Word> {
  @now.candidates.sets[slot].list().map(id => @board.shelves[slot].words[id])
}

// Returns just the first few of them, which is far quicker than copying tens of thousands.
pub fn Puzzle.first_candidates(self, slot: SlotId, count: Size) -> List<Word> {
  @now.candidates.sets[slot].list().first_items(count).map(id => @board.shelves[slot].words[id])
}

pub fn Puzzle.candidate_count(self, slot: SlotId) -> Size { @now.candidates.sets[slot].count() }

pub fn Puzzle.is_dead_end(self, slot: SlotId) -> Bool {
  @now.candidates.sets[slot].first_from(0) is none
}

// Returns the slot that ran out of words first, or none if every slot has some. A dead end empties
// every slot that's connected to it, so this is the one to show to the user.
pub fn Puzzle.first_dead_end(self) -> SlotId? { @now.candidates.first_dead_end }

// Puts a letter in a square, in place of any that's there. Rows and columns count from 0.
pub fn Puzzle.enter(edit self, row: Int, column: Int, letter: Letter) {
  @write(open_square(@board.grid, row, column), letter)
}

pub fn Puzzle.erase(edit self, row: Int, column: Int) {
  @write(open_square(@board.grid, row, column), none)
}

// Takes back the latest `enter` or `erase` that wasn't refused. Returns false if there's none.
pub fn Puzzle.undo(edit self) -> Bool {
  @now = @earlier.pop() else return false
  true
}

fn open_square(grid: Grid, row: Int, column: Int) -> SquareId {
  square = grid.square_at(row, column) else fail Refusal.off_grid
  if grid.squares[square] is :block { fail Refusal.block }
  square
}

// An edit that changes nothing is still a step, so that a caller can pair each edit with an undo.
fn Puzzle.write(edit self, square: SquareId, content: Letter?) {
  var letters = @now.letters
  letters[square] = content
  candidates = if @now.letters[square] == content {
    @now.candidates
  } else if @now.letters[square] is none and content is some(letter) {
    @now.candidates.after_entering(@board, square, letter, proof_only(@now.letters))
  } else {
    @now.candidates.after_erasing(@board, letters)
  }

  @earlier.push(replace(edit @now, State { letters, candidates }))
}
