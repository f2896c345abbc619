// The terms that a Puzzle's claims use. None of this is compiled.
part of puzzle

// The word is in the list that the puzzle started with, whether or not it's banned.
pub spec fn Puzzle.is_listed(self, word: Word) -> Bool { @now.board.words.is_listed(word) }

// `answers` has a different one of the puzzle's words for each slot, which fits its crossings and
// the letters.
pub spec fn Puzzle.is_valid_fill(self, answers: [Word]) -> Bool {
  rules.is_valid_fill(@now.board.value, @now.letters, answers)
}

// The states that undo can return to, with the latest last.
spec fn Puzzle.history(self) -> [State] { @earlier.map(saved => saved.state) }

// This has the locks and history of `before`, and then all that `before` showed, saved for undo.
spec fn Puzzle.follows(self, before: Puzzle) -> Bool {
  identical(@grid(), before.grid())
    and identical(@locked, before.locked)
    and (every word: Word { @is_listed(word) == before.is_listed(word) })
    and identical(@history(), before.history() + [before.now])
}

spec fn Puzzle.has_words_of(self, before: Puzzle) -> Bool {
  identical(@now.board, before.now.board)
}

// This is one step on from `before`, which wrote one square.
spec fn Puzzle.is_step_from(self, before: Puzzle, square: Int, content: Letter?) -> Bool {
  @follows(before)
    and @has_words_of(before)
    and 0 <= square < before.now.letters.size
    and @now.letters == before.now.letters.with_item_at(square, content)
    and @now.names_first(before.now, before.now.letters[square], content)
}

// This is one step on from `before`, which worked in whole words.
spec fn Puzzle.is_whole_step_from(self, before: Puzzle) -> Bool {
  @follows(before) and @now.names_first_after_words(before.now)
}

// The square is in some slot other than this one, which has a letter in every square.
spec fn Puzzle.is_in_full_crossing(self, slot: Int, square: Int) -> Bool {
  any other in 0..@grid().slots.size {
    other != slot
      and squares_of(@now.board.value, other).has(square)
      and every at in squares_of(@now.board.value, other) { @now.letters.get(at) is some(some(_)) }
  }
}

// The slot has a letter that `letters` doesn't have in that square.
spec fn Puzzle.would_lose_letter(self, slot: Int, letters: [Letter?]) -> Bool {
  any square in squares_of(@now.board.value, slot) {
    @now.letters.get(square) is some(some(_)) and letters.get(square) != @now.letters.get(square)
  }
}

spec fn Puzzle.keeps_locked_letters(self, letters: [Letter?]) -> Bool {
  every slot: Int {
    if @locked.has(slot) { not @would_lose_letter(slot, letters) }
  }
}

// The square is in a locked slot, and has a letter other than `content`.
spec fn Puzzle.is_locked_against(self, square: Int, content: Letter?) -> Bool {
  @now.letters.get(square) is some(some(letter)) and content != letter and any slot: Int {
    @locked.has(slot) and squares_of(@now.board.value, slot).has(square)
  }
}

spec fn is_open(grid: Grid, row: Int, column: Int) -> Bool {
  0 <= row < grid.height
    and 0 <= column < grid.width
    and grid.squares.get(row * grid.width + column) is some(square)
    and square is not :block
}
