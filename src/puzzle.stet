// A grid that's being filled, with its candidates kept current.
part proofs/puzzle

import bitset { BitSet }
import ./board { Board }
import ./grid { Grid, SlotId, SquareId, squares_differ }
import ./history { Saved, can_restore_all }
import ./letters { Letter, Word }
import ./own_words { Changes, WordEdit }
import ./refusals { Locked, Refusal, WordRefusal }
import ./rules { squares_of }
import ./state { Edit, State }
import ./words { WordList }

// The locks aren't in the State, since undo leaves them alone and no candidate depends on them.
pub type Puzzle { now: State, earlier: List<Saved>, locked: BitSet }
  claim @now.is_right()
  claim every saved in @earlier { saved.is_right() }
  claim can_restore_all(@earlier, @now.board.value)

  // Only undo can take a letter from a locked slot, and nothing lifts a lock unasked.
  claim every pub method except [undo] { (old self).keeps_locked_letters(@now.letters) }
  claim every pub method except [lock, unlock] { identical(@locked, old @locked) }

// The grid's given letters are entered already. They can be erased, but not undone.
pub fn Puzzle.new(take grid: Grid, words: WordList) -> Puzzle {
  claim identical(result.grid(), old grid) and result.earlier.is_empty()
  claim every slot: Int { not result.locked.has(slot) }
  claim every word: Word {
    result.has_word(word) == words.has(word)
      and result.is_listed(word) == words.has(word)
      and not result.is_banned(word)
  }

  claim result.letters().size == result.grid().squares.size
  claim every at, square in result.grid().squares {
    match square {
      :given(letter) => result.letters()[at] == letter
      :block | :blank => result.letters()[at] is none
    }
  }

  claim result.now.candidates.names_first_afresh(result.now.board.value, result.now.letters)

  letters = grid.squares.map(square => if square is :given(letter) { some(letter) } else { none })
  Puzzle {
    now: State.new(Frozen.of(Board.new(grid, words)), letters),
    earlier: [],
    locked: BitSet(),
  }
}

pub fn Puzzle.grid(self) -> read Grid { @now.board.grid.value }

// Returns what's entered in each square, in reading order.
pub fn Puzzle.letters(self) -> [Letter?] {
  claim result == @now.letters

  @now.letters
}

// Returns true if it's one of the puzzle's words: the listed ones, plus those added, less those
// banned.
pub fn Puzzle.has_word(self, word: Word) -> Bool { @now.board.words.includes(word) }

pub fn Puzzle.is_banned(self, word: Word) -> Bool { @now.board.words.is_banned(word) }

pub fn Puzzle.changes(self) -> Changes {
  claim every word: Word {
    result.added.has(word) == (@has_word(word) and not @is_listed(word))
      and result.banned.has(word) == @is_banned(word)
  }

  @now.board.words.changes()
}

// Returns the locked slots, in the grid's order.
pub fn Puzzle.locks(self) -> List<SlotId> {
  claim every slot: Int {
    @locked.has(slot) == any listed in result { listed == slot }
  }

  claim every k in 1..result.size { result[k - 1] < result[k] }

  @locked.list()
}

// Returns the words that can still go in the slot, in order.
pub fn Puzzle.candidates(self, slot: SlotId) -> List<Word> {
  require slot < @grid().slots.size
  claim result.is_empty() == @is_dead_end(slot)
  claim result.all_distinct(word => word)
  claim every answers: List<Word> {
    if @is_valid_fill(answers) { result.has(answers[slot]) }
  }

  // A banned word is never offered.
  claim every word in result { @has_word(word) and not @is_banned(word) }
  claim every word: Word {
    result.has(word) == any id: Int {
      rules.has(@now.candidates.sets, slot, id)
        and rules.word_of(@now.board.value, slot, id) == word
    }
  }

  words: List<Word> = @ordered_ids(slot).map(id => @now.board.shelves[slot].word(id))
  spec board = @now.board.value
  proof rules.ids_are_own_words(board, slot)
  prove every id: Int {
    if rules.has(@now.candidates.sets, slot, id) {
      any word in words { word == rules.word_of(board, slot, id) }
    }
  }

  prove every word in words { board.shelves[slot].has(word) }
  prove every word in words { board.words.has(word) and not board.words.is_banned(word) }
  words
}

// Returns just the first few of them, which is far quicker than copying tens of thousands.
pub fn Puzzle.first_candidates(self, slot: SlotId, count: Size) -> List<Word> {
  require slot < @grid().slots.size
  claim result == @candidates(slot).first_items(count)

  @ordered_ids(slot).first_items(count).map(id => @now.board.shelves[slot].word(id))
}

fn Puzzle.ordered_ids(self, slot: SlotId) -> List<Size> {
  require slot < @grid().slots.size
  claim every id in result { id < @now.board.shelves[slot].size() }
  claim every id: Int {
    rules.has(@now.candidates.sets, slot, id) == any listed in result { listed == id }
  }

  @now.board.shelves[slot].in_order(@now.candidates.sets[slot].value)
}

pub fn Puzzle.candidate_count(self, slot: SlotId) -> Size {
  require slot < @grid().slots.size

  // Proofs don't know what BitSet.count gives, so that's supposed here, and tested. Listing
  // millions of ids just to count them would be slow.
  spec ids = @now.candidates.sets[slot]
  claim if ids.count() == ids.list().size { result == @candidates(slot).size }

  @now.candidates.sets[slot].count()
}

pub fn Puzzle.is_dead_end(self, slot: SlotId) -> Bool {
  require slot < @grid().slots.size
  claim result == rules.is_empty(@now.candidates.sets, slot)

  @now.candidates.sets[slot].first_from(0) is none
}

// Returns the slot that ran out of words first, or none if every slot has some. A dead end empties
// every slot that's connected to it, so this is the one to show to the user.
pub fn Puzzle.first_dead_end(self) -> SlotId? {
  // The claims of `new`, `enter`, `erase` and `undo` say which slot this is.
  claim result == @now.candidates.first_dead_end
  claim if result is some(slot) { @is_dead_end(slot) }
  claim if result is none {
    every slot in 0..@grid().slots.size { not @is_dead_end(slot) }
  }

  // Nobody is told to give up on a grid that can still be filled.
  claim if result is not none {
    every answers: List<Word> { not @is_valid_fill(answers) }
  }

  if @now.candidates.first_dead_end is some(slot) {
    proof rules.ids_are_own_words(@now.board.value, slot)
  }

  @now.candidates.first_dead_end
}

// Puts a letter in a square, in place of any that's there. Rows and columns count from 0.
pub fn Puzzle.enter(edit self, row: Int, column: Int, letter: Letter) fails Refusal | Locked {
  spec square = row * (old @grid()).width + column
  claim succeeds
    == (is_open(@grid(), row, column) and not (old self).is_locked_against(square, letter))
  claim if succeeds { @is_step_from(old self, square, letter) }
  claim if fails { identical(self, old self) }

  @write_square(open_square(@grid(), row, column), letter)
}

pub fn Puzzle.erase(edit self, row: Int, column: Int) fails Refusal | Locked {
  spec square = row * (old @grid()).width + column
  claim succeeds
    == (is_open(@grid(), row, column) and not (old self).is_locked_against(square, none))
  claim if succeeds { @is_step_from(old self, square, none) }
  claim if fails { identical(self, old self) }

  @write_square(open_square(@grid(), row, column), none)
}

// Writes the word in the slot, over any letters that are there. Returns true if it wasn't one of
// the puzzle's words, and so has been added.
pub fn Puzzle.place(edit self, slot: SlotId, word: Word) -> ignorable Bool
    fails WordRefusal | Locked {
  require slot < @grid().slots.size
  spec squares = (old @grid()).slots[slot].squares
  claim fails
    == (word.size != squares.size or (old self).is_banned(word) or any position, square in squares {
      (old self).is_locked_against(square, word.get(position))
    })

  claim if fails { identical(self, old self) }
  claim if succeeds {
    @is_whole_step_from(old self) and @letters().size == (old self).letters().size
  }

  claim if succeeds {
    every position, square in squares { @letters().get(square) == some(word.get(position)) }
  }

  claim if succeeds {
    every square, content in (old self).letters() {
      squares.has(square) or @letters()[square] == content
    }
  }

  // Nothing else is added, even if a crossing slot is completed.
  claim if succeeds {
    result == not (old self).has_word(word)
      and result == not @has_words_of(old self)
      and every other: Word {
        @has_word(other) == ((old self).has_word(other) or other == word)
          and @is_banned(other) == (old self).is_banned(other)
      }
  }

  if word.is_empty() { fail WordRefusal.no_letters }
  if word.size != @grid().slots[slot].squares.size { fail WordRefusal.wrong_length }
  if @is_banned(word) { fail WordRefusal.banned }

  var letters = @now.letters
  proof squares_differ(@grid(), slot)
  for position, square in @grid().slots[slot].squares { letters[square] = word[position] }
  is_new = not @has_word(word)
  @try_step(Edit { letters, word_edit: if is_new { :add(word) } else { none } })
  is_new
}

// Empties the slot's squares, except those of a crossing slot that has a letter in every square.
pub fn Puzzle.clear(edit self, slot: SlotId) fails Locked {
  require slot < @grid().slots.size
  claim fails == any square in squares_of(@now.board.value, slot) {
    (old self).is_locked_against(square, none) and not (old self).is_in_full_crossing(slot, square)
  }

  claim if fails { identical(self, old self) }
  claim if succeeds { @is_whole_step_from(old self) and @has_words_of(old self) }
  claim @letters().size == (old self).letters().size
  claim if succeeds {
    every square, content in (old self).letters() {
      is_emptied = squares_of(@now.board.value, slot).has(square)
        and not (old self).is_in_full_crossing(slot, square)
      @letters()[square] == if is_emptied { none } else { content }
    }
  }

  @empty_squares(@grid().slots[slot].squares.filter(square => not @has_full_crossing(slot, square)))
}

// Empties all of the slot's squares.
pub fn Puzzle.clear_all(edit self, slot: SlotId) fails Locked {
  require slot < @grid().slots.size
  claim fails == any square in squares_of(@now.board.value, slot) {
    (old self).is_locked_against(square, none)
  }

  claim if fails { identical(self, old self) }
  claim if succeeds { @is_whole_step_from(old self) and @has_words_of(old self) }
  claim @letters().size == (old self).letters().size
  claim if succeeds {
    every square, content in (old self).letters() {
      @letters()[square]
        == if squares_of(@now.board.value, slot).has(square) { none } else { content }
    }
  }

  @empty_squares(@grid().slots[slot].squares)
}

// Makes it one of the puzzle's words, and lifts any ban on it. No slot need have its length.
pub fn Puzzle.add(edit self, word: Word) fails WordRefusal {
  claim fails == word.is_empty()
  claim if fails { identical(self, old self) }
  claim if succeeds {
    @is_whole_step_from(old self) and @letters() == (old self).letters()
  }

  claim if succeeds { @has_words_of(old self) == (old self).has_word(word) }
  claim if succeeds {
    every other: Word {
      @has_word(other) == ((old self).has_word(other) or other == word)
        and @is_banned(other) == ((old self).is_banned(other) and other != word)
    }
  }

  if word.is_empty() { fail WordRefusal.no_letters }
  word_edit: WordEdit? = if @has_word(word) { none } else { :add(word) }
  @take_step(Edit { letters: @now.letters, word_edit })
}

// Takes the word out of the puzzle's words, even if it's in the grid. It needn't be one of them.
pub fn Puzzle.ban(edit self, word: Word) fails WordRefusal {
  claim fails == word.is_empty()
  claim if fails { identical(self, old self) }
  claim if succeeds {
    @is_whole_step_from(old self) and @letters() == (old self).letters()
  }

  claim if succeeds { @has_words_of(old self) == (old self).is_banned(word) }
  claim if succeeds {
    every other: Word {
      @has_word(other) == ((old self).has_word(other) and other != word)
        and @is_banned(other) == ((old self).is_banned(other) or other == word)
    }
  }

  if word.is_empty() { fail WordRefusal.no_letters }
  word_edit: WordEdit? = if @is_banned(word) { none } else { :ban(word) }
  @take_step(Edit { letters: @now.letters, word_edit })
}

// Takes back the latest edit that wasn't refused. Returns false if there's none. A lock doesn't
// stop it, and goes on to guard whichever letters its slot then has.
pub fn Puzzle.undo(edit self) -> Bool {
  claim result == not (old @earlier).is_empty()
  claim if result {
    latest = (old self).history()[@earlier.size]
    identical(@history() + [latest], (old self).history()) and @now.is_same_as(latest)
  } else {
    identical(self, old self)
  }

  saved = @earlier.pop() else return false
  @now = saved.restore(@now.board)
  true
}

// Makes the slot keep its letters, whether or not it's full. This isn't a step for undo.
pub fn Puzzle.lock(edit self, slot: SlotId) {
  require slot < @grid().slots.size
  claim every other: Int {
    @locked.has(other) == ((old @locked).has(other) or other == slot)
  }

  claim identical(self, Puzzle { ..old self, locked: @locked })

  @locked.add(slot)
}

pub fn Puzzle.unlock(edit self, slot: SlotId) {
  require slot < @grid().slots.size
  claim every other: Int {
    @locked.has(other) == ((old @locked).has(other) and other != slot)
  }

  claim identical(self, Puzzle { ..old self, locked: @locked })

  @locked.remove(slot)
}

fn open_square(grid: Grid, row: Int, column: Int) -> SquareId {
  square = grid.square_at(row, column) else fail Refusal.off_grid
  if grid.squares[square] is :block { fail Refusal.block }
  square
}

fn Puzzle.has_full_crossing(self, slot: SlotId, square: SquareId) -> Bool {
  claim result == @is_in_full_crossing(slot, square)

  grid = @grid()
  grid.places[square].any(place => {
    place.slot != slot and grid.slots[place.slot].squares.all(at => @now.letters[at] is not none)
  })
}

fn Puzzle.write_square(edit self, square: SquareId, content: Letter?) {
  claim fails == (old self).is_locked_against(square, content)
  claim if succeeds { @is_step_from(old self, square, content) } else { identical(self, old self) }

  var letters = @now.letters
  letters[square] = content
  @try_step(Edit { letters, square })
}

fn Puzzle.empty_squares(edit self, squares: [SquareId]) {
  claim fails == any square in squares { (old self).is_locked_against(square, none) }
  claim if fails { identical(self, old self) }
  claim if succeeds { @is_whole_step_from(old self) and @has_words_of(old self) }
  claim @letters().size == (old self).letters().size
  claim if succeeds {
    every square, content in (old self).letters() {
      @letters()[square] == if squares.has(square) { none } else { content }
    }
  }

  var letters = @now.letters
  for square in squares { letters[square] = none }
  @try_step(Edit { letters })
}

// Takes the step, unless a lock refuses it.
fn Puzzle.try_step(edit self, take change: Edit) fails Locked {
  proved require @now.fits(change)
  claim succeeds == (old self).keeps_locked_letters(old change.letters)
  claim if succeeds {
    @follows(old self) and @now.is_after(old @now, old change)
  } else {
    identical(self, old self)
  }

  @check_locks(change.letters)
  @take_step(change)
}

// Every edit ends here. One that changes nothing is still a step, so that a caller can pair each
// edit with an undo. Adds and bans skip `try_step`, since they leave the letters alone.
fn Puzzle.take_step(edit self, take change: Edit) {
  proved require @now.fits(change) and @keeps_locked_letters(change.letters)
  claim @follows(old self) and @now.is_after(old @now, old change)

  reversal = change.word_edit.map(it => @now.board.words.reversal_of(it))
  next = @now.after(change)
  @earlier.push(Saved.of(replace(edit @now, next), reversal))
}

// Fails if having these letters in place of the present ones would cost a locked slot a letter.
fn Puzzle.check_locks(self, letters: [Letter?]) {
  claim succeeds == @keeps_locked_letters(letters)
  claim if fails Locked { slot, .. } {
    @locked.has(slot) and @would_lose_letter(slot, letters) and every earlier in 0..slot {
      not (@locked.has(earlier) and @would_lose_letter(earlier, letters))
    }
  }

  slots = @grid().slots
  for slot in @locks() {
    if slots[slot].squares.any(at => @now.letters[at] is some(kept) and letters[at] != kept) {
      fail Locked { slot, name: slots[slot].name() }
    }
  }
}
