// What both kinds of random play use: small random puzzles, and the steps to take in them.
import random
import ../grid { Grid }
import ../puzzle { Puzzle }
import ../test_helpers { letter_of, word_of }
import ../words { WordList }
import ./model { Model, Move }

// With walls, every third column is all blocks, which cuts the grid into parts.
pub data World { width: Int, height: Int, alphabet: Int, most_words: Int, has_walls: Bool = false }

pub const tiny = World { width: 3, height: 3, alphabet: 3, most_words: 30 }
pub const strip = World { width: 5, height: 2, alphabet: 2, most_words: 30 }

// This has up to four parts, which compete for a few words.
pub const islands = World { width: 11, height: 2, alphabet: 4, most_words: 16, has_walls: true }

// This has over 64 words of a length, so its sets take more than one machine word.
pub const wordy = World { width: 4, height: 3, alphabet: 6, most_words: 400 }

pub fn World.letter(self, edit rng: random.Rng) -> u8 { u8('A' + rng.below(@alphabet)) }

pub fn World.model(self, edit rng: random.Rng) -> Model {
  var squares = List<u8>(), words = List<Text>()
  for square in 0..@width * @height {
    is_block = rng.chance(0.2) or (@has_walls and square % @width % 3 == 2)
    squares.push(if is_block { '#' } else if rng.chance(0.05) { @letter(edit rng) } else { '.' })
  }

  longest = if @has_walls { @height } else { max(@width, @height) }
  for _ in 0..rng.between(@most_words / 3, @most_words) {
    var word = ""
    for _ in 0..2 + rng.below(longest - 1) { word.push_char(Char(@letter(edit rng))) }
    words.push(word)
  }

  Model { width: @width, squares, words, listed: words }
}

// The word is a candidate, a banned word, or random letters, which may be of any length.
pub fn World.word_move(self, edit rng: random.Rng, model: Model, candidates: [List<Text>]) -> Move {
  slots = model.slots()
  slot = rng.below(slots.size)
  var made_up = ""
  for _ in 0..if rng.chance(0.85) { slots[slot].size } else { rng.below(6) } {
    made_up.push_char(Char(@letter(edit rng)))
  }

  known = if rng.chance(0.7) { candidates[slot] } else { model.banned.keys() }
  word = if known.is_empty() or rng.chance(0.4) { made_up } else { known[rng.below(known.size)] }
  match rng.below(10) {
    0 => :clear(slot)
    1 => :clear_all(slot)
    2..=4 => :add(word)
    5 | 6 => :ban(word)
    else => :place(slot, word)
  }
}

pub fn puzzle_of(model: Model) -> Puzzle {
  rows = model.squares.chunks(model.width).map(row => row.utf8_lossy())
  Puzzle.new(Grid.parse(rows.join("\n")), WordList.parse(model.words.join("\n")))
}

// Any command that changes a puzzle, apart from locking and unlocking.
pub type Step = make(Move) | undo

// Returns false for an undo that had nothing to take back.
pub fn take_step(edit puzzle: Puzzle, step: Step) -> ignorable Bool {
  :make(move) = step else return puzzle.undo()
  match move {
    :enter(row, column, letter) => puzzle.enter(row, column, letter_of(Char(letter)))
    :erase(row, column) => puzzle.erase(row, column)
    :place(slot, word) => puzzle.place(slot, word_of(word))
    :clear(slot) => puzzle.clear(slot)
    :clear_all(slot) => puzzle.clear_all(slot)
    :add(word) => puzzle.add(word_of(word))
    :ban(word) => puzzle.ban(word_of(word))
  }

  true
}
