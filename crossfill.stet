// Tracks which words still fit each slot of a crossword, as letters are entered and erased.
//
// This is all that other projects see. Start from Puzzle, which is made of a Grid and a WordList.
pub module

import ./src/grid
import ./src/letters
import ./src/own_words
import ./src/puzzle
import ./src/refusals
import ./src/word_lines
import ./src/words

pub type Puzzle = puzzle.Puzzle
pub type Refusal = refusals.Refusal
pub type WordRefusal = refusals.WordRefusal
pub type Locked = refusals.Locked
pub type Changes = own_words.Changes

pub type Grid = grid.Grid
pub type GridError = grid.GridError
pub type Square = grid.Square
pub type SquareId = grid.SquareId
pub type Slot = grid.Slot
pub type SlotId = grid.SlotId
pub type Direction = grid.Direction
pub type Place = grid.Place

pub type WordList = words.WordList
pub type BadWord = word_lines.BadWord

pub type Letter = letters.Letter
pub type Word = letters.Word

// Returns the word as text, in upper case.
pub fn spell(word: [Letter]) -> Text { letters.spell(word) }

// Reads a word or a phrase exactly as a line of a word list is read. A blank line has no letters.
pub fn parse_word(line: Str) -> Word fails BadWord { word_lines.read_word(line, 1) }
