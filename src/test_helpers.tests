// What the tests of several modules share.
import ./board { Board }
import ./grid { Grid }
import ./letters { Letter, Word, spell }
import ./puzzle { Puzzle }
import ./words { WordList }

// Returns the words of this length that the text lists.
pub fn listed(text: Str, length: Size) -> List<Text> {
  WordList.parse(text).shelf(length).words.map(word => spell(word))
}

pub fn letter_of(char: Char) -> Letter { Letter.of(char) else panic("it's a letter") }

pub fn word_of(text: Str) -> Word { text.char_list().map(letter_of) }

// Takes rows that are separated by slashes, and words that are separated by spaces.
pub fn board_of(rows: Str, words: Str = "") -> Board {
  Board.new(Grid.parse(rows.replace("/", "\n")), WordList.parse(words.replace(" ", "\n")))
}

// Returns each slot's candidates.
pub fn spelled(puzzle: Puzzle) -> List<List<Text>> {
  List.filled_by(puzzle.grid().slots.size, slot => puzzle.candidates(slot).map(word => spell(word)))
}
