// The user's word list, indexed by length, and by the letter at each position.
import bitset { BitSet }
import ./letters { Letter, Word, characters }

// All the words of one length, in order. A word's id is its position here, so a set of words is a
// BitSet, and the sets can be compared 64 words at a time.
pub type Shelf {
  pub readonly length: Size,
  pub readonly words: List<Word>,
  // For each position, and each letter that occurs there, the words that have it there.
  pub readonly columns: List<Map<Letter, BitSet>>,
}

fn Shelf.new(length: Size, take words: List<Word>) -> Shelf {
  // A word that's listed twice gets one id, or it could be the answer in two slots.
  words.sort()
  words.dedup()
  var columns = List<Map<Letter, BitSet>>()
  for position in 0..length { columns.push(index_column(words, position)) }
  Shelf { length, words, columns }
}

fn index_column(words: [Word], position: Size) -> Map<Letter, BitSet> {
  var column = Map<Letter, BitSet>()
  for id, word in words { column.get_or_insert(word[position], BitSet.new()).add(id) }
  column
}

// Returns the ids of all the words.
pub fn Shelf.all(self) -> BitSet { BitSet.new().complement(@words.size) }

// Any number of puzzles can share one of these, without copying its words.
pub type WordList { shelves: Map<Size, Frozen<Shelf>> }

pub fn WordList.of(words: [Word]) -> WordList {
  var by_length = Map<Size, List<Word>>(), shelves = Map<Size, Frozen<Shelf>>()
  for word in words { by_length.get_or_insert(word.size, []).push(word) }
  for length, group in by_length { shelves[length] = Frozen.of(Shelf.new(length, group)) }
  WordList { shelves }
}

// Returns the words of this length, of which there may be none.
pub fn WordList.shelf(self, length: Size) -> Frozen<Shelf> {
  @shelves.get(length) else Frozen.of(Shelf.new(length, []))
}

pub data BadWord { line: Int, char: Char }

pub BadWord is Shown {
  fn text(self) -> Text { "line {@line}: '{@char}' can't be part of a word" }
}

// Reads a word or a phrase from each line, as it would be written in a grid: in upper case, and
// with no spaces or joining punctuation. Many lists give a score after a semicolon, which is
// ignored.
pub fn WordList.parse(text: Str) -> WordList {
  var words = List<Word>()
  for index, line in text.lines() {
    var word = Word()
    for char in characters(line.cut(';').0.trim()) {
      if Letter.of(char) is some(letter) {
        word.push(letter)
      } else if not is_left_out(char) {
        // Dropping this could invent a word, as in making ATT of AT&T.
        fail BadWord { line: index + 1, char }
      }
    }

    if not word.is_empty() { words.push(word) }
  }

  WordList.of(words)
}

fn is_left_out(char: Char) -> Bool { char is ' ' | '-' | '\'' | '’' | '.' | ',' | '!' | '?' }
