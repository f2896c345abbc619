// The user's word list, indexed by length, and by the letter at each position.
import bitset { BitSet }
import ./letters { Letter, Word }
import ./word_lines { BadWord, entry_of, is_readable, letters_of, read_word }

// All the words of one length, in order. A word's id is its position here, so a set of words is a
// BitSet, and the sets can be compared 64 words at a time.
pub type Shelf {
  pub readonly length: Size,
  pub readonly words: List<Word>,
  // For each position, and each letter that occurs there, the words that have it there.
  pub readonly columns: List<Map<Letter, BitSet>>,
}
  claim @columns.size == @length
  claim every word in @words { word.size == @length }
  claim @words.all_distinct(word => word)
  claim every position in 0..@length { is_index(@columns[position], @words, position) }

  // So two shelves that have the same words are the same in every way.
  claim are_in_order(@words) and identical(@columns, index_columns(@words, @length))

pub spec fn are_in_order(words: [Word]) -> Bool { words.strictly_sorted((a, b) => a < b) }

// Each word is in the set for its letter at this position, and in no other.
pub spec fn is_index(column: Map<Letter, BitSet>, words: [Word], position: Int) -> Bool {
  (every id in 0..words.size {
    0 <= position < words[id].size and column.get(words[id][position]) is some(set) and set.has(id)
  })
    and every letter, set in column {
      every id: Int {
        if set.has(id) { 0 <= id < words.size and words[id].get(position) == letter }
      }
    }
}

pub fn Shelf.new(length: Size, listed: [Word]) -> Shelf {
  proved require every word in listed { word.size == length }
  claim result.length == length
  claim every word: Word { result.words.has(word) == listed.has(word) }

  // A word that's listed twice gets one id, or it could be the answer in two slots.
  words = Set.of(listed).keys().sorted()
  proof permutation_distinct(Set.of(listed).keys(), words, word => word)
  proof words_have_an_order(Set.of(listed).keys())
  Shelf { length, columns: index_columns(words, length), words }
}

proof fn words_have_an_order(words: [Word]) { claim is_strict_weak_order(words, (a, b) => a < b) }

fn index_columns(words: [Word], length: Size) -> List<Map<Letter, BitSet>> {
  claim result.size == length
  claim every position in 0..length { is_index(result[position], words, position) }

  var columns = List<Map<Letter, BitSet>>()
  for position in 0..length {
    invariant columns.size == position

    columns.push(index_column(words, position))
  }

  columns
}

fn index_column(words: [Word], position: Size) -> Map<Letter, BitSet> {
  claim is_index(result, words, position)

  var column = Map<Letter, BitSet>()
  for id, word in words {
    invariant is_index(column, words[..id], position)

    column.get_or_insert(word[position], BitSet.new()).add(id)
  }

  column
}

// Returns the ids of all the words.
pub fn Shelf.all(self) -> BitSet { BitSet.new().complement(@words.size) }

// Returns the word's id, or none if it isn't here.
pub fn Shelf.find(self, word: Word) -> Size? {
  require word.size == @length
  claim if result is some(id) { @words.get(id) == word } else { not @words.has(word) }

  var ids = @all()
  for position, letter in word {
    invariant every id: Int {
      ids.has(id)
        == (0 <= id < @words.size and every done in 0..position { @words[id][done] == word[done] })
    }

    ids.retain_all(try @columns[position].get(letter))
  }

  ids.first_from(0)
}

// Any number of puzzles can share one of these, without copying its words.
pub type WordList { shelves: Map<Size, Frozen<Shelf>> }
  claim every length, shelf in @shelves { shelf.length == length }

pub spec fn WordList.has(self, word: Word) -> Bool {
  @shelves.get(word.size) is some(shelf) and shelf.words.has(word)
}

pub fn WordList.of(words: [Word]) -> WordList {
  claim every word: Word { result.has(word) == words.has(word) }

  var by_length = Map<Size, List<Word>>(), shelves = Map<Size, Frozen<Shelf>>()
  for at, word in words {
    invariant every length, group in by_length {
      every member in group { member.size == length }
    }

    invariant every other: Word {
      words[..at].has(other) == (by_length.get(other.size) is some(group) and group.has(other))
    }

    by_length.get_or_insert(word.size, []).push(word)
  }

  for length, group in by_length {
    invariant every size, shelf in shelves { shelf.length == size }
    invariant every other: Word {
      (shelves.get(other.size) is some(shelf) and shelf.words.has(other))
        == (words.has(other) and not _rest.has(other.size))
    }

    shelves[length] = Frozen.of(Shelf.new(length, group))
  }

  WordList { shelves }
}

// Returns each length that a word has.
internal fn WordList.lengths(self) -> List<Size> {
  claim every word: Word {
    if @has(word) { result.has(word.size) }
  }

  claim result.all_distinct(length => length)

  @shelves.keys()
}

// Returns the words of this length, of which there may be none.
internal fn WordList.shelf(self, length: Size) -> Frozen<Shelf> {
  claim result.length == length
  claim every word: Word {
    result.words.has(word) == (word.size == length and @has(word))
  }

  @shelves.get(length) else Frozen.of(Shelf.new(length, []))
}

// Reads a word or a phrase from each line, as it would be written in a grid: in upper case, and
// with no spaces or joining punctuation. A semicolon and a score may follow it, and then a second
// semicolon and a note. Both are ignored. A score is refused if it has a letter other than a digit,
// and so is a line with no semicolon that ends in a number which may be a score.
pub fn WordList.parse(text: Str) -> WordList fails BadWord {
  // Every line's word is in the list, and no other word is.
  claim if succeeds {
    every word: Word { result.has(word) == is_listed(text.lines(), word) }
  }

  claim succeeds == every line in text.lines() { is_readable(line) }

  var words = List<Word>()
  lines = text.lines()
  for index, line in lines {
    invariant every other: Word { words.has(other) == is_listed(lines[..index], other) }
    invariant every earlier in lines[..index] { is_readable(earlier) }

    word = read_word(line, index + 1)
    if not word.is_empty() { words.push(word) }
  }

  WordList.of(words)
}

spec fn is_listed(lines: [Str], word: [Letter]) -> Bool {
  word.size > 0 and any line in lines { letters_of(entry_of(line)) == word }
}
