// A puzzle's own words: the listed ones, less those banned.
//
// The list and its index are shared and never change, so a version of these is small.
import bitset { BitSet }
import ./letters { Word }
import ./words { Shelf, WordList }

// A puzzle's words of one length. A listed word keeps its id, even while it's banned.
pub type OwnShelf {
  pub readonly listed: Frozen<Shelf>,
  // These needn't be listed.
  pub readonly banned: List<Word> = [],
  pub readonly banned_ids: BitSet = BitSet.new(),
}
  claim every id: Int {
    @banned_ids.has(id) == (0 <= id < @listed.words.size and @banned.has(@listed.words[id]))
  }

pub fn OwnShelf.length(self) -> Size { @listed.length }

// The ids are below this.
pub fn OwnShelf.size(self) -> Size { @listed.words.size }

pub fn OwnShelf.word(self, id: Size) -> read Word {
  require id < @size()

  @listed.words[id]
}

pub spec fn OwnShelf.has(self, word: Word) -> Bool {
  @listed.words.has(word) and not @banned.has(word)
}

// Returns the ids of all the words that aren't banned.
pub fn OwnShelf.all(self) -> BitSet { @banned_ids.complement(@size()) }

fn OwnShelf.ban(edit self, word: Word) {
  @banned.push_unique(word)
  if @listed.find(word) is some(id) { @banned_ids.add(id) }
}

pub type OwnWords { shelves: Map<Size, Frozen<OwnShelf>> }
  claim every length, shelf in @shelves { shelf.length() == length }

pub spec fn OwnWords.has(self, word: Word) -> Bool {
  @shelves.get(word.size) is some(shelf) and shelf.has(word)
}

pub fn OwnWords.is_banned(self, word: Word) -> Bool {
  @shelves.get(word.size) is some(shelf) and shelf.banned.has(word)
}

pub fn OwnWords.new(list: WordList) -> OwnWords {
  claim every word: Word {
    result.has(word) == list.has(word) and not result.is_banned(word)
  }

  var shelves = Map<Size, Frozen<OwnShelf>>()
  for length in list.lengths() {
    shelves[length] = Frozen.of(OwnShelf { listed: list.shelf(length) })
  }

  OwnWords { shelves }
}

// Returns the words of this length, of which there may be none.
pub fn OwnWords.shelf(self, length: Size) -> Frozen<OwnShelf> {
  claim result.length() == length
  claim every word: Word { result.has(word) == (word.size == length and @has(word)) }

  @shelves.get(length) else Frozen.of(OwnShelf { listed: WordList.of([]).shelf(length) })
}

pub fn OwnWords.after_banning(self, word: Word) -> OwnWords {
  claim every other: Word {
    result.has(other) == (@has(other) and other != word)
      and result.is_banned(other) == (@is_banned(other) or other == word)
  }

  var shelves = @shelves, shelf = @shelf(word.size).value
  shelf.ban(word)
  shelves[word.size] = Frozen.of(shelf)
  OwnWords { shelves }
}
