// A puzzle's own words: the listed ones, plus those added, less those banned.
//
// The list and its index are shared and never change. An add or a ban can be reversed exactly, so
// the history needn't keep earlier versions of the rest.
import ./letters { Word }
import ./own_shelf { OwnShelf, Standing, same_words_make_same_shelf }
import ./words { Shelf, WordList }

// There's a shelf for each length of which a word is listed, added or banned.
//
// They're in a List, where a WordList has a Map, because undo has to give back identical words. A
// List that gains and then loses its last item is identical to what it was, and a Map isn't.
pub type OwnWords { shelves: List<Frozen<OwnShelf>> }
  claim @shelves.all_distinct(shelf => shelf.length())

fn OwnWords.position_of(self, length: Size) -> Size? {
  @shelves.find_where(shelf => shelf.length() == length)
}

fn OwnWords.stored_shelf(self, length: Size) -> read Frozen<OwnShelf>? {
  @shelves[try @position_of(length)]
}

pub spec fn OwnWords.has(self, word: Word) -> Bool {
  @stored_shelf(word.size) is some(shelf) and shelf.has(word)
}

pub spec fn OwnWords.is_listed(self, word: Word) -> Bool {
  @stored_shelf(word.size) is some(shelf) and shelf.listed.words.has(word)
}

pub fn OwnWords.includes(self, word: Word) -> Bool {
  claim result == @has(word)

  shelf = @stored_shelf(word.size) else return false
  (shelf.listed.find(word) is not none or shelf.added.words.has(word))
    and not shelf.banned.has(word)
}

pub fn OwnWords.is_banned(self, word: Word) -> Bool {
  @stored_shelf(word.size) is some(shelf) and shelf.banned.has(word)
}

pub fn OwnWords.new(list: WordList) -> OwnWords {
  claim every word: Word {
    result.has(word) == list.has(word)
      and result.is_listed(word) == list.has(word)
      and not result.is_banned(word)
  }

  OwnWords { shelves: list.lengths().map(length => Frozen.of(OwnShelf.new(list.shelf(length)))) }
}

// Returns the words of this length, of which there may be none.
pub fn OwnWords.shelf_or_empty(self, length: Size) -> Frozen<OwnShelf> {
  claim result.length() == length
  claim every word: Word { result.has(word) == (word.size == length and @has(word)) }

  @stored_shelf(length) else Frozen.of(OwnShelf.new(Frozen.of(Shelf.new(length, []))))
}

// How a puzzle's words differ from its list. Each of these is in order.
pub data Changes {
  added: List<Word>,   // the puzzle's words that aren't listed
  banned: List<Word>,  // whether they were listed, added or neither
}

pub fn OwnWords.changes(self) -> Changes {
  claim every word: Word {
    result.added.has(word) == (@has(word) and not @is_listed(word))
      and result.banned.has(word) == @is_banned(word)
  }

  var added = List<Word>(), banned = List<Word>()
  for at, shelf in @shelves {
    invariant every word: Word {
      is_done = @position_of(word.size) is some(found) and found < at
      added.has(word) == (is_done and @has(word) and not @is_listed(word))
        and banned.has(word) == (is_done and @is_banned(word))
    }

    added.extend(shelf.added.words)
    banned.extend(shelf.banned)
  }

  Changes { added: added.sorted(), banned: banned.sorted() }
}

pub type WordEdit = add(Word) | ban(Word)

pub fn WordEdit.word(self) -> read Word {
  match self {
    :add(word) | :ban(word) => word
  }
}

// The edit would make a difference to these words.
pub spec fn OwnWords.is_changed_by(self, word_edit: WordEdit) -> Bool {
  match word_edit {
    :add(word) => not @has(word)
    :ban(word) => not @is_banned(word)
  }
}

// These are the `former` words with the edit made, and no other change.
pub spec fn OwnWords.is_after(self, former: OwnWords, word_edit: WordEdit) -> Bool {
  every word: Word {
    @is_listed(word) == former.is_listed(word)
      and if word == word_edit.word() {
        @has(word) == (word_edit is :add(_)) and @is_banned(word) == (word_edit is :ban(_))
      } else {
        @has(word) == former.has(word) and @is_banned(word) == former.is_banned(word)
      }
  }
}

pub fn OwnWords.after(self, word_edit: WordEdit) -> OwnWords {
  claim result.is_after(self, word_edit) and result.reverses_to(self, @reversal_of(word_edit))

  word = word_edit.word()
  shelf = @shelf_or_empty(word.size)
  standing: Standing = match word_edit {
    :add(_) => if shelf.listed.find(word) is none { :added } else { :as_listed }
    :ban(_) => :banned
  }

  @with_shelf(shelf.with_standing(word, standing))
}

// Puts the shelf in place of the one of its length, or last if there's none.
fn OwnWords.with_shelf(self, take shelf: OwnShelf) -> OwnWords {
  var shelves = copy @shelves
  match @position_of(shelf.length()) {
    some(at) => shelves[at] = Frozen.of(shelf)
    none => shelves.push(Frozen.of(shelf))
  }

  OwnWords { shelves }
}

// What it takes to reverse an add or a ban, which is all that the history keeps of one.
pub type Reversal =
  // The word's shelf was there already, and this is how the word stood on it.
  | put_back(word: Word, standing: Standing)
  // The word was the first of its length, so it got a new shelf, which went last.
  | drop_last_shelf

// Returns the way back to these words, once the edit has been made to them.
pub fn OwnWords.reversal_of(self, word_edit: WordEdit) -> Reversal {
  word = word_edit.word()
  shelf = @stored_shelf(word.size) else return :drop_last_shelf
  :put_back(word, shelf.standing(word))
}

// Works out the `former` words again.
internal fn OwnWords.reversed(self, reversal: Reversal, former: ProofOnly<OwnWords>) -> OwnWords {
  proved require @reverses_to(former, reversal)
  claim identical(result, former)

  match reversal {
    :put_back(word, standing) => {
      shelf = @shelf_or_empty(word.size).with_standing(word, standing)
      proof same_words_make_same_shelf(shelf, former.shelf_or_empty(word.size).value)
      @with_shelf(shelf)
    }
    :drop_last_shelf => OwnWords { shelves: @shelves[..@shelves.size - 1] }
  }
}

// These differ from the `former` words in just the way that the reversal takes back.
pub spec fn OwnWords.reverses_to(self, former: OwnWords, reversal: Reversal) -> Bool {
  :put_back(word, standing) = reversal
    else return @shelves.size > 0 and identical(@shelves[..@shelves.size - 1], former.shelves)

  at = former.position_of(word.size) else return false
  shelf = @shelves.get(at) else return false
  earlier = former.shelves[at]
  standing == earlier.standing(word)
    and identical(@shelves, former.shelves.with_item_at(at, shelf))
    and identical(shelf.listed, earlier.listed)
    and every other: Word {
      other == word
        or (shelf.added.words.has(other) == earlier.added.words.has(other)
          and shelf.banned.has(other) == earlier.banned.has(other))
    }
}
