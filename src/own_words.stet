// A puzzle's own words: the listed ones, plus those added, less those banned.
//
// The list and its index are shared and never change, so a version of these is small.
import bitset { BitSet }
import ./letters { Word }
import ./words { Shelf, WordList }

// A puzzle's words of one length. A listed word keeps its id, even while it's banned. An added
// word's id is `first_added` more than it is on its own shelf, and changes as words come and go.
pub type OwnShelf {
  pub readonly listed: Frozen<Shelf>,
  pub readonly added: Frozen<Shelf>,
  // These needn't be listed.
  pub readonly banned: List<Word> = [],
  pub readonly banned_ids: BitSet = BitSet.new(),
}
  claim @added.length == @listed.length
  claim every word in @added.words { not @listed.words.has(word) and not @banned.has(word) }
  claim every word in @banned { word.size == @listed.length }
  claim every id: Int {
    @banned_ids.has(id) == (0 <= id < @listed.words.size and @banned.has(@listed.words[id]))
  }

fn OwnShelf.new(take listed: Frozen<Shelf>) -> OwnShelf {
  claim identical(result.listed, old listed)
  claim result.added.words.is_empty() and result.banned.is_empty()

  OwnShelf { added: Frozen.of(Shelf.new(listed.length, [])), listed }
}

pub fn OwnShelf.length(self) -> Size { @listed.length }

pub fn OwnShelf.first_added(self) -> Size { @listed.words.size }

// The ids are below this.
pub fn OwnShelf.size(self) -> Size { @first_added() + @added.words.size }

pub fn OwnShelf.word(self, id: Size) -> read Word {
  require id < @size()

  if id < @first_added() { @listed.words[id] } else { @added.words[id - @first_added()] }
}

pub spec fn OwnShelf.has(self, word: Word) -> Bool {
  (@listed.words.has(word) or @added.words.has(word)) and not @banned.has(word)
}

// Returns the ids of all the words that aren't banned.
pub fn OwnShelf.all(self) -> BitSet { @banned_ids.complement(@size()) }

// Turns a set from the index of the added words into ids of this shelf.
pub fn OwnShelf.ids_of_added(self, words: BitSet) -> BitSet {
  claim every id: Int {
    result.has(id) == (id >= @first_added() and words.has(id - @first_added()))
  }

  var ids = BitSet.new()
  for id in words.iter() {
    invariant every other: Size {
      ids.has(other)
        == (other >= @first_added()
          and words.has(other - @first_added())
          and not _rest.has(other - @first_added()))
    }

    ids.add(@first_added() + id)
  }

  ids
}

// This is far quicker than making those ids, since their set is as large as the list's.
pub fn OwnShelf.has_any_added(self, ids: BitSet, words: BitSet) -> Bool {
  claim result == any id: Int {
    ids.has(id) and id >= @first_added() and words.has(id - @first_added())
  }

  for id in words.iter() {
    invariant every other: Size {
      if other >= @first_added() and ids.has(other) and words.has(other - @first_added()) {
        _rest.has(other - @first_added())
      }
    }

    if ids.has(@first_added() + id) { return true }
  }

  false
}

// Lists the ids in the order of their words.
pub fn OwnShelf.in_order(self, ids: BitSet) -> List<Size> {
  claim every id: Size { result.has(id) == ids.has(id) }
  claim result.all_distinct(id => id) and result.size == ids.list().size

  all = ids.list()
  listed_count = all.partition_point(id => id < @first_added())
  if listed_count == all.size { return all }

  // Both kinds are in order already, so they only need merging.
  var merged = List<Size>(), done: Size = 0
  merged.reserve(all.size)
  for at in listed_count..all.size {
    invariant done <= listed_count
    invariant is_permutation(merged, all[..done] + all[listed_count..at])

    added = all[at]
    end = done + all[done..listed_count].partition_point(id => @word(id) < @word(added))
    merged.extend(all[done..end])
    merged.push(added)
    done = end
  }

  merged.extend(all[done..listed_count])
  prove is_permutation(merged, all)
  proof permutation_distinct(all, merged, id => id)
  merged
}

fn OwnShelf.add(edit self, word: Word) {
  @banned.retain(other => other != word)
  if @listed.find(word) is some(id) {
    @banned_ids.remove(id)
  } else {
    words = copy @added.words + [word]
    @added = Frozen.of(Shelf.new(@length(), words))
  }
}

fn OwnShelf.ban(edit self, word: Word) {
  if @added.words.has(word) {
    @added = Frozen.of(Shelf.new(@length(), @added.words.filter(other => other != word)))
  }

  @banned.push_unique(word)
  if @listed.find(word) is some(id) { @banned_ids.add(id) }
}

pub type OwnWords { shelves: Map<Size, Frozen<OwnShelf>> }
  claim every length, shelf in @shelves { shelf.length() == length }

pub spec fn OwnWords.has(self, word: Word) -> Bool {
  @shelves.get(word.size) is some(shelf) and shelf.has(word)
}

pub spec fn OwnWords.is_listed(self, word: Word) -> Bool {
  @shelves.get(word.size) is some(shelf) and shelf.listed.words.has(word)
}

pub fn OwnWords.includes(self, word: Word) -> Bool {
  claim result == @has(word)

  shelf = @shelves.get(word.size) else return false
  (shelf.listed.find(word) is not none or shelf.added.words.has(word))
    and not shelf.banned.has(word)
}

pub fn OwnWords.is_banned(self, word: Word) -> Bool {
  @shelves.get(word.size) is some(shelf) and shelf.banned.has(word)
}

pub fn OwnWords.new(list: WordList) -> OwnWords {
  claim every word: Word {
    result.has(word) == list.has(word)
      and result.is_listed(word) == list.has(word)
      and not result.is_banned(word)
  }

  var shelves = Map<Size, Frozen<OwnShelf>>()
  lengths = list.lengths()
  for at, length in lengths {
    invariant every size, shelf in shelves {
      shelf.length() == size and shelf.banned.is_empty() and shelf.added.words.is_empty()
    }

    invariant every word: Word {
      (shelves.get(word.size) is some(shelf) and shelf.listed.words.has(word))
        == (list.has(word) and lengths[..at].has(word.size))
    }

    shelves[length] = Frozen.of(OwnShelf.new(list.shelf(length)))
  }

  OwnWords { shelves }
}

// Returns the words of this length, of which there may be none.
pub fn OwnWords.shelf(self, length: Size) -> Frozen<OwnShelf> {
  claim result.length() == length
  claim every word: Word { result.has(word) == (word.size == length and @has(word)) }

  @shelves.get(length) else Frozen.of(OwnShelf.new(Frozen.of(Shelf.new(length, []))))
}

// How a puzzle's words differ from its list. Each of these is in order.
pub data Changes {
  added: List<Word>,   // the puzzle's words that aren't listed
  banned: List<Word>,  // whether they were listed, added or neither
}

pub fn OwnWords.changes(self) -> Changes {
  claim every word: Word {
    result.added.has(word) == (@has(word) and not @is_listed(word))
      and result.banned.has(word) == @is_banned(word)
  }

  var added = List<Word>(), banned = List<Word>()
  for _, shelf in @shelves {
    invariant every word: Word {
      is_done = not _rest.has(word.size)
      added.has(word) == (is_done and @has(word) and not @is_listed(word))
        and banned.has(word) == (is_done and @is_banned(word))
    }

    added.extend(shelf.added.words)
    banned.extend(shelf.banned)
  }

  Changes { added: added.sorted(), banned: banned.sorted() }
}

pub fn OwnWords.after_adding(self, word: Word) -> OwnWords {
  claim every other: Word {
    result.has(other) == (@has(other) or other == word)
      and result.is_banned(other) == (@is_banned(other) and other != word)
      and result.is_listed(other) == @is_listed(other)
  }

  var shelves = @shelves, shelf = @shelf(word.size).value
  shelf.add(word)
  shelves[word.size] = Frozen.of(shelf)
  OwnWords { shelves }
}

pub fn OwnWords.after_banning(self, word: Word) -> OwnWords {
  claim every other: Word {
    result.has(other) == (@has(other) and other != word)
      and result.is_banned(other) == (@is_banned(other) or other == word)
      and result.is_listed(other) == @is_listed(other)
  }

  var shelves = @shelves, shelf = @shelf(word.size).value
  shelf.ban(word)
  shelves[word.size] = Frozen.of(shelf)
  OwnWords { shelves }
}
