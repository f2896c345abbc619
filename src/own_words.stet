// A puzzle's own words: the listed ones, plus those added, less those banned.
//
// The list and its index are shared and never change. An add or a ban can be reversed exactly, so
// the history needn't keep earlier versions of the rest.
import bitset { BitSet }
import ./letters { Word }
import ./words { Shelf, WordList, are_in_order }

// A puzzle's words of one length. A listed word keeps its id, even while it's banned. An added
// word's id is `first_added` more than it is on its own shelf, and changes as words come and go.
pub type OwnShelf {
  pub readonly listed: Frozen<Shelf>,
  pub readonly added: Frozen<Shelf>,
  // These are in order, and needn't be listed.
  pub readonly banned: List<Word> = [],
  pub readonly banned_ids: BitSet = BitSet.of([]),
  // What that set was made from.
  id_list: ProofOnly<List<Size>> = proof_only([]),
}
  claim @added.length == @listed.length
  claim every word in @added.words { not @listed.words.has(word) and not @banned.has(word) }
  claim every word in @banned { word.size == @listed.length }
  claim every id: Int {
    @banned_ids.has(id) == (0 <= id < @listed.words.size and @banned.has(@listed.words[id]))
  }

  // Nothing here depends on the order in which words were added and banned.
  claim are_in_order(@banned)
  claim @id_list.strictly_sorted((a, b) => a < b) and identical(@banned_ids, BitSet.of(@id_list))
  claim every id: Size { @id_list.has(id) == @banned_ids.has(id) }

fn OwnShelf.new(take listed: Frozen<Shelf>) -> OwnShelf {
  claim identical(result.listed, old listed)
  claim result.added.words.is_empty() and result.banned.is_empty()

  OwnShelf { added: Frozen.of(Shelf.new(listed.length, [])), listed }
}

pub fn OwnShelf.length(self) -> Size { @listed.length }

pub fn OwnShelf.first_added(self) -> Size { @listed.words.size }

// The ids are below this.
pub fn OwnShelf.size(self) -> Size { @first_added() + @added.words.size }

pub fn OwnShelf.word(self, id: Size) -> read Word {
  require id < @size()

  if id < @first_added() { @listed.words[id] } else { @added.words[id - @first_added()] }
}

pub spec fn OwnShelf.has(self, word: Word) -> Bool {
  (@listed.words.has(word) or @added.words.has(word)) and not @banned.has(word)
}

// Returns the ids of all the words that aren't banned.
pub fn OwnShelf.all(self) -> BitSet { @banned_ids.complement(@size()) }

// Turns a set from the index of the added words into ids of this shelf.
pub fn OwnShelf.ids_of_added(self, words: BitSet) -> BitSet {
  claim every id: Int {
    result.has(id) == (id >= @first_added() and words.has(id - @first_added()))
  }

  var ids = BitSet.new()
  for id in words.iter() {
    invariant every other: Size {
      ids.has(other)
        == (other >= @first_added()
          and words.has(other - @first_added())
          and not _rest.has(other - @first_added()))
    }

    ids.add(@first_added() + id)
  }

  ids
}

// This is far quicker than making those ids, since their set is as large as the list's.
pub fn OwnShelf.has_any_added(self, ids: BitSet, words: BitSet) -> Bool {
  claim result == any id: Int {
    ids.has(id) and id >= @first_added() and words.has(id - @first_added())
  }

  for id in words.iter() {
    invariant every other: Size {
      if other >= @first_added() and ids.has(other) and words.has(other - @first_added()) {
        _rest.has(other - @first_added())
      }
    }

    if ids.has(@first_added() + id) { return true }
  }

  false
}

// Lists the ids in the order of their words.
pub fn OwnShelf.in_order(self, ids: BitSet) -> List<Size> {
  claim every id: Size { result.has(id) == ids.has(id) }
  claim result.all_distinct(id => id) and result.size == ids.list().size

  all = ids.list()
  listed_count = all.partition_point(id => id < @first_added())
  if listed_count == all.size { return all }

  // Both kinds are in order already, so they only need merging.
  var merged = List<Size>(), done: Size = 0
  merged.reserve(all.size)
  for at in listed_count..all.size {
    invariant done <= listed_count
    invariant is_permutation(merged, all[..done] + all[listed_count..at])

    added = all[at]
    end = done + all[done..listed_count].partition_point(id => @word(id) < @word(added))
    merged.extend(all[done..end])
    merged.push(added)
    done = end
  }

  merged.extend(all[done..listed_count])
  prove is_permutation(merged, all)
  proof permutation_distinct(all, merged, id => id)
  merged
}

// What has been done with a word. A listed word is never `added`.
type Standing = as_listed | added | banned

fn OwnShelf.standing(self, word: Word) -> Standing {
  if @banned.has(word) { :banned } else if @added.words.has(word) { :added } else { :as_listed }
}

fn OwnShelf.with_standing(self, word: Word, standing: Standing) -> OwnShelf {
  proved require word.size == @length() and not (standing is :added and @listed.words.has(word))
  claim identical(result.listed, @listed)
  claim every other: Word {
    result.added.words.has(other)
      == if other == word { standing is :added } else { @added.words.has(other) }
  }

  claim every other: Word {
    result.banned.has(other) == if other == word { standing is :banned } else { @banned.has(other) }
  }

  var added = @added, banned = @banned.filter(other => other != word), ids = @banned_ids
  if standing is :added {
    added = Frozen.of(Shelf.new(@length(), copy @added.words + [word]))
  } else if @added.words.has(word) {
    added = Frozen.of(Shelf.new(@length(), @added.words.filter(other => other != word)))
  }

  if standing is :banned { insert_in_order(edit banned, word) }
  if @listed.find(word) is some(id) {
    if standing is :banned { ids.add(id) } else { ids.remove(id) }
  }

  // A set never gives back the room that an id took, so it's made anew.
  id_list = ids.list()
  OwnShelf {
    listed: @listed,
    added,
    banned,
    banned_ids: BitSet.of(id_list),
    id_list: proof_only(id_list),
  }
}

fn insert_in_order(edit words: List<Word>, word: Word) {
  proved require are_in_order(words) and not words.has(word)
  claim are_in_order(words)
  claim every other: Word {
    words.has(other) == ((old words).has(other) or other == word)
  }

  at = words.partition_point(other => other < word)
  words.insert(at, word)
}

proof fn same_words_make_same_shelf(a: OwnShelf, b: OwnShelf) {
  require identical(a.listed, b.listed)
  require every word: Word {
    a.added.words.has(word) == b.added.words.has(word) and a.banned.has(word) == b.banned.has(word)
  }

  claim identical(a, b)

  same_members_sorted(a.added.words, b.added.words, (x, y) => x < y)
  same_members_sorted(a.banned, b.banned, (x, y) => x < y)
  same_members_sorted(a.id_list, b.id_list, (x, y) => x < y)
}

// There's at most one shelf for each length.
pub type OwnWords { shelves: List<Frozen<OwnShelf>> }
  claim @shelves.all_distinct(shelf => shelf.length())

fn OwnWords.find(self, length: Size) -> Size? {
  @shelves.find_where(shelf => shelf.length() == length)
}

fn OwnWords.get(self, length: Size) -> read Frozen<OwnShelf>? { @shelves[try @find(length)] }

pub spec fn OwnWords.has(self, word: Word) -> Bool {
  @get(word.size) is some(shelf) and shelf.has(word)
}

pub spec fn OwnWords.is_listed(self, word: Word) -> Bool {
  @get(word.size) is some(shelf) and shelf.listed.words.has(word)
}

pub fn OwnWords.includes(self, word: Word) -> Bool {
  claim result == @has(word)

  shelf = @get(word.size) else return false
  (shelf.listed.find(word) is not none or shelf.added.words.has(word))
    and not shelf.banned.has(word)
}

pub fn OwnWords.is_banned(self, word: Word) -> Bool {
  @get(word.size) is some(shelf) and shelf.banned.has(word)
}

pub fn OwnWords.new(list: WordList) -> OwnWords {
  claim every word: Word {
    result.has(word) == list.has(word)
      and result.is_listed(word) == list.has(word)
      and not result.is_banned(word)
  }

  OwnWords { shelves: list.lengths().map(length => Frozen.of(OwnShelf.new(list.shelf(length)))) }
}

// Returns the words of this length, of which there may be none.
pub fn OwnWords.shelf(self, length: Size) -> Frozen<OwnShelf> {
  claim result.length() == length
  claim every word: Word { result.has(word) == (word.size == length and @has(word)) }

  @get(length) else Frozen.of(OwnShelf.new(Frozen.of(Shelf.new(length, []))))
}

// How a puzzle's words differ from its list. Each of these is in order.
pub data Changes {
  added: List<Word>,   // the puzzle's words that aren't listed
  banned: List<Word>,  // whether they were listed, added or neither
}

pub fn OwnWords.changes(self) -> Changes {
  claim every word: Word {
    result.added.has(word) == (@has(word) and not @is_listed(word))
      and result.banned.has(word) == @is_banned(word)
  }

  var added = List<Word>(), banned = List<Word>()
  for at, shelf in @shelves {
    invariant every word: Word {
      is_done = @find(word.size) is some(found) and found < at
      added.has(word) == (is_done and @has(word) and not @is_listed(word))
        and banned.has(word) == (is_done and @is_banned(word))
    }

    added.extend(shelf.added.words)
    banned.extend(shelf.banned)
  }

  Changes { added: added.sorted(), banned: banned.sorted() }
}

// All that it takes to reverse the adding or banning of a word.
pub type Reversal {
  word: Word,
  // This is none if there was no shelf for the word's length. The new one then went last.
  standing: Standing?,
}

pub type WordEdit = add(Word) | ban(Word)

pub fn WordEdit.word(self) -> read Word {
  match self {
    :add(word) | :ban(word) => word
  }
}

// The edit would make a difference to these words.
pub spec fn OwnWords.is_changed_by(self, word_edit: WordEdit) -> Bool {
  match word_edit {
    :add(word) => not @has(word)
    :ban(word) => not @is_banned(word)
  }
}

// These are the `former` words with the edit made, and no other change.
pub spec fn OwnWords.is_after(self, former: OwnWords, word_edit: WordEdit) -> Bool {
  every word: Word {
    @is_listed(word) == former.is_listed(word)
      and if word == word_edit.word() {
        @has(word) == (word_edit is :add(_)) and @is_banned(word) == (word_edit is :ban(_))
      } else {
        @has(word) == former.has(word) and @is_banned(word) == former.is_banned(word)
      }
  }
}

pub fn OwnWords.after(self, word_edit: WordEdit) -> OwnWords {
  claim result.is_after(self, word_edit) and result.reverses_to(self, @reversal_of(word_edit))

  word = word_edit.word()
  standing: Standing = match word_edit {
    :add(_) => if @shelf(word.size).listed.find(word) is none { :added } else { :as_listed }
    :ban(_) => :banned
  }

  @with_standing(word, standing)
}

// Returns the way back to these words, once the edit has been made to them.
pub fn OwnWords.reversal_of(self, word_edit: WordEdit) -> Reversal {
  word = word_edit.word()
  Reversal { word, standing: @get(word.size).map(shelf => shelf.standing(word)) }
}

fn OwnWords.with_standing(self, word: Word, standing: Standing) -> OwnWords {
  proved require not (standing is :added and @is_listed(word))

  var shelves = copy @shelves
  shelf = Frozen.of(@shelf(word.size).with_standing(word, standing))
  if @find(word.size) is some(at) { shelves[at] = shelf } else { shelves.push(shelf) }
  OwnWords { shelves }
}

// These are the `former` words but for one, and the reversal says how that one stood.
pub spec fn OwnWords.reverses_to(self, former: OwnWords, reversal: Reversal) -> Bool {
  word = reversal.word
  at = former.find(word.size)
    else return reversal.standing is none
      and @shelves.size > 0
      and identical(@shelves[..@shelves.size - 1], former.shelves)

  shelf = @shelves.get(at) else return false
  earlier = former.shelves[at]
  reversal.standing == earlier.standing(word)
    and identical(@shelves, former.shelves.with_item_at(at, shelf))
    and identical(shelf.listed, earlier.listed)
    and every other: Word {
      other == word
        or (shelf.added.words.has(other) == earlier.added.words.has(other)
          and shelf.banned.has(other) == earlier.banned.has(other))
    }
}

// Works out the `former` words again.
internal fn OwnWords.again(self, reversal: Reversal, former: ProofOnly<OwnWords>) -> OwnWords {
  proved require @reverses_to(former, reversal)
  claim identical(result, former)

  standing = reversal.standing else return OwnWords { shelves: @shelves[..@shelves.size - 1] }
  words = @with_standing(reversal.word, standing)
  if @find(reversal.word.size) is some(at) {
    proof same_words_make_same_shelf(words.shelves[at].value, former.shelves[at].value)
  }

  words
}
