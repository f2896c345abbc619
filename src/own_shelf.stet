// A puzzle's own words of one length: the listed ones, plus those added, less those banned.
import bitset { BitSet }
import ./letters { Letter, Word }
import ./words { Shelf, are_in_order }

// A listed word keeps its id, even while it's banned. An added word's id is `first_added` more than
// it is on the `added` shelf, and changes as words come and go.
pub type OwnShelf {
  pub readonly listed: Frozen<Shelf>,
  pub readonly added: Frozen<Shelf>,
  // The banned words, whether or not they're listed.
  pub readonly banned: List<Word> = [],
  // The ids of the listed ones among them, so that a ripple can start without looking each one up.
  pub readonly banned_ids: BitSet = BitSet.of([]),
  // Only proofs see this, and the last two claims below say what it's for.
  banned_id_list: ProofOnly<List<Size>> = proof_only([]),
}
  claim @added.length == @listed.length
  claim every word in @added.words { not @listed.words.has(word) and not @banned.has(word) }
  claim every word in @banned { word.size == @listed.length }
  claim every id: Int {
    @banned_ids.has(id) == (0 <= id < @listed.words.size and @banned.has(@listed.words[id]))
  }

  // Undo reverses an add or a ban, and has to end up with an identical shelf. So nothing here may
  // depend on the order in which words were added and banned.
  claim are_in_order(@banned)

  // A BitSet keeps the room that an id took after that id is removed, so two sets with the same ids
  // needn't be identical. They are if both were made straight from the same list. So `banned_ids`
  // is made anew each time, from its ids in order, and `banned_id_list` is the evidence of that.
  claim @banned_id_list.strictly_sorted((a, b) => a < b)
    and identical(@banned_ids, BitSet.of(@banned_id_list))
  claim every id: Size { @banned_id_list.has(id) == @banned_ids.has(id) }

pub fn OwnShelf.new(take listed: Frozen<Shelf>) -> OwnShelf {
  claim identical(result.listed, old listed)
  claim result.added.words.is_empty() and result.banned.is_empty()

  OwnShelf { added: Frozen.of(Shelf.new(listed.length, [])), listed }
}

pub fn OwnShelf.length(self) -> Size { @listed.length }

fn OwnShelf.first_added(self) -> Size { @listed.words.size }

// The ids are below this.
pub fn OwnShelf.size(self) -> Size { @first_added() + @added.words.size }

pub fn OwnShelf.word(self, id: Size) -> read Word {
  require id < @size()

  if id < @first_added() { @listed.words[id] } else { @added.words[id - @first_added()] }
}

pub spec fn OwnShelf.has(self, word: Word) -> Bool {
  (@listed.words.has(word) or @added.words.has(word)) and not @banned.has(word)
}

// Returns the ids of all the words that aren't banned.
pub fn OwnShelf.all(self) -> BitSet { @banned_ids.complement(@size()) }

// Returns true if one of the words in `ids` has this letter at this position.
pub fn OwnShelf.has_letter(self, ids: BitSet, position: Size, letter: Letter) -> Bool {
  require position < @length()
  claim result == any id in 0..@size() { ids.has(id) and @word(id).get(position) == letter }

  // The ripple passes this to `misfits`, whose claim only covers the calls that return.
  claim never panics
  claim terminates

  (@listed.columns[position].get(letter) is some(words) and share_an_id(ids, words))
    or (@added.columns[position].get(letter) is some(added) and @has_any_added(ids, added))
}

// This is the ripple's busiest test. Words are in order, so `has_any` may pass thousands of ids
// before it comes to the first of `words`. On an open grid, trying one of them is usually enough.
fn share_an_id(ids: BitSet, words: BitSet) -> Bool {
  (words.last() is some(id) and ids.has(id)) or ids.has_any(words)
}

// Returns a set to remove from `ids`, so as to leave just the words whose letter at this position
// is allowed. It may have other ids too, which aren't in `ids`.
pub fn OwnShelf.misfits(
  self,
  ids: BitSet,
  position: Size,
  is_allowed: pure fn(Letter) -> Bool,
) -> BitSet {
  claim every id in 0..@size() {
    if ids.has(id) {
      result.has(id) == (@word(id).get(position) is some(own) and not is_allowed(own))
    }
  }

  // `is_allowed` may have to search another slot, so it's only asked about letters that `ids` has.
  var found = BitSet.new()
  listed_column = @listed.columns[position]
  for letter, words in listed_column {
    invariant every id in 0..@size() {
      if ids.has(id) {
        found.has(id)
          == (id < @first_added()
            and @word(id).get(position) is some(own)
            and not _rest.has(own)
            and not is_allowed(own))
      }
    }

    if share_an_id(ids, words) and not is_allowed(letter) { found.add_all(words) }
  }

  added_column = @added.columns[position]
  for letter, words in added_column {
    invariant every id in 0..@size() {
      if ids.has(id) {
        found.has(id)
          == (@word(id).get(position) is some(own)
            and (id < @first_added() or not _rest.has(own))
            and not is_allowed(own))
      }
    }

    if @has_any_added(ids, words) and not is_allowed(letter) { @include_added(edit found, words) }
  }

  found
}

// `words` is a set from the index of the added words, which numbers them from 0.
fn OwnShelf.include_added(self, edit ids: BitSet, words: BitSet) {
  claim every id: Int {
    ids.has(id) == ((old ids).has(id) or (id >= @first_added() and words.has(id - @first_added())))
  }

  for id in words.iter() {
    invariant every other: Size {
      ids.has(other)
        == ((old ids).has(other)
          or (other >= @first_added()
            and words.has(other - @first_added())
            and not _rest.has(other - @first_added())))
    }

    ids.add(@first_added() + id)
  }
}

// Returns true if `ids` has one of those added words.
fn OwnShelf.has_any_added(self, ids: BitSet, words: BitSet) -> Bool {
  claim result == any id: Int {
    ids.has(id) and id >= @first_added() and words.has(id - @first_added())
  }

  for id in words.iter() {
    invariant every other: Size {
      if other >= @first_added() and ids.has(other) and words.has(other - @first_added()) {
        _rest.has(other - @first_added())
      }
    }

    if ids.has(@first_added() + id) { return true }
  }

  false
}

// Lists the ids in the order of their words.
pub fn OwnShelf.in_order(self, ids: BitSet) -> List<Size> {
  claim every id: Size { result.has(id) == ids.has(id) }
  claim result.all_distinct(id => id) and result.size == ids.list().size

  all = ids.list()
  listed_count = all.partition_point(id => id < @first_added())
  if listed_count == all.size { return all }

  // Both kinds are in order already, so they only need merging.
  var merged = List<Size>(), done: Size = 0
  merged.reserve(all.size)
  for at in listed_count..all.size {
    invariant done <= listed_count
    invariant is_permutation(merged, all[..done] + all[listed_count..at])

    added = all[at]
    end = done + all[done..listed_count].partition_point(id => @word(id) < @word(added))
    merged.extend(all[done..end])
    merged.push(added)
    done = end
  }

  merged.extend(all[done..listed_count])
  prove is_permutation(merged, all)
  proof permutation_distinct(all, merged, id => id)
  merged
}

// What has been done with a word. It's `as_listed` if it's neither added nor banned, and so is one
// of the puzzle's words only if the list has it. A listed word is never `added`.
pub type Standing = as_listed | added | banned

pub fn OwnShelf.standing(self, word: Word) -> Standing {
  if @banned.has(word) { :banned } else if @added.words.has(word) { :added } else { :as_listed }
}

// Returns this shelf with just that word's standing changed.
pub fn OwnShelf.with_standing(self, word: Word, standing: Standing) -> OwnShelf {
  proved require word.size == @length() and not (standing is :added and @listed.words.has(word))
  claim identical(result.listed, @listed)
  claim every other: Word {
    result.added.words.has(other)
      == if other == word { standing is :added } else { @added.words.has(other) }
  }

  claim every other: Word {
    result.banned.has(other) == if other == word { standing is :banned } else { @banned.has(other) }
  }

  var added = @added, banned = @banned.filter(other => other != word), ids = @banned_ids
  if standing is :added {
    added = Frozen.of(Shelf.new(@length(), copy @added.words + [word]))
  } else if @added.words.has(word) {
    added = Frozen.of(Shelf.new(@length(), @added.words.filter(other => other != word)))
  }

  if standing is :banned { insert_in_order(edit banned, word) }
  if @listed.find(word) is some(id) {
    if standing is :banned { ids.add(id) } else { ids.remove(id) }
  }

  id_list = ids.list()
  OwnShelf {
    listed: @listed,
    added,
    banned,
    banned_ids: BitSet.of(id_list),
    banned_id_list: proof_only(id_list),
  }
}

fn insert_in_order(edit words: List<Word>, word: Word) {
  proved require are_in_order(words) and not words.has(word)
  claim are_in_order(words)
  claim every other: Word {
    words.has(other) == ((old words).has(other) or other == word)
  }

  at = words.partition_point(other => other < word)
  words.insert(at, word)
}

pub proof fn same_words_make_same_shelf(a: OwnShelf, b: OwnShelf) {
  require identical(a.listed, b.listed)
  require every word: Word {
    a.added.words.has(word) == b.added.words.has(word) and a.banned.has(word) == b.banned.has(word)
  }

  claim identical(a, b)

  same_members_sorted(a.added.words, b.added.words, (x, y) => x < y)
  same_members_sorted(a.banned, b.banned, (x, y) => x < y)
  same_members_sorted(a.banned_id_list, b.banned_id_list, (x, y) => x < y)
}
