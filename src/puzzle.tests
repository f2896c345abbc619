import bitset { BitSet }
import ./letters { spell }
import ./test_helpers { letter_of, spelled, word_of }

fn small_puzzle(rows: Str = "..\n..") -> Puzzle {
  Puzzle.new(Grid.parse(rows), WordList.parse("at\nam\nto\nme\nno\non\nan"))
}

test "erasing a letter brings back its words, and keeps the later letters" {
  var puzzle = small_puzzle()
  puzzle.enter(0, 1, letter_of('t'))
  puzzle.enter(0, 0, letter_of('a'))
  expect spelled(puzzle) == [["AT"], ["NO"], ["AN"], ["TO"]]
  puzzle.erase(0, 1)
  expect puzzle.letters() == [some(letter_of('a')), none, none, none]
  expect spelled(puzzle)[0] == ["AM", "AN", "AT"]
  expect puzzle.candidate_count(0) == 3
}

test "a letter can be written over, even at a dead end" {
  var puzzle = small_puzzle()
  puzzle.enter(0, 1, letter_of('q'))
  expect puzzle.first_dead_end() == 0 and puzzle.is_dead_end(each(0..4))
  puzzle.enter(0, 1, letter_of('t'))
  expect puzzle.first_dead_end() is none
  expect spelled(puzzle) == [["AT"], ["NO"], ["AN"], ["TO"]]
}

test "undo goes back through dead ends and erasures to the start" {
  var puzzle = small_puzzle(), seen = List<List<List<Text>>>()
  for (row, column, char) in [(0, 0, 'a'), (1, 1, 'q'), (0, 1, 't'), (1, 1, ' '), (0, 1, 't')] {
    seen.push(spelled(puzzle))
    if char == ' ' { puzzle.erase(row, column) } else { puzzle.enter(row, column, letter_of(char)) }
  }

  for expected in reverse seen { expect puzzle.undo() and spelled(puzzle) == expected }
  expect not puzzle.undo()
  expect spelled(puzzle) == spelled(small_puzzle())
}

test "a given letter can be erased but not undone" {
  var puzzle = small_puzzle(".T\n..")
  expect not puzzle.undo()
  expect spelled(puzzle)[0] == ["AT"]
  puzzle.erase(0, 1)
  expect spelled(puzzle) == spelled(small_puzzle())
}

test "a refused edit isn't a step" {
  var puzzle = small_puzzle("..\n.#")
  expect puzzle.enter(1, 1, letter_of('a')) fails :block
  expect puzzle.erase(1, 1) fails :block
  expect puzzle.enter(0, 2, letter_of('a')) fails :off_grid
  expect puzzle.erase(-1, 0) fails :off_grid
  expect not puzzle.undo()
}

test "a dead slot keeps no word from another part, in whichever order its letters came" {
  var puzzle = Puzzle.new(Grid.parse("...#..."), WordList.parse("cat\ndog\nemu"))
  for (column, char) in each([(0, 'c'), (1, 'q')], [(1, 'q'), (0, 'c')]) {
    puzzle.enter(0, column, letter_of(char))
  }

  expect spelled(puzzle) == [[], ["CAT", "DOG", "EMU"]] and puzzle.first_dead_end() == 0
}

test "when two parts compete for a word, the same one is emptied in either order" {
  var puzzle = Puzzle.new(Grid.parse("..#.."), WordList.parse("at\nto"))
  for column in each([0, 3], [3, 0]) { puzzle.enter(0, column, letter_of('a')) }
  expect spelled(puzzle) == [["AT"], []] and puzzle.first_dead_end() == 1
}

test "the first dead end stays the first when another slot runs out" {
  var puzzle = Puzzle.new(Grid.parse("...#..."), WordList.parse("cat\ndog\nemu"))
  puzzle.enter(0, 4, letter_of('q'))
  puzzle.enter(0, 0, letter_of('q'))
  expect puzzle.is_dead_end(0) and puzzle.first_dead_end() == 1
}

test "counts and previews match the candidates, on both sides of each machine word's edge" {
  size = each(0, 1, 63, 64, 65, 128, 129, 1000)
  listed = List.filled_by(size, n => n.zero_pad(3))
  var puzzle =
    Puzzle.new(Grid.parse("..."), WordList.parse((listed.reversed() + listed).join("\n")))
  suffix = each("", "3", "4")
  for char in suffix.chars { puzzle.enter(0, 2, letter_of(char)) }

  expected = listed.filter(word => word.ends_with(suffix))
  expect spelled(puzzle) == [expected]
  expect puzzle.candidate_count(0) == expected.size
  for count in [0, 1, 6, 64, 65, expected.size, expected.size + 1] {
    expect puzzle.first_candidates(0, count).map(word => spell(word)) == expected.first_items(count)
  }
}

test "a set's count is the size of its list, as candidate_count's claim supposes" (
  bits: List<u64>,
) {
  ids = BitSet.of_words(bits)
  expect ids.count() == ids.list().size
}

test "a letter that Unicode has twice fits the word that it was copied from" {
  // The first is the ά of a polytonic Greek keyboard, and the second is a Korean form of 樂.
  char = each('\u{1f71}', '\u{f914}')
  var puzzle = Puzzle.new(Grid.parse(".."), WordList.parse("{char}x"))
  puzzle.enter(0, 0, letter_of(char))
  expect puzzle.first_dead_end() is none and puzzle.candidate_count(0) == 1
}

test "adding and banning don't affect a copy, or another puzzle that shares the list" {
  list = WordList.parse("cat\ndog")
  var puzzle = Puzzle.new(Grid.parse("..."), list), other = Puzzle.new(Grid.parse("..."), list)
  puzzle.add(word_of("emu"))
  copied = puzzle
  other.ban(word_of("dog"))
  puzzle.ban(word_of("cat"))
  other.add(word_of("ant"))
  puzzle.add(word_of("yak"))
  expect spelled(puzzle) == [["DOG", "EMU", "YAK"]] and spelled(other) == [["ANT", "CAT"]]
  expect spelled(copied) == [["CAT", "DOG", "EMU"]]
  expect spelled(Puzzle.new(Grid.parse("..."), list)) == [["CAT", "DOG"]]
}

test "added words cross each other, with letters and lengths that the list doesn't have" {
  var puzzle = Puzzle.new(Grid.parse("...\n##."), WordList.parse(each("", "cat", "bird")))
  for word in ["ΦΩΣ", "ΣΕ", "ΝΑΙ"] { puzzle.add(word_of(word)) }
  expect spelled(puzzle) == [["ΦΩΣ"], ["ΣΕ"]]
}

test "added and banned words work on both sides of a machine word's edge" {
  listed = List.filled_by(each(63, 64, 65), n => (n * 2).zero_pad(3))
  added = List.filled_by(70, n => (n * 2 + 1).zero_pad(3))
  var puzzle = Puzzle.new(Grid.parse("..."), WordList.parse(listed.join("\n")))
  for word in reverse added { puzzle.add(word_of(word)) }
  banned = [listed[listed.size - 1], added[0]]
  for word in banned { puzzle.ban(word_of(word)) }
  expected = (listed + added).filter(word => not banned.has(word)).sorted()
  expect spelled(puzzle) == [expected] and puzzle.candidate_count(0) == expected.size
  puzzle.enter(0, 1, letter_of('2'))
  expect spelled(puzzle) == [expected.filter(word => word[1] == '2')]
}

test "a step that changes nothing keeps the dead end, and any other names it afresh" {
  var puzzle = Puzzle.new(Grid.parse("...#...#CAT#..."), WordList.parse("cat\ndog\nemu"))
  puzzle.ban(word_of("yak"))
  puzzle.enter(0, 4, letter_of('q'))
  puzzle.enter(0, 0, letter_of('q'))
  puzzle.add(word_of("dog"))
  puzzle.ban(word_of("yak"))
  puzzle.place(2, word_of("cat"))
  puzzle.clear(3)
  puzzle.clear_all(3)
  expect puzzle.first_dead_end() == 1

  match each(0..5) {
    0 => puzzle.add(word_of("a"))
    1 => puzzle.ban(word_of("gnu"))
    2 => puzzle.place(3, word_of("dog"))
    3 => puzzle.place(3, word_of("gnu"))
    else => puzzle.clear(2)
  }

  expect puzzle.first_dead_end() == 0
  expect puzzle.undo() and puzzle.first_dead_end() == 1
}

test "a refusal names the first locked slot that would lose a letter" {
  var puzzle = small_puzzle("AT\nNO")
  for slot in [3, 2, 1] { puzzle.lock(slot) }
  expect puzzle.place(0, word_of("am")) fails Locked { slot: 3, name: "2D" }
  expect puzzle.place(0, word_of("me")) fails Locked { slot: 2, name: "1D" }

  // 1D would lose the earlier square, but 3A is the earlier slot.
  expect puzzle.clear_all(2) fails Locked { slot: 1, name: "3A" }
  expect puzzle.letters() == small_puzzle("AT\nNO").letters() and not puzzle.undo()
}

test "a plain clear is refused only for a locked letter that it would empty" {
  var puzzle = small_puzzle("A.\nN.")
  puzzle.lock(0)
  expect puzzle.clear(2) fails Locked { slot: 0, .. }

  // Now 1A is full, so clearing 1D spares it.
  puzzle.enter(0, 1, letter_of('t'))
  puzzle.clear(2)
  expect puzzle.letters() == small_puzzle("AT\n..").letters()

  // Now both its crossings are full, so clearing 1A empties nothing.
  puzzle.place(1, word_of("no"))
  puzzle.clear(0)
  expect puzzle.letters() == small_puzzle("AT\nNO").letters()
}

test "a word that couldn't be placed anyway isn't refused for a lock" {
  var puzzle = small_puzzle("AT\n..")
  puzzle.lock(0)
  puzzle.ban(word_of("me"))
  expect puzzle.place(0, word_of("me")) fails WordRefusal.banned
  expect puzzle.place(0, word_of("emu")) fails WordRefusal.wrong_length
}

test "undo can fill a locked slot's empty square, and can replace its letter" {
  var puzzle = small_puzzle("AT\n..")
  puzzle.enter(0, 1, letter_of('m'))
  puzzle.erase(0, 1)
  puzzle.lock(0)
  expect puzzle.undo() and puzzle.letters() == small_puzzle("AM\n..").letters()
  expect puzzle.undo() and puzzle.letters() == small_puzzle("AT\n..").letters()
  expect puzzle.locks() == [0]
  expect puzzle.erase(0, 1) fails Locked { slot: 0, .. }
}
