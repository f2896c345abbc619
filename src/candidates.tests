import ./letters { spell }
import ./test_helpers { board_of, letter_of }

fn given_letters(board: Board) -> List<Letter?> {
  board.grid.squares.map(square => if square is :given(letter) { some(letter) } else { none })
}

fn describe(board: Board, candidates: Candidates) -> Text {
  var parts = List<Text>()
  for slot, set in candidates.sets {
    words = set.list().map(id => spell(board.shelves[slot].word(id)))
    parts.push("{board.grid.slots[slot].name()}={words.join(",")}")
  }

  if candidates.first_dead_end is some(slot) { parts.push("dead:{board.grid.slots[slot].name()}") }
  parts.join(" ")
}

// Takes rows that are separated by slashes, and words that are separated by spaces.
fn settled(rows: Str, words: Str) -> Text {
  board = board_of(rows, words)
  describe(board, Candidates.new(board, given_letters(board)))
}

test "a word drops out if it conflicts with a letter" {
  expect settled(".A.", "cat cot bar at") == "1A=BAR,CAT"
}

test "a word drops out if a crossing slot can't match it" {
  expect settled(".../##.", "cat car cow to re go") == "1A=CAR,CAT 2D=RE,TO"
}

test "a word drops out if it's another slot's only choice, even in a slot that doesn't touch" {
  expect settled("C..#...", "cat dog emu") == "1A=CAT 2A=DOG,EMU"
}

test "an only choice takes nothing from a slot of another length" {
  expect settled("..#...", "at cat dog") == "1A=AT 2A=CAT,DOG"
}

test "removals ripple back through slots that were already looked at" {
  expect settled("...#..T#C.T", "cat cot cut dog")
    == "1A=CAT,COT,CUT,DOG 2A=CAT,COT,CUT 3A=CAT,COT,CUT"
  expect settled("...#..T#.A.", "cat cot dog") == "1A=DOG 2A=COT 3A=CAT"
}

test "an entered letter ripples through crossings and repeats" {
  board = board_of("../..", "at am to me no on an")
  before = Candidates.new(board, given_letters(board))
  after = before.after_entering(board, 1, letter_of('t'), given_letters(board))
  expect describe(board, before)
    == "1A=AM,AN,AT,NO,ON,TO 3A=ME,NO,ON,TO 1D=AM,AN,AT,NO,ON,TO 2D=ME,NO,ON,TO"
  expect describe(board, after) == "1A=AT 3A=NO 1D=AN 2D=TO"
}

test "a dead end empties what's connected to it, and the first one is remembered" {
  expect settled("...#../##Q###", "cat to at") == "1A= 3A=AT,TO 2D= dead:2D"
}

test "a slot with no words of its length is a dead end from the start" {
  expect settled("..#...", "at to") == "1A=AT,TO 2A= dead:2A"
  expect settled("..", "") == "1A= dead:1A"
}

test "two slots can't share their only word, even if it's listed twice" {
  expect settled("..#..", "at AT") == "1A=AT 2A= dead:2A"
}

test "a slot that runs out gives back the word that was its only choice" {
  // 1A is down to CAT before 2D, which has no word that starts with T, empties it.
  expect settled("C..#.../##.####", "cat dog emu at") == "1A= 3A=CAT,DOG,EMU 2D= dead:2D"
}

test "a slot that gets its word back isn't a dead end, though it ran out first" {
  // 1A takes CAT from 3A, and only then does 4A turn out not to fit 2D.
  expect settled("C..##C../##..####", "cat to") == "1A= 3A=CAT 4A= 2D= dead:2D"
}

test "a part that collapsed for want of a dead slot's word comes back" {
  expect settled("C..##C../##..#.##", "cat to co") == "1A= 3A=CAT 4A= 2D= 3D=CO dead:2D"
}

test "of two parts that need the same words, the one that ran out first loses them" {
  expect settled("A.#A./#.##.", "at to") == "1A=AT 3A= 2D=TO 4D= dead:3A"
  expect settled("..#AT/#.##O", "at to") == "1A= 3A=AT 2D= 4D=TO dead:1A"
}

test "a slot with no crossings runs out only if other slots have all its words" {
  expect settled("...#...#C..", "cat dog") == "1A=DOG 2A= 3A=CAT dead:2A"
}

expect settled(".", "at") == ""
