// The commands that drive a puzzle, and their replies.
import crossfill {
  Changes, Letter, Locked, Puzzle, Refusal, SlotId, Word, WordRefusal, parse_word, spell,
}
import unicode

pub type Command =
  | enter(row: Int, column: Int, letter: Letter)
  | erase(row: Int, column: Int)
  | place(slot: Text, word: Word)
  | clear(slot: Text)
  | clear_all(slot: Text)
  | add(Word)
  | ban(Word)
  | undo
  | lock(slot: Text)
  | unlock(slot: Text)
  | locks
  | show_all
  | show_slot(Text)
  | changes
  | help
  | quit

pub data Mistake { message: Text }

const help = """
  enter ROW COLUMN LETTER  put a letter in a square, counting from 1 at the top left
  erase ROW COLUMN         empty a square
  place SLOT WORD          write a word in a slot, and add it if it's new
  clear SLOT               empty a slot, but keep the letters of crossing slots that are full
  clear SLOT all           empty every square of a slot
  add WORD                 make it one of the puzzle's words, and lift any ban on it
  ban WORD                 take a word out of the puzzle's words
  undo                     take back the last of the commands above
  lock SLOT                refuse any command but undo that would take a letter from a slot
  unlock SLOT              let a slot's letters change again
  locks                    list the locked slots
  show                     show the grid, and each slot's first few candidates
  show SLOT                list all the candidates of a slot, such as 1A or 2D
  changes                  list the words that were added, and those that are banned
  help                     show this list
  quit                     stop

  """

const preview_size = 6

// Returns none for a blank line.
pub fn parse(line: [u8]) -> Command? {
  text = line.utf8() else fail Mistake { message: "that line isn't UTF-8" }
  match text.words().list() {
    [] => none
    ["enter", row, column, letter] => :enter(index_of(row), index_of(column), letter_of(letter))
    ["erase", row, column] => :erase(index_of(row), index_of(column))
    ["place", name, _, ..] => :place(name, word_after(text, 2))
    ["clear", name] => :clear(name)
    ["clear", name, "all"] => :clear_all(name)
    ["add", _, ..] => :add(word_after(text, 1))
    ["ban", _, ..] => :ban(word_after(text, 1))
    ["undo"] => :undo
    ["lock", name] => :lock(name)
    ["unlock", name] => :unlock(name)
    ["locks"] => :locks
    ["show"] => :show_all
    ["show", name] => :show_slot(name)
    ["changes"] => :changes
    ["help"] => :help
    ["quit"] => :quit
    else => fail Mistake { message: "'{text.trim()}' isn't a command; try help" }
  }
}

// People count from 1, and the library counts from 0.
fn index_of(text: Str) -> Int {
  if text.to_int() is some(number) and number >= 1 { return number - 1 }
  fail Mistake { message: "'{text}' isn't a row or a column, which count from 1" }
}

fn letter_of(text: Str) -> Letter {
  Letter.parse(text) else fail Mistake { message: "'{text}' isn't a single letter" }
}

// Reads the rest of the line, after its first `count` fields.
fn word_after(line: Str, count: Size) -> Word {
  parse_word(line.words_n(count + 1)[count]) catch bad { fail Mistake { message: bad.reason() } }
}

// Carries out the command, and returns the lines to print.
pub fn respond(edit puzzle: Puzzle, command: Command) -> Text {
  match command {
    :enter(row, column, letter) => puzzle.enter(row, column, letter)
    :erase(row, column) => puzzle.erase(row, column)
    :place(name, word) => {
      slot = slot_named(puzzle, name)
      is_new = puzzle.place(slot, word)
      if is_new { return "added {spell(word)}\n{status(puzzle)}" }
    }
    :clear(name) => puzzle.clear(slot_named(puzzle, name))
    :clear_all(name) => puzzle.clear_all(slot_named(puzzle, name))
    :add(word) => puzzle.add(word)
    :ban(word) => puzzle.ban(word)
    :undo => if not puzzle.undo() { fail Mistake { message: "there's nothing to undo" } }
    :lock(name) => {
      puzzle.lock(slot_named(puzzle, name))
      return lock_list(puzzle)
    }
    :unlock(name) => {
      puzzle.unlock(slot_named(puzzle, name))
      return lock_list(puzzle)
    }
    :locks => return lock_list(puzzle)
    :show_all => return picture(puzzle) + overview(puzzle) + status(puzzle)
    :show_slot(name) => return listing(puzzle, name)
    :changes => return change_list(puzzle.changes())
    :help => return help
    :quit => return ""
  } catch failure {
    fail match failure {
      Refusal(refusal) => Mistake { message: refusal.message }
      WordRefusal(refusal) => Mistake { message: refusal.message }
      Locked(locked) => Mistake { message: locked.text() }
      Mistake(mistake) => mistake
    }
  }

  status(puzzle)
}

fn slot_named(puzzle: Puzzle, name: Str) -> SlotId {
  puzzle.grid().find_slot(name) else fail Mistake { message: "there's no slot '{name}'" }
}

pub fn status(puzzle: Puzzle) -> Text {
  slots = puzzle.grid().slots
  counts = List.filled_by(slots.size, slot => puzzle.candidate_count(slot))
  if puzzle.first_dead_end() is some(first) {
    empty = counts.count(count => count == 0).with_noun("slot", "slots")
    return "dead end at {slots[first].name()}: no candidates in {empty}\n"
  }

  "{counts.sum().with_noun("candidate", "candidates")} in {slots.size.with_noun("slot", "slots")}\n"
}

fn picture(puzzle: Puzzle) -> Text {
  grid = puzzle.grid()
  var text = ""
  for square, entered in puzzle.letters() {
    text.push_char(if grid.squares[square] is :block { '#' } else { entered?.char else '.' })
    if (square + 1) % grid.width == 0 { text.push('\n') }
  }

  text
}

fn overview(puzzle: Puzzle) -> Text {
  var rows = List<List<Text>>()
  for id, slot in puzzle.grid().slots {
    var pattern = ""
    for square in slot.squares { pattern.push_char(puzzle.letters()[square]?.char else '.') }
    count = puzzle.candidate_count(id)
    var preview = puzzle.first_candidates(id, preview_size).map(word => spell(word))
    if count > preview_size { preview.push("...") }
    if count == 0 { preview.push("(dead end)") }
    rows.push([slot.name(), pattern, count.with_commas(), preview.join(" ")])
  }

  unicode.format_table(rows, [:right, :left, :right, :left])
}

fn listing(puzzle: Puzzle, name: Str) -> Text {
  slot = slot_named(puzzle, name)
  if puzzle.is_dead_end(slot) { return "(dead end)\n" }
  puzzle.candidates(slot).map(word => "{spell(word)}\n").join("")
}

fn change_list(changes: Changes) -> Text {
  var text = ""
  for word in changes.added { text.add("added {spell(word)}\n") }
  for word in changes.banned { text.add("banned {spell(word)}\n") }
  if text.is_empty() { "(no changes)\n" } else { text }
}

fn lock_list(puzzle: Puzzle) -> Text {
  names = puzzle.locks().map(slot => puzzle.grid().slots[slot].name())
  if names.is_empty() { "(no locks)\n" } else { "locked {names.join(" ")}\n" }
}
