// A slow model of a puzzle, which is written from the spec. It works on plain text, and calls
// nothing of the library's.

// `squares` has '#', '.' or a letter for each square. `words` has the puzzle's own words.
pub data Model {
  width: Int,
  squares: List<u8>,
  words: List<Text>,
  listed: List<Text>,
  banned: Set<Text> = Set(),
}

// The across runs and then the down runs, each in the order of their first squares.
pub fn Model.slots(self) -> List<List<Int>> {
  var slots = List<List<Int>>()
  for (down, right) in [(0, 1), (1, 0)] {
    for start in 0..@squares.size {
      var row = start / @width, column = start % @width, run = List<Int>()
      if @is_open(row - down, column - right) { continue }
      while @is_open(row, column) {
        run.push(row * @width + column)
        row += down
        column += right
      }

      if run.size >= 2 { slots.push(run) }
    }
  }

  slots
}

fn Model.is_open(self, row: Int, column: Int) -> Bool {
  0 <= column < @width and @squares.get(row * @width + column) is some(square) and square != '#'
}

fn Model.conflicts(self, squares: [Int], word: Str) -> Bool {
  for position, square in squares {
    if @squares[square] != '.' and @squares[square] != word[position] { return true }
  }

  false
}

// Returns the words for `slot` that `other` allows, when it has `choices` left.
fn allowed(
  slots: [List<Int>],
  other: Int,
  choices: [Text],
  slot: Int,
  take words: List<Text>,
) -> List<Text> {
  if other == slot { return words }
  if choices is [only] { words.retain(word => word != only) }
  for position, square in slots[slot] {
    at = slots[other].find(square) else continue
    words.retain(word => choices.any(crossing => crossing[at] == word[position]))
  }

  words
}

// Returns the words for `slot` that every other slot allows.
pub fn allowed_by_all(
  slots: [List<Int>],
  left: [List<Text>],
  slot: Int,
  take words: List<Text>,
) -> List<Text> {
  for other, choices in left {
    if not words.is_empty() { words = allowed(slots, other, choices, slot, words) }
  }

  words
}

// For each slot, the words of its length.
pub fn Model.all_words(self, slots: [List<Int>]) -> List<List<Text>> {
  words = Set.of(@words).keys().sorted()
  slots.map(squares => words.filter(word => word.size == squares.size))
}

// Returns each slot's words that don't conflict with a letter.
pub fn Model.fitting(self, slots: [List<Int>], take left: List<List<Text>>) -> List<List<Text>> {
  for slot, squares in slots { left[slot].retain(word => not @conflicts(squares, word)) }
  left
}

// What the rules leave, if only the chosen slots start with their fitting words.
pub fn settled(slots: [List<Int>], fitting: [List<Text>], chosen: [Int]) -> List<List<Text>> {
  var left = List.filled(slots.size, List<Text>())
  for slot in chosen { left[slot] = fitting[slot] }
  loop {
    next = List.filled_by(slots.size, slot => allowed_by_all(slots, left, slot, left[slot]))
    if next == left { return left }
    left = next
  }
}

// Lets the slots take turns, round and round the grid, at removing what they rule out. Returns the
// `dead` slots that are empty after the first turn that leaves any of them so.
pub fn first_to_run_out(slots: [List<Int>], take left: List<List<Text>>, dead: [Int]) -> List<Int> {
  loop {
    before = left
    for source in 0..slots.size {
      found = dead.filter(slot => left[slot].is_empty())
      if not found.is_empty() { return found }
      left =
        List.filled_by(slots.size, slot => allowed(slots, source, left[source], slot, left[slot]))
    }

    if left == before { return [] }
  }
}

pub fn connected_to(slots: [List<Int>], start: Int) -> List<Int> {
  var part: List<Int> = [start]
  for _ in slots {
    for slot, squares in slots {
      if part.any(other => slots[other].any(square => squares.has(square))) {
        part.push_unique(slot)
      }
    }
  }

  part
}

// Tries every word in each slot from `answers.size` on, and passes on each valid complete fill.
pub fn Model.each_fill(
  self,
  slots: [List<Int>],
  answers: List<Text>,
  edit fills: List<List<Text>>,
) {
  squares = slots.get(answers.size) else {
    fills.push(answers)
    return
  }

  for word in Set.of(@words) {
    if word.size != squares.size or answers.has(word) { continue }
    var filled = self, fits = true
    for position, square in squares {
      if @squares[square] != '.' and @squares[square] != word[position] { fits = false }
      filled.squares[square] = word[position]
    }

    if fits { filled.each_fill(slots, answers + [word], edit fills) }
  }
}

// An edit of the puzzle. Rows and columns count from 0.
pub type Move =
  | enter(row: Int, column: Int, letter: u8)
  | erase(row: Int, column: Int)
  | place(slot: Size, word: Text)
  | clear(slot: Size)
  | clear_all(slot: Size)
  | add(Text)
  | ban(Text)

pub fn Model.after(self, move: Move) -> Model {
  var next = self
  slots = @slots()
  match move {
    :enter(row, column, letter) => next.squares[row * @width + column] = letter
    :erase(row, column) => next.squares[row * @width + column] = '.'
    :place(slot, word) => {
      for position, square in slots[slot] { next.squares[square] = word[position] }
      next.words.push_unique(word)
    }
    :clear(slot) => for square in slots[slot] {
      crossings = slots.filter(other => other != slots[slot] and other.has(square))
      if not crossings.any(other => other.all(at => @squares[at] != '.')) {
        next.squares[square] = '.'
      }
    }
    :clear_all(slot) => for square in slots[slot] { next.squares[square] = '.' }
    :add(word) => {
      next.words.push_unique(word)
      _ = next.banned.swap_remove(word)
    }
    :ban(word) => {
      next.words.retain(other => other != word)
      next.banned.add(word)
    }
  }

  next
}

pub fn Model.refuses(self, move: Move) -> Bool {
  match move {
    :enter(row, column, _) | :erase(row, column) => not @is_open(row, column)
    :place(slot, word) => word.size != @slots()[slot].size or @banned.has(word)
    :add(word) | :ban(word) => word.is_empty()
    :clear(_) | :clear_all(_) => false
  }
}
