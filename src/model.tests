// Plays random edits on a Puzzle, and compares it with a slow model that's written from the spec.
// The model works on plain text, and calls nothing of the library's.
import random
import ./grid { Grid }
import ./letters { Letter, spell }
import ./puzzle { Puzzle }
import ./words { WordList }

// `squares` has '#', '.' or a letter for each square.
data Model { width: Int, squares: List<u8>, words: List<Text> }

// The across runs and then the down runs, each in the order of their first squares.
fn Model.slots(self) -> List<List<Int>> {
  var slots = List<List<Int>>()
  for (down, right) in [(0, 1), (1, 0)] {
    for start in 0..@squares.size {
      var row = start / @width, column = start % @width, run = List<Int>()
      if @is_open(row - down, column - right) { continue }
      while @is_open(row, column) {
        run.push(row * @width + column)
        row += down
        column += right
      }

      if run.size >= 2 { slots.push(run) }
    }
  }

  slots
}

fn Model.is_open(self, row: Int, column: Int) -> Bool {
  0 <= column < @width and @squares.get(row * @width + column) is some(square) and square != '#'
}

fn Model.drops(self, slots: [List<Int>], left: [List<Text>], slot: Int, word: Str) -> Bool {
  for position, square in slots[slot] {
    if @squares[square] != '.' and @squares[square] != word[position] { return true }
  }

  for other, squares in slots {
    if other == slot { continue }
    if left[other].size == 1 and left[other][0] == word { return true }
    for position, square in slots[slot] {
      at = squares.find(square) else continue
      if not left[other].any(crossing => crossing[at] == word[position]) { return true }
    }
  }

  false
}

fn Model.candidates(self) -> List<List<Text>> {
  slots = @slots()
  words = Set.of(@words).keys().sorted()
  var left = slots.map(squares => words.filter(word => word.size == squares.size))
  loop {
    next = List.filled_by(slots.size, slot => {
      left[slot].filter(word => not @drops(slots, left, slot, word))
    })

    if next == left { return left }
    left = next
  }
}

// Tries every word in each slot from `answers.size` on, and passes on each valid complete fill.
fn Model.each_fill(self, slots: [List<Int>], answers: List<Text>, edit fills: List<List<Text>>) {
  squares = slots.get(answers.size) else {
    fills.push(answers)
    return
  }

  for word in Set.of(@words) {
    if word.size != squares.size or answers.has(word) { continue }
    var filled = self, fits = true
    for position, square in squares {
      if @squares[square] != '.' and @squares[square] != word[position] { fits = false }
      filled.squares[square] = word[position]
    }

    if fits { filled.each_fill(slots, answers + [word], edit fills) }
  }
}

data World { width: Int, height: Int, alphabet: Int, most_words: Int }

fn World.letter(self, edit rng: random.Rng) -> u8 { u8('A' + rng.below(@alphabet)) }

fn World.model(self, edit rng: random.Rng) -> Model {
  var squares = List<u8>(), words = List<Text>()
  for _ in 0..@width * @height {
    squares.push(
      if rng.chance(0.2) { '#' } else if rng.chance(0.05) { @letter(edit rng) } else { '.' }
    )
  }

  for _ in 0..rng.between(@most_words / 3, @most_words) {
    var word = ""
    for _ in 0..2 + rng.below(max(@width, @height) - 1) { word.push_char(Char(@letter(edit rng))) }
    words.push(word)
  }

  Model { width: @width, squares, words }
}

fn spelled(puzzle: Puzzle) -> List<List<Text>> {
  List.filled_by(puzzle.grid().slots.size, slot => puzzle.candidates(slot).map(word => spell(word)))
}

fn compare(puzzle: Puzzle, model: Model) {
  expect puzzle.letters().map(entered => entered?.char)
    == model.squares.map(square => if square.is_letter() { some(Char(square)) } else { none })

  actual = spelled(puzzle)
  slots = model.slots()
  for slot, words in actual {
    expect puzzle.candidate_count(slot) == words.size
    expect puzzle.first_candidates(slot, 2).map(word => spell(word)) == words.first_items(2)
    expect puzzle.is_dead_end(slot) == words.is_empty()
    expect not words.any(word => model.drops(slots, actual, slot, word))
  }

  // At a dead end, the order of removals can matter if the grid is in separate parts (NOTES.md).
  expected = model.candidates()
  if puzzle.first_dead_end() is some(slot) {
    expect actual[slot].is_empty() and expected.any(words => words.is_empty())
  } else {
    expect actual == expected and not expected.any(words => words.is_empty())
  }
}

// Calls `check` at the start and after each step. Each undo is compared with what was seen before.
fn play(world: World, seed: Int, check: fn(Puzzle, Model)) {
  var rng = random.new(seed), model = world.model(edit rng)
  rows = model.squares.chunks(world.width).map(row => row.utf8_lossy())
  var puzzle = Puzzle.new(Grid.parse(rows.join("\n")), WordList.parse(model.words.join("\n")))
  var past = List<(Model, List<List<Text>>, Size?)>()
  check(puzzle, model)
  for step in 0..30 {
    if step >= 20 or rng.chance(0.25) {
      expect puzzle.undo() == not past.is_empty()
      (earlier, candidates, dead_end) = past.pop() else continue
      expect spelled(puzzle) == candidates and puzzle.first_dead_end() == dead_end
      model = earlier
    } else {
      square = rng.below(model.squares.size)
      if model.squares[square] == '#' { continue }
      past.push((model, spelled(puzzle), puzzle.first_dead_end()))
      (row, column) = (square / world.width, square % world.width)
      model.squares[square] = if rng.chance(0.35) { '.' } else { world.letter(edit rng) }
      match Letter.of(Char(model.squares[square])) {
        some(letter) => puzzle.enter(row, column, letter)
        none => puzzle.erase(row, column)
      }
    }

    check(puzzle, model)
  }
}

const tiny = World { width: 3, height: 3, alphabet: 3, most_words: 30 }
const strip = World { width: 5, height: 2, alphabet: 2, most_words: 30 }

// This has over 64 words of a length, so its sets take more than one machine word.
const wordy = World { width: 4, height: 3, alphabet: 6, most_words: 400 }

test "small puzzles match the model" (seed: Int) { play(each(tiny, strip), seed, compare) }

test "puzzles with many words match the model" { play(wordy, each(0..10), compare) }

test "every word of every valid fill is a candidate" {
  var fill_count = 0, dead_end_count = 0
  for seed in 0..60 {
    play(if seed % 2 == 0 { tiny } else { strip }, seed, (puzzle, model) => {
      var fills = List<List<Text>>()
      model.each_fill(model.slots(), [], edit fills)
      candidates = spelled(puzzle)
      for fill in fills {
        for slot, answer in fill { expect candidates[slot].has(answer) }
      }

      fill_count += fills.size
      if puzzle.first_dead_end() is not none { dead_end_count += 1 }
    })
  }

  // The random puzzles have to reach both kinds of state, or these tests would show little.
  expect fill_count > 1000 and dead_end_count > 100
}
