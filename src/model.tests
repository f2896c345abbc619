// Plays random edits on a Puzzle, and compares it with a slow model that's written from the spec.
// The model works on plain text, and calls nothing of the library's.
import random
import ./grid { Grid }
import ./letters { spell }
import ./puzzle { Puzzle }
import ./refusals { Locked }
import ./test_helpers { letter_of, spelled, word_of }
import ./words { WordList }

// `squares` has '#', '.' or a letter for each square. `words` has the puzzle's own words.
data Model {
  width: Int,
  squares: List<u8>,
  words: List<Text>,
  listed: List<Text>,
  banned: Set<Text> = Set(),
}

// The across runs and then the down runs, each in the order of their first squares.
fn Model.slots(self) -> List<List<Int>> {
  var slots = List<List<Int>>()
  for (down, right) in [(0, 1), (1, 0)] {
    for start in 0..@squares.size {
      var row = start / @width, column = start % @width, run = List<Int>()
      if @is_open(row - down, column - right) { continue }
      while @is_open(row, column) {
        run.push(row * @width + column)
        row += down
        column += right
      }

      if run.size >= 2 { slots.push(run) }
    }
  }

  slots
}

fn Model.is_open(self, row: Int, column: Int) -> Bool {
  0 <= column < @width and @squares.get(row * @width + column) is some(square) and square != '#'
}

fn Model.conflicts(self, squares: [Int], word: Str) -> Bool {
  for position, square in squares {
    if @squares[square] != '.' and @squares[square] != word[position] { return true }
  }

  false
}

// Returns the words for `slot` that `other` allows, when it has `choices` left.
fn allowed(
  slots: [List<Int>],
  other: Int,
  choices: [Text],
  slot: Int,
  take words: List<Text>,
) -> List<Text> {
  if other == slot { return words }
  if choices is [only] { words.retain(word => word != only) }
  for position, square in slots[slot] {
    at = slots[other].find(square) else continue
    words.retain(word => choices.any(crossing => crossing[at] == word[position]))
  }

  words
}

// Returns the words for `slot` that every other slot allows.
fn allowed_by_all(
  slots: [List<Int>],
  left: [List<Text>],
  slot: Int,
  take words: List<Text>,
) -> List<Text> {
  for other, choices in left {
    if not words.is_empty() { words = allowed(slots, other, choices, slot, words) }
  }

  words
}

// For each slot, the words of its length.
fn Model.all_words(self, slots: [List<Int>]) -> List<List<Text>> {
  words = Set.of(@words).keys().sorted()
  slots.map(squares => words.filter(word => word.size == squares.size))
}

// Returns each slot's words that don't conflict with a letter.
fn Model.fitting(self, slots: [List<Int>], take left: List<List<Text>>) -> List<List<Text>> {
  for slot, squares in slots { left[slot].retain(word => not @conflicts(squares, word)) }
  left
}

// What the rules leave, if only the chosen slots start with their fitting words.
fn settled(slots: [List<Int>], fitting: [List<Text>], chosen: [Int]) -> List<List<Text>> {
  var left = List.filled(slots.size, List<Text>())
  for slot in chosen { left[slot] = fitting[slot] }
  loop {
    next = List.filled_by(slots.size, slot => allowed_by_all(slots, left, slot, left[slot]))
    if next == left { return left }
    left = next
  }
}

// Lets the slots take turns, round and round the grid, at removing what they rule out. Returns the
// `dead` slots that are empty after the first turn that leaves any of them so.
fn first_to_run_out(slots: [List<Int>], take left: List<List<Text>>, dead: [Int]) -> List<Int> {
  loop {
    before = left
    for source in 0..slots.size {
      found = dead.filter(slot => left[slot].is_empty())
      if not found.is_empty() { return found }
      left =
        List.filled_by(slots.size, slot => allowed(slots, source, left[source], slot, left[slot]))
    }

    if left == before { return [] }
  }
}

fn connected_to(slots: [List<Int>], start: Int) -> List<Int> {
  var part: List<Int> = [start]
  for _ in slots {
    for slot, squares in slots {
      if part.any(other => slots[other].any(square => squares.has(square))) {
        part.push_unique(slot)
      }
    }
  }

  part
}

// Tries every word in each slot from `answers.size` on, and passes on each valid complete fill.
fn Model.each_fill(self, slots: [List<Int>], answers: List<Text>, edit fills: List<List<Text>>) {
  squares = slots.get(answers.size) else {
    fills.push(answers)
    return
  }

  for word in Set.of(@words) {
    if word.size != squares.size or answers.has(word) { continue }
    var filled = self, fits = true
    for position, square in squares {
      if @squares[square] != '.' and @squares[square] != word[position] { fits = false }
      filled.squares[square] = word[position]
    }

    if fits { filled.each_fill(slots, answers + [word], edit fills) }
  }
}

// An edit of the puzzle. Rows and columns count from 0.
type Move =
  | enter(row: Int, column: Int, letter: u8)
  | erase(row: Int, column: Int)
  | place(slot: Size, word: Text)
  | clear(slot: Size)
  | clear_all(slot: Size)
  | add(Text)
  | ban(Text)

fn Model.after(self, move: Move) -> Model {
  var next = self
  slots = @slots()
  match move {
    :enter(row, column, letter) => next.squares[row * @width + column] = letter
    :erase(row, column) => next.squares[row * @width + column] = '.'
    :place(slot, word) => {
      for position, square in slots[slot] { next.squares[square] = word[position] }
      next.words.push_unique(word)
    }
    :clear(slot) => for square in slots[slot] {
      crossings = slots.filter(other => other != slots[slot] and other.has(square))
      if not crossings.any(other => other.all(at => @squares[at] != '.')) {
        next.squares[square] = '.'
      }
    }
    :clear_all(slot) => for square in slots[slot] { next.squares[square] = '.' }
    :add(word) => {
      next.words.push_unique(word)
      _ = next.banned.swap_remove(word)
    }
    :ban(word) => {
      next.words.retain(other => other != word)
      next.banned.add(word)
    }
  }

  next
}

// With walls, every third column is all blocks, which cuts the grid into parts.
data World { width: Int, height: Int, alphabet: Int, most_words: Int, has_walls: Bool = false }

fn World.letter(self, edit rng: random.Rng) -> u8 { u8('A' + rng.below(@alphabet)) }

fn World.model(self, edit rng: random.Rng) -> Model {
  var squares = List<u8>(), words = List<Text>()
  for square in 0..@width * @height {
    is_block = rng.chance(0.2) or (@has_walls and square % @width % 3 == 2)
    squares.push(if is_block { '#' } else if rng.chance(0.05) { @letter(edit rng) } else { '.' })
  }

  longest = if @has_walls { @height } else { max(@width, @height) }
  for _ in 0..rng.between(@most_words / 3, @most_words) {
    var word = ""
    for _ in 0..2 + rng.below(longest - 1) { word.push_char(Char(@letter(edit rng))) }
    words.push(word)
  }

  Model { width: @width, squares, words, listed: words }
}

// The word is a candidate, a banned word, or random letters, which may be of any length.
fn World.word_move(self, edit rng: random.Rng, model: Model, candidates: [List<Text>]) -> Move {
  slots = model.slots()
  slot = rng.below(slots.size)
  var made_up = ""
  for _ in 0..if rng.chance(0.85) { slots[slot].size } else { rng.below(6) } {
    made_up.push_char(Char(@letter(edit rng)))
  }

  known = if rng.chance(0.7) { candidates[slot] } else { model.banned.keys() }
  word = if known.is_empty() or rng.chance(0.4) { made_up } else { known[rng.below(known.size)] }
  match rng.below(10) {
    0 => :clear(slot)
    1 => :clear_all(slot)
    2..=4 => :add(word)
    5 | 6 => :ban(word)
    else => :place(slot, word)
  }
}

fn Model.refuses(self, move: Move) -> Bool {
  match move {
    :enter(row, column, _) | :erase(row, column) => not @is_open(row, column)
    :place(slot, word) => word.size != @slots()[slot].size or @banned.has(word)
    :add(word) | :ban(word) => word.is_empty()
    :clear(_) | :clear_all(_) => false
  }
}

// Any command that changes a puzzle, apart from locking and unlocking.
type Step = make(Move) | undo

// Returns false for an undo that had nothing to take back.
fn take_step(edit puzzle: Puzzle, step: Step) -> ignorable Bool {
  :make(move) = step else return puzzle.undo()
  match move {
    :enter(row, column, letter) => puzzle.enter(row, column, letter_of(Char(letter)))
    :erase(row, column) => puzzle.erase(row, column)
    :place(slot, word) => puzzle.place(slot, word_of(word))
    :clear(slot) => puzzle.clear(slot)
    :clear_all(slot) => puzzle.clear_all(slot)
    :add(word) => puzzle.add(word_of(word))
    :ban(word) => puzzle.ban(word_of(word))
  }

  true
}

fn compare(puzzle: Puzzle, model: Model) {
  expect puzzle.letters().map(entered => entered?.char)
    == model.squares.map(square => if square.is_letter() { some(Char(square)) } else { none })

  changes = puzzle.changes()
  listed = Set.of(model.listed)
  expect changes.added.map(word => spell(word))
    == model.words.filter(word => not listed.has(word)).sorted()
  expect changes.banned.map(word => spell(word)) == model.banned.keys().sorted()

  actual = spelled(puzzle)
  slots = model.slots()
  for slot, words in actual {
    expect puzzle.candidate_count(slot) == words.size
    expect puzzle.first_candidates(slot, 2).map(word => spell(word)) == words.first_items(2)
    expect puzzle.is_dead_end(slot) == words.is_empty()
  }

  // A word is missing exactly when a rule drops it.
  fitting = model.fitting(slots, model.all_words(slots))
  for slot, words in fitting {
    expect actual[slot] == allowed_by_all(slots, actual, slot, words)
  }

  // The slots that have words have all that they would if the dead ends weren't in the grid.
  live = List.filled_by(slots.size, slot => Int(slot)).filter(slot => not actual[slot].is_empty())
  expect actual == settled(slots, fitting, live)
  expect (puzzle.first_dead_end() is none) == (live.size == slots.size)

  // No dead part could join them.
  var tried = copy live
  for slot in 0..slots.size {
    if tried.has(slot) { continue }
    part = connected_to(slots, slot)
    joined = settled(slots, fitting, live + part)
    expect (live + part).any(other => joined[other].is_empty())
    tried.append(part)
  }

  // The rules may leave a choice of dead ends, but the order of the edits mustn't affect it.
  if puzzle.first_dead_end() is some(first) {
    expect actual[first].is_empty() and actual == spelled(puzzle_of(model))
  }
}

fn dead_ends_of(puzzle: Puzzle) -> List<Int> {
  slots = List.filled_by(puzzle.grid().slots.size, slot => Int(slot))
  slots.filter(slot => puzzle.is_dead_end(slot))
}

// `start` has the words that the latest ripple began with, before its letters were applied.
fn check_first_dead_end(puzzle: Puzzle, model: Model, start: List<List<Text>>) {
  first = puzzle.first_dead_end() else return
  slots = model.slots()
  dead = dead_ends_of(puzzle)
  var earliest = first_to_run_out(slots, model.fitting(slots, start), dead)

  // If two parts compete for a word, the dead end may be in one that this ripple left alone.
  if earliest.is_empty() {
    earliest = first_to_run_out(slots, model.fitting(slots, model.all_words(slots)), dead)
  }

  if earliest.is_empty() { expect first == dead[0] } else { expect earliest.has(first) }
}

fn puzzle_of(model: Model) -> Puzzle {
  rows = model.squares.chunks(model.width).map(row => row.utf8_lossy())
  Puzzle.new(Grid.parse(rows.join("\n")), WordList.parse(model.words.join("\n")))
}

// What a puzzle showed before a step, and so has to show again once that's undone.
data Seen { model: Model, candidates: List<List<Text>>, dead_end: Size? }

// Checks which dead end is named once the move has turned `before` into `model`.
fn check_dead_end_after(move: Move, before: Seen, puzzle: Puzzle, model: Model) {
  square = match move {
    :enter(row, column, _) | :erase(row, column) => row * model.width + column
    else => {
      expected = if model == before.model {
        before.dead_end
      } else {
        puzzle_of(model).first_dead_end()
      }

      expect puzzle.first_dead_end() == expected
      return
    }
  }

  previous = before.model.squares[square]
  if previous != '.' and previous != model.squares[square] {
    check_first_dead_end(puzzle, model, model.all_words(model.slots()))
  } else if before.dead_end is some(first) and puzzle.is_dead_end(first) {
    expect puzzle.first_dead_end() == first
  } else {
    check_first_dead_end(puzzle, model, before.candidates)
  }
}

// Returns none if it draws a block, or an edit of a word in a grid that has no slots.
fn draw_step(world: World, edit rng: random.Rng, now: Seen, has_word_moves: Bool) -> Step? {
  if rng.chance(0.25) { return :undo }
  if has_word_moves and rng.chance(0.65) {
    if now.candidates.is_empty() { return none }
    return :make(world.word_move(edit rng, now.model, now.candidates))
  }

  square = rng.below(now.model.squares.size)
  if now.model.squares[square] == '#' { return none }
  (row, column) = (square / world.width, square % world.width)
  :make(
    if rng.chance(0.35) { :erase(row, column) } else { :enter(row, column, world.letter(edit rng)) }
  )
}

// Calls `check` at the start and after each step. Each undo is compared with what was seen before.
fn play(world: World, seed: Int, check: fn(Puzzle, Model), has_word_moves: Bool = false) {
  var rng = random.new(seed), model = world.model(edit rng)
  var puzzle = puzzle_of(model), past = List<Seen>()
  check(puzzle, model)
  check_first_dead_end(puzzle, model, model.all_words(model.slots()))
  for turn in 0..30 {
    before = Seen { model, candidates: spelled(puzzle), dead_end: puzzle.first_dead_end() }
    step: Step = if turn >= 20 {
      :undo
    } else {
      draw_step(world, edit rng, before, has_word_moves) else continue
    }

    match step {
      :undo => {
        expect take_step(edit puzzle, step) == not past.is_empty()
        earlier = past.pop() else continue
        expect spelled(puzzle) == earlier.candidates and puzzle.first_dead_end() == earlier.dead_end
        model = earlier.model
      }
      :make(move) if model.refuses(move) => expect take_step(edit puzzle, step) fails _
      :make(move) => {
        take_step(edit puzzle, step)
        model = model.after(move)
        check_dead_end_after(move, before, puzzle, model)
        past.push(before)
      }
    }

    check(puzzle, model)
  }
}

const tiny = World { width: 3, height: 3, alphabet: 3, most_words: 30 }
const strip = World { width: 5, height: 2, alphabet: 2, most_words: 30 }

// This has up to four parts, which compete for a few words.
const islands = World { width: 11, height: 2, alphabet: 4, most_words: 16, has_walls: true }

// This has over 64 words of a length, so its sets take more than one machine word.
const wordy = World { width: 4, height: 3, alphabet: 6, most_words: 400 }

test "small puzzles match the model" (seed: Int) { play(each(tiny, strip, islands), seed, compare) }

test "puzzles with many words match the model" { play(wordy, each(0..10), compare) }

test "small puzzles match the model when whole words are edited too" (seed: Int) {
  play(each(tiny, strip, islands), seed, compare, has_word_moves: true)
}

test "puzzles with many words match the model when whole words are edited too" {
  play(wordy, each(0..10), compare, has_word_moves: true)
}

test "a dead end in one part spares the others" {
  var spared_count = 0
  for seed in 0..100 {
    play(islands, seed, (puzzle, model) => {
      compare(puzzle, model)
      if puzzle.first_dead_end() is not none and spelled(puzzle).any(words => words.size > 0) {
        spared_count += 1
      }
    })
  }

  expect spared_count > 500
}

// It took a long search to find this grid.
test "if every slot that ran out gets words back, the first dead end in the grid is named" {
  rows = ".#####.B#.###A" + ".##B.#..#.A###"
  words: List<Text> = ["AB", "BA", "BB"]
  model = Model { width: 14, squares: rows.bytes, words, listed: words }
  (puzzle, slots) = (puzzle_of(model), model.slots())
  dead = dead_ends_of(puzzle)
  compare(puzzle, model)
  expect first_to_run_out(slots, model.fitting(slots, model.all_words(slots)), dead) == []
  expect puzzle.first_dead_end() is some(first) and first == dead[0]
}

test "every word of every valid fill is a candidate" {
  var fill_count = 0, dead_end_count = 0
  for seed in 0..60 {
    play(if seed % 2 == 0 { tiny } else { strip }, seed, (puzzle, model) => {
      var fills = List<List<Text>>()
      model.each_fill(model.slots(), [], edit fills)
      candidates = spelled(puzzle)
      for fill in fills {
        for slot, answer in fill { expect candidates[slot].has(answer) }
      }

      fill_count += fills.size
      if puzzle.first_dead_end() is not none { dead_end_count += 1 }
    })
  }

  // The random puzzles have to reach both kinds of state, or these tests would show little.
  expect fill_count > 1000 and dead_end_count > 100
}

// Unlike `draw_step`, this may write in a block.
fn draw_any_step(
  world: World,
  edit rng: random.Rng,
  model: Model,
  candidates: [List<Text>],
) -> Step {
  (row, column) = (rng.below(world.height), rng.below(world.width))
  match rng.below(10) {
    0..=2 => :undo
    3 | 4 => :make(:enter(row, column, world.letter(edit rng)))
    5 => :make(:erase(row, column))
    else => :make(world.word_move(edit rng, model, candidates))
  }
}

fn expect_alike(puzzle: Puzzle, other: Puzzle) {
  expect puzzle.letters() == other.letters() and puzzle.changes() == other.changes()
  expect spelled(puzzle) == spelled(other) and puzzle.first_dead_end() == other.first_dead_end()
}

// Plays beside a twin that's never locked, which shows what each step would do. The tests above
// compare such a twin with the model. Returns the steps that were refused for a lock.
fn play_with_locks(world: World, seed: Int) -> List<Step> {
  var rng = random.new(seed), refused = List<Step>(), locked = Set<Size>()
  model = world.model(edit rng)
  slots = model.slots()
  if slots.is_empty() { return [] }

  var puzzle = puzzle_of(model), twin = puzzle_of(model)
  for _ in 0..40 {
    chosen = rng.below(slots.size)
    if rng.chance(0.4) {
      puzzle.lock(chosen)
      locked.add(chosen)
    } else {
      puzzle.unlock(chosen)
      _ = locked.swap_remove(chosen)
    }

    step = draw_any_step(world, edit rng, model, spelled(twin))
    var next = copy twin
    take_step(edit next, step) catch _ {
      expect take_step(edit puzzle, step) fails _
      continue
    }

    losers = locked.keys().filter(slot => slots[slot].any(at => {
      twin.letters()[at] is not none and twin.letters()[at] != next.letters()[at]
    }))

    if step is not :undo and losers.min() is some(first) {
      var named: Size? = none
      take_step(edit puzzle, step) catch Locked(refusal) { named = refusal.slot }
      expect named == first
      refused.push(step)
    } else {
      take_step(edit puzzle, step)
      twin = next
    }

    expect_alike(puzzle, twin)
    expect puzzle.locks() == locked.keys().sorted()
  }

  // No step was lost or gained, and no lock is in the way of one.
  for slot in 0..slots.size { puzzle.lock(slot) }
  while twin.undo() {
    expect puzzle.undo()
    expect_alike(puzzle, twin)
  }

  expect not puzzle.undo() and puzzle.locks().size == slots.size
  refused
}

test "locks refuse just the edits that would take a letter, and change nothing else" (seed: Int) {
  _ = play_with_locks(each(tiny, strip, islands), seed)
}

test "random play meets a lock with each kind of edit that can take a letter" {
  var refused = List<Step>()
  for seed in 0..30 { refused.append(play_with_locks(tiny, seed)) }
  expect refused.any(step => step is :make(:enter(_, _, _)))
  expect refused.any(step => step is :make(:erase(_, _)))
  expect refused.any(step => step is :make(:place(_, _)))
  expect refused.any(step => step is :make(:clear(_)))
  expect refused.any(step => step is :make(:clear_all(_)))
}
