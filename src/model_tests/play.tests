// Plays random edits on a Puzzle, and compares it with the model.
import random
import ../letters { spell }
import ../puzzle { Puzzle }
import ../test_helpers { spelled }
import ./model { Model, Move, allowed_by_all, connected_to, first_to_run_out, settled }
import ./worlds { Step, World, islands, puzzle_of, strip, take_step, tiny, wordy }

fn compare(puzzle: Puzzle, model: Model) {
  expect puzzle.letters().map(entered => entered?.char)
    == model.squares.map(square => if square.is_letter() { some(Char(square)) } else { none })

  changes = puzzle.changes()
  listed = Set.of(model.listed)
  expect changes.added.map(word => spell(word))
    == model.words.filter(word => not listed.has(word)).sorted()
  expect changes.banned.map(word => spell(word)) == model.banned.keys().sorted()

  actual = spelled(puzzle)
  slots = model.slots()
  for slot, words in actual {
    expect puzzle.candidate_count(slot) == words.size
    expect puzzle.first_candidates(slot, 2).map(word => spell(word)) == words.first_items(2)
    expect puzzle.is_dead_end(slot) == words.is_empty()
  }

  // A word is missing exactly when a rule drops it.
  fitting = model.fitting(slots, model.all_words(slots))
  for slot, words in fitting {
    expect actual[slot] == allowed_by_all(slots, actual, slot, words)
  }

  // The slots that have words have all that they would if the dead ends weren't in the grid.
  live = List.filled_by(slots.size, slot => Int(slot)).filter(slot => not actual[slot].is_empty())
  expect actual == settled(slots, fitting, live)
  expect (puzzle.first_dead_end() is none) == (live.size == slots.size)

  // No dead part could join them.
  var tried = copy live
  for slot in 0..slots.size {
    if tried.has(slot) { continue }
    part = connected_to(slots, slot)
    joined = settled(slots, fitting, live + part)
    expect (live + part).any(other => joined[other].is_empty())
    tried.append(part)
  }

  // The rules may leave a choice of dead ends, but the order of the edits mustn't affect it.
  if puzzle.first_dead_end() is some(first) {
    expect actual[first].is_empty() and actual == spelled(puzzle_of(model))
  }
}

fn dead_ends_of(puzzle: Puzzle) -> List<Int> {
  slots = List.filled_by(puzzle.grid().slots.size, slot => Int(slot))
  slots.filter(slot => puzzle.is_dead_end(slot))
}

// `start` has the words that the latest ripple began with, before its letters were applied.
fn check_first_dead_end(puzzle: Puzzle, model: Model, start: List<List<Text>>) {
  first = puzzle.first_dead_end() else return
  slots = model.slots()
  dead = dead_ends_of(puzzle)
  var earliest = first_to_run_out(slots, model.fitting(slots, start), dead)

  // If two parts compete for a word, the dead end may be in one that this ripple left alone.
  if earliest.is_empty() {
    earliest = first_to_run_out(slots, model.fitting(slots, model.all_words(slots)), dead)
  }

  if earliest.is_empty() { expect first == dead[0] } else { expect earliest.has(first) }
}

// What a puzzle showed before a step, and so has to show again once that's undone.
data Seen { model: Model, candidates: List<List<Text>>, dead_end: Size? }

// Checks which dead end is named once the move has turned `before` into `model`.
fn check_dead_end_after(move: Move, before: Seen, puzzle: Puzzle, model: Model) {
  square = match move {
    :enter(row, column, _) | :erase(row, column) => row * model.width + column
    else => {
      expected = if model == before.model {
        before.dead_end
      } else {
        puzzle_of(model).first_dead_end()
      }

      expect puzzle.first_dead_end() == expected
      return
    }
  }

  previous = before.model.squares[square]
  if previous != '.' and previous != model.squares[square] {
    check_first_dead_end(puzzle, model, model.all_words(model.slots()))
  } else if before.dead_end is some(first) and puzzle.is_dead_end(first) {
    expect puzzle.first_dead_end() == first
  } else {
    check_first_dead_end(puzzle, model, before.candidates)
  }
}

// Returns none if it draws a block, or an edit of a word in a grid that has no slots.
fn draw_step(world: World, edit rng: random.Rng, now: Seen, has_word_moves: Bool) -> Step? {
  if rng.chance(0.25) { return :undo }
  if has_word_moves and rng.chance(0.65) {
    if now.candidates.is_empty() { return none }
    return :make(world.word_move(edit rng, now.model, now.candidates))
  }

  square = rng.below(now.model.squares.size)
  if now.model.squares[square] == '#' { return none }
  (row, column) = (square / world.width, square % world.width)
  :make(
    if rng.chance(0.35) { :erase(row, column) } else { :enter(row, column, world.letter(edit rng)) }
  )
}

// Calls `check` at the start and after each step. Each undo is compared with what was seen before.
fn play(world: World, seed: Int, check: fn(Puzzle, Model), has_word_moves: Bool = false) {
  var rng = random.new(seed), model = world.model(edit rng)
  var puzzle = puzzle_of(model), past = List<Seen>()
  check(puzzle, model)
  check_first_dead_end(puzzle, model, model.all_words(model.slots()))
  for turn in 0..30 {
    before = Seen { model, candidates: spelled(puzzle), dead_end: puzzle.first_dead_end() }
    step: Step = if turn >= 20 {
      :undo
    } else {
      draw_step(world, edit rng, before, has_word_moves) else continue
    }

    match step {
      :undo => {
        expect take_step(edit puzzle, step) == not past.is_empty()
        earlier = past.pop() else continue
        expect spelled(puzzle) == earlier.candidates and puzzle.first_dead_end() == earlier.dead_end
        model = earlier.model
      }
      :make(move) if model.refuses(move) => expect take_step(edit puzzle, step) fails _
      :make(move) => {
        take_step(edit puzzle, step)
        model = model.after(move)
        check_dead_end_after(move, before, puzzle, model)
        past.push(before)
      }
    }

    check(puzzle, model)
  }
}

test "small puzzles match the model" (seed: Int) { play(each(tiny, strip, islands), seed, compare) }

test "puzzles with many words match the model" { play(wordy, each(0..10), compare) }

test "small puzzles match the model when whole words are edited too" (seed: Int) {
  play(each(tiny, strip, islands), seed, compare, has_word_moves: true)
}

test "puzzles with many words match the model when whole words are edited too" {
  play(wordy, each(0..10), compare, has_word_moves: true)
}

test "a dead end in one part spares the others" {
  var spared_count = 0
  for seed in 0..100 {
    play(islands, seed, (puzzle, model) => {
      compare(puzzle, model)
      if puzzle.first_dead_end() is not none and spelled(puzzle).any(words => words.size > 0) {
        spared_count += 1
      }
    })
  }

  expect spared_count > 500
}

// It took a long search to find this grid.
test "if every slot that ran out gets words back, the first dead end in the grid is named" {
  rows = ".#####.B#.###A" + ".##B.#..#.A###"
  words: List<Text> = ["AB", "BA", "BB"]
  model = Model { width: 14, squares: rows.bytes, words, listed: words }
  (puzzle, slots) = (puzzle_of(model), model.slots())
  dead = dead_ends_of(puzzle)
  compare(puzzle, model)
  expect first_to_run_out(slots, model.fitting(slots, model.all_words(slots)), dead) == []
  expect puzzle.first_dead_end() is some(first) and first == dead[0]
}

test "every word of every valid fill is a candidate" {
  var fill_count = 0, dead_end_count = 0
  for seed in 0..60 {
    play(if seed % 2 == 0 { tiny } else { strip }, seed, (puzzle, model) => {
      var fills = List<List<Text>>()
      model.each_fill(model.slots(), [], edit fills)
      candidates = spelled(puzzle)
      for fill in fills {
        for slot, answer in fill { expect candidates[slot].has(answer) }
      }

      fill_count += fills.size
      if puzzle.first_dead_end() is not none { dead_end_count += 1 }
    })
  }

  // The random puzzles have to reach both kinds of state, or these tests would show little.
  expect fill_count > 1000 and dead_end_count > 100
}
