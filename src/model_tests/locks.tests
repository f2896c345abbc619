// Plays random edits on a Puzzle with random locks, and compares it with one that has none.
import random
import ../puzzle { Puzzle }
import ../refusals { Locked }
import ../test_helpers { spelled }
import ./model { Model }
import ./worlds { Step, World, islands, puzzle_of, strip, take_step, tiny }

// The step may be one that's refused, as for writing in a block.
fn draw_step(world: World, edit rng: random.Rng, model: Model, candidates: [List<Text>]) -> Step {
  (row, column) = (rng.below(world.height), rng.below(world.width))
  match rng.below(10) {
    0..=2 => :undo
    3 | 4 => :make(:enter(row, column, world.letter(edit rng)))
    5 => :make(:erase(row, column))
    else => :make(world.word_move(edit rng, model, candidates))
  }
}

fn expect_alike(puzzle: Puzzle, other: Puzzle) {
  expect puzzle.letters() == other.letters() and puzzle.changes() == other.changes()
  expect spelled(puzzle) == spelled(other) and puzzle.first_dead_end() == other.first_dead_end()
}

// Plays beside a twin that's never locked, which shows what each step would do. play.tests
// compares such a twin with the model. Returns the steps that were refused for a lock.
fn play_with_locks(world: World, seed: Int) -> List<Step> {
  var rng = random.new(seed), refused = List<Step>(), locked = Set<Size>()
  model = world.model(edit rng)
  slots = model.slots()
  if slots.is_empty() { return [] }

  var puzzle = puzzle_of(model), twin = puzzle_of(model)
  for _ in 0..40 {
    chosen = rng.below(slots.size)
    if rng.chance(0.4) {
      puzzle.lock(chosen)
      locked.add(chosen)
    } else {
      puzzle.unlock(chosen)
      _ = locked.swap_remove(chosen)
    }

    step = draw_step(world, edit rng, model, spelled(twin))
    var next = copy twin
    take_step(edit next, step) catch _ {
      expect take_step(edit puzzle, step) fails _
      continue
    }

    losers = locked.keys().filter(slot => slots[slot].any(at => {
      twin.letters()[at] is not none and twin.letters()[at] != next.letters()[at]
    }))

    if step is not :undo and losers.min() is some(first) {
      var named: Size? = none
      take_step(edit puzzle, step) catch Locked(refusal) { named = refusal.slot }
      expect named == first
      refused.push(step)
    } else {
      take_step(edit puzzle, step)
      twin = next
    }

    expect_alike(puzzle, twin)
    expect puzzle.locks() == locked.keys().sorted()
  }

  // No step was lost or gained, and no lock is in the way of one.
  for slot in 0..slots.size { puzzle.lock(slot) }
  while twin.undo() {
    expect puzzle.undo()
    expect_alike(puzzle, twin)
  }

  expect not puzzle.undo() and puzzle.locks().size == slots.size
  refused
}

test "locks refuse just the edits that would take a letter, and change nothing else" (seed: Int) {
  _ = play_with_locks(each(tiny, strip, islands), seed)
}

test "random play meets a lock with each kind of edit that can take a letter" {
  var refused = List<Step>()
  for seed in 0..30 { refused.append(play_with_locks(tiny, seed)) }
  expect refused.any(step => step is :make(:enter(_, _, _)))
  expect refused.any(step => step is :make(:erase(_, _)))
  expect refused.any(step => step is :make(:place(_, _)))
  expect refused.any(step => step is :make(:clear(_)))
  expect refused.any(step => step is :make(:clear_all(_)))
}
