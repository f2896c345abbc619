// A part of a grid is a group of slots that crossings connect. Most grids have just one.
import bitset { BitSet }
import ./board { Board }
import ./grid { SlotId }
import ./rules { Sets, crosses, is_crossed, is_empty, is_stable, rules_out }

// Nothing outside these slots crosses one of them.
pub spec fn is_closed(board: Board, part: BitSet) -> Bool {
  every slot: Int {
    every other: Int {
      if part.has(slot) and crosses(board, slot, other) { part.has(other) }
    }
  }
}

// Once a ripple has ended, either both of these slots have words or neither does.
pub spec fn share_fate(board: Board, a: Int, b: Int) -> Bool {
  every sets: Sets {
    if is_stable(board, sets) { is_empty(sets, a) == is_empty(sets, b) }
  }
}

// An empty slot offers no letter to its crossings.
pub proof fn emptiness_spreads(board: Board, sets: Sets, source: Int, slot: Int) {
  require 0 <= source < sets.size and is_empty(sets, source) and crosses(board, source, slot)
  claim every id: Int { rules_out(board, source, sets[source].value, slot, id) }
}

pub proof fn crossings_share_fate(board: Board, a: Int, b: Int) {
  require crosses(board, a, b)
  claim share_fate(board, a, b) and crosses(board, b, a)

  prove every sets: Sets {
    if is_stable(board, sets) { is_empty(sets, a) == is_empty(sets, b) }
  } by {
    if is_empty(sets, a) { emptiness_spreads(board, sets, a, b) }
    if is_empty(sets, b) { emptiness_spreads(board, sets, b, a) }
  }
}

// Returns true if another slot crosses this one.
pub fn has_crossing(board: Board, slot: SlotId) -> Bool {
  claim result == is_crossed(board, slot)

  not crossing_slots(board, slot).is_empty()
}

// Returns true if the grid has crossings, and they connect all of its slots.
pub fn is_one_part(board: Board) -> Bool {
  claim if result {
    every slot in 0..board.grid.slots.size {
      is_crossed(board, slot) and share_fate(board, 0, slot)
    }
  }

  slot_count = board.grid.slots.size
  slot_count > 1 and part_of(board, 0).has_all(BitSet.new().complement(slot_count))
}

// Returns this slot and all the slots that it's connected to.
pub fn part_of(board: Board, start: SlotId) -> BitSet {
  claim result.has(start) and is_closed(board, result)
  claim every slot: Int {
    if result.has(slot) { is_tied(board, start, slot) }
  }

  claim terminates

  var is_seen = List.filled(board.grid.slots.size, false), part = BitSet.new()
  var to_visit: List<SlotId> = [start]
  is_seen[start] = true
  while to_visit.pop() is some(slot) {
    invariant is_seen.size == board.grid.slots.size and is_seen[start]
    invariant every seen in 0..is_seen.size {
      if is_seen[seen] { part.has(seen) or to_visit.has(seen) }
    }

    invariant every member: Int {
      if part.has(member) { is_tied(board, start, member) }
    }

    invariant every member in to_visit { is_tied(board, start, member) }
    invariant every member: Int {
      every other in 0..is_seen.size {
        if part.has(member) and crosses(board, member, other) { is_seen[other] }
      }
    }

    decreases is_seen.count(seen => not seen) + to_visit.size

    part.add(slot)
    spec work = is_seen.count(seen => not seen) + to_visit.size
    spec was_seen = is_seen
    neighbors = crossing_slots(board, slot)
    for done, other in neighbors {
      invariant is_seen.size == was_seen.size
      invariant work == is_seen.count(seen => not seen) + to_visit.size
      invariant every seen in 0..is_seen.size {
        if was_seen[seen] { is_seen[seen] }
      }

      invariant every k in 0..done { neighbors[k] < is_seen.size and is_seen[neighbors[k]] }
      invariant every seen in 0..is_seen.size {
        if is_seen[seen] { part.has(seen) or to_visit.has(seen) }
      }

      invariant every member in to_visit { is_tied(board, start, member) }

      proof crossings_share_fate(board, slot, other)
      if not is_seen[other] {
        is_seen[other] = true
        to_visit.push(other)
      }
    }
  }

  part
}

// What follows if a chain of crossings leads from `start` to `slot`.
pub spec fn is_tied(board: Board, start: Int, slot: Int) -> Bool {
  share_fate(board, start, slot)
    and (slot == start or (is_crossed(board, start) and is_crossed(board, slot)))
}

fn crossing_slots(board: Board, slot: SlotId) -> List<SlotId> {
  claim every other in result { crosses(board, slot, other) }
  claim every other: SlotId {
    if crosses(board, slot, other) { result.has(other) }
  }

  var found = List<SlotId>()
  squares = board.grid.slots[slot].squares
  for done, square in squares {
    invariant every k in 0..done {
      squares[k] < board.grid.places.size and every place in board.grid.places[squares[k]] {
        place.slot == slot or found.has(place.slot)
      }
    }

    for place in board.grid.places[square] {
      if place.slot != slot { found.push(place.slot) }
    }
  }

  found
}
