// A part of a grid is a group of slots that crossings connect. Most grids have just one.
import bitset { BitSet }
import ./board { Board }
import ./grid { SlotId }

// Returns true if another slot crosses this one.
pub fn has_crossing(board: Board, slot: SlotId) -> Bool {
  not crossing_slots(board, slot).is_empty()
}

// Returns true if the grid has crossings, and they connect all of its slots.
pub fn is_one_part(board: Board) -> Bool {
  slot_count = board.grid.slots.size
  slot_count > 1 and part_of(board, 0).has_all(BitSet.new().complement(slot_count))
}

// Returns this slot and all the slots that it's connected to.
pub fn part_of(board: Board, start: SlotId) -> BitSet {
  var is_seen = List.filled(board.grid.slots.size, false), part = BitSet.new()
  var to_visit: List<SlotId> = [start]
  is_seen[start] = true
  while to_visit.pop() is some(slot) {
    part.add(slot)
    for other in crossing_slots(board, slot) {
      if not is_seen[other] {
        is_seen[other] = true
        to_visit.push(other)
      }
    }
  }

  part
}

fn crossing_slots(board: Board, slot: SlotId) -> List<SlotId> {
  var found = List<SlotId>()
  for square in board.grid.slots[slot].squares {
    for place in board.grid.places[square] {
      if place.slot != slot { found.push(place.slot) }
    }
  }

  found
}
