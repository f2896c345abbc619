// The ways in which a puzzle can refuse an edit.
import ./grid { SlotId }

pub table Refusal | message: Str {
  off_grid        | "that square is off the grid"
  block           | "that square is a block"
}

pub table WordRefusal | message: Str {
  wrong_length        | "that word is the wrong length for the slot"
  banned              | "that word is banned; add it first to lift the ban"
  no_letters          | "that word has no letters"
}

// The call would have emptied or replaced a letter of this locked slot. If several would lose one,
// it's the first in the grid's order.
pub data Locked { slot: SlotId, name: Text }

pub Locked is Shown {
  fn text(self) -> Text { "{@name} is locked" }
}
