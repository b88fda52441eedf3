// All that there is to choose about a cave. Its season follows from this, and isn't part of it.
import ../rules/cave { Cave }
import ../rules/forecast { Watch }
import ../rules/ledges { Ledges, max_ledges }

pub const drawing_width = 960
pub const drawing_height = 760

// Where a ledge's middle is. These are whole numbers, so that every browser measures a cave alike.
pub data Spot { x: Int, y: Int } where 0 <= x <= drawing_width and 0 <= y <= drawing_height

pub fn Spot.new(x: Int, y: Int) -> Spot { Spot { x, y } }

// A letter that isn't in use has this spot, so that two designs that look the same are equal.
pub const nowhere = Spot(0, 0)

pub data Design {
  name: Text,
  cave: Cave,
  spots: [Spot; max_ledges],
  opening: Ledges,
  rest_every: Watch,
}
