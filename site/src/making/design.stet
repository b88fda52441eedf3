// All that there is to choose about a cave. Its season follows from this, and isn't part of it.
import ../rules/cave { Cave }
import ../rules/forecast { Forecast, Stint }
import ../rules/ledges { Ledge, Ledges, max_ledges }

pub const drawing_width = 960
pub const drawing_height = 760

// The board stops this far inside the drawing, which leaves the crab room to stand.
pub const rim = 30

// Where a ledge's middle is. These are whole numbers, so that every browser measures a cave alike.
pub data Spot { x: Int, y: Int } where 0 <= x <= drawing_width and 0 <= y <= drawing_height

pub fn Spot.new(x: Int, y: Int) -> Spot { Spot { x, y } }

pub fn Spot.squared_distance_to(self, other: Spot) -> Int {
  (@x - other.x) * (@x - other.x) + (@y - other.y) * (@y - other.y)
}

// The room that things take up is these circles. A ledge's takes in the arm that's coiled round it,
// and the mother's her resting arms.
pub const ledge_radius = 50
pub const mother_radius = 95
pub const mother_middle = Spot(480, 375)

// A letter that isn't in use has this spot, so that two designs that look the same are equal.
pub const nowhere = Spot(0, 0)

pub data Design {
  name: Text,
  cave: Cave,
  spots: [Spot; max_ledges],
  opening: Ledges,
  rest_every: Stint,
}

pub fn Design.is_foretold_by(self, forecast: Forecast) -> Bool {
  forecast.cave == @cave and forecast.rest_every == @rest_every
}

// The square of the distance to the nearest ledge, or of `plenty` if that's less.
pub fn Design.squared_room_at(self, spot: Spot, plenty: Int) -> Int {
  var room = plenty * plenty
  for ledge in @cave.ledges.list() { room = min(room, spot.squared_distance_to(@spots[ledge])) }
  room
}

// The new ledge takes the first free letter. Returns none, with nothing changed, if there's none.
pub fn Design.add_ledge(edit self, spot: Spot) -> Ledge? {
  claim if result is some(added) {
    not (old @cave).ledges.has(added)
      and (every earlier in 0..added { (old @cave).ledges.has(earlier) })
      and @cave.ledges == (old @cave).ledges.plus(added)
      and @spots[added] == spot
  } else {
    @cave.ledges.size() == max_ledges and self == old self
  }

  ledge = try Ledges(~u16(@cave.ledges)).first()
  @cave.add_ledge(ledge)
  @spots[ledge] = spot
  ledge
}

// Its links and its arm go too, and every other ledge keeps its letter, its spot and its arm.
pub fn Design.remove_ledge(edit self, ledge: Ledge) {
  claim @cave.ledges == (old @cave).ledges.minus(ledge) and @opening == (old @opening).minus(ledge)
  claim every other in 0..max_ledges { other == ledge or @spots[other] == (old @spots)[other] }

  @cave.remove_ledge(ledge)
  @spots[ledge] = nowhere
  @opening = @opening.minus(ledge)
}
