// Where the crab stands. It's drawn under the links and the ledges, so it keeps clear of them.
import math { tau }
import ../making/design { Design, Spot }
import ../rules/game { Phase }
import ../rules/ledges { Ledge }
import ./layout { den, place }
import ./point { Point }

// The crab waits at least this far from any ledge, if there's room.
const crab_room = 100

// How far it stands from the middle of a ledge that it raids.
const stand_off = 66.0

// It holds a stolen egg this far over its head.
pub const egg_height = 42.0

const crab_radius = 42.0
const egg_radius = 22.0
const shelf_radius = 35.0
const mother_radius = 80.0

pub fn crab_place(design: Design, phase: Phase) -> Point {
  match phase {
    :raided(ledge) => beside(design, ledge, has_egg: false)
    :robbed(ledge) => beside(design, ledge, has_egg: true)
    else => crab_lair(design)
  }
}

// It waits in the top left corner, or further along an edge if it would hide a ledge there.
fn crab_lair(design: Design) -> Point {
  lairs = List.filled_by(84, i => Spot(70 + i % 42 * 20, if i < 42 { 70 } else { 690 }))
  lair = lairs.min_by(spot => -design.squared_room_at(spot, crab_room)) else panic("there are 84")
  Point(F64(lair.x), F64(lair.y))
}

// It comes from the side that's away from the mother, or the nearest side that has the most room.
fn beside(design: Design, ledge: Ledge, has_egg: Bool = false) -> Point {
  middle = place(design, ledge)
  turns = List.filled_by(24, i => F64(if i % 2 == 0 { -i / 2 } else { (i + 1) / 2 }) * tau / 24.0)
  turns.map(turn => middle.ahead(den.angle_to(middle) + turn, stand_off)).min_by(crab => {
    egg = Point(crab.x, crab.y - egg_height)
    egg_overlap = max(overlap(design, egg, egg_radius, none), egg_radius - egg.y)
    max(overlap(design, crab, crab_radius, ledge), if has_egg { egg_overlap } else { 0.0 })
  }) else panic("there are 24")
}

// The furthest that the mother, a link or a ledge reaches into a circle.
fn overlap(design: Design, center: Point, radius: F64, ignored: Ledge?) -> F64 {
  var room = min(radius, center.distance_to(den) - mother_radius)
  for ledge in design.cave.ledges.list() {
    if ledge != ignored {
      room = min(room, center.distance_to(place(design, ledge)) - shelf_radius)
    }
  }

  for (a, b) in design.cave.pairs() {
    room = min(room, center.distance_to_line(place(design, a), place(design, b)))
  }

  radius - room
}
