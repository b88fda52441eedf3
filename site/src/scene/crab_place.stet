// Where the crab stands. It's drawn under the links and the ledges, so it keeps clear of them.
import math { tau }
import ../making/design { Design, Spot, drawing_height, drawing_width }
import ../rules/game { Phase }
import ../rules/ledges { Ledge }
import ./layout { arms_root, disc_radius, place, point_at }
import ./point { Point }

// The crab waits this far in from the drawing's edges, at one of a row of places this far apart.
const lair_inset = 70
const lair_spacing = 20

// It waits at least this far from any ledge's middle, if there's room.
const lair_room = 100

// How far it stands from the middle of a ledge that it raids.
const stand_off = 66.0

// It holds a stolen egg this far over its head.
pub const egg_height = 42.0

const crab_radius = 42.0
const egg_radius = 22.0

// Beside a ledge, it may stand on an arm. So it keeps clear only of each disc with its outline, and
// of the mother's body, which reaches about this far from her arms' root.
const disc_clearance = disc_radius + 2.0
const body_clearance = 80.0

pub fn crab_place(design: Design, phase: Phase) -> Point {
  match phase {
    :raided(ledge) => beside(design, ledge, has_egg: false)
    :robbed(ledge) => beside(design, ledge, has_egg: true)
    else => crab_lair(design)
  }
}

// It waits in the top left corner. If it would hide a ledge there, it goes along the top edge, and
// then along the bottom one.
fn crab_lair(design: Design) -> Point {
  var lairs = List<Spot>()
  for y in [lair_inset, drawing_height - lair_inset] {
    for x in lair_inset..=drawing_width - lair_inset by lair_spacing { lairs.push(Spot(x, y)) }
  }

  lair = lairs.min_by(spot => -design.squared_room_at(spot, lair_room)) else panic("there are some")
  point_at(lair)
}

// It comes from the side that's away from the mother, or the nearest side that has the most room.
fn beside(design: Design, ledge: Ledge, has_egg: Bool = false) -> Point {
  middle = place(design, ledge)
  turns = List.filled_by(24, i => F64(if i % 2 == 0 { -i / 2 } else { (i + 1) / 2 }) * tau / 24.0)
  turns.map(turn => middle.ahead(arms_root.angle_to(middle) + turn, stand_off)).min_by(crab => {
    egg = Point(crab.x, crab.y - egg_height)
    egg_overlap = max(overlap(design, egg, egg_radius, none), egg_radius - egg.y)
    max(overlap(design, crab, crab_radius, ledge), if has_egg { egg_overlap } else { 0.0 })
  }) else panic("there are 24")
}

// The furthest that the mother, a link or a ledge reaches into a circle.
fn overlap(design: Design, center: Point, radius: F64, ignored: Ledge?) -> F64 {
  var room = min(radius, center.distance_to(arms_root) - body_clearance)
  for ledge in design.cave.ledges.list() {
    if ledge != ignored {
      room = min(room, center.distance_to(place(design, ledge)) - disc_clearance)
    }
  }

  for (a, b) in design.cave.pairs() {
    room = min(room, center.distance_to_line(place(design, a), place(design, b)))
  }

  radius - room
}
