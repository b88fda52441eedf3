// Where things are in the drawing.
import ../making/design { Design, Spot, drawing_height, drawing_width, mother_middle }
import ../rules/ledges { Ledge }
import ./point { Point }

pub const scene_width = F64(drawing_width)
pub const scene_height = F64(drawing_height)

// The mother is drawn round the point that her arms grow from. Her head rises above that, so it's a
// little below her middle.
pub const arms_root = Point(F64(mother_middle.x), F64(mother_middle.y + 15))

// The dark disc that a ledge's egg sits on.
pub const disc_radius = 33.0

// What's dropped this near a ledge's middle lands on it.
pub const drop_range = 60.0

pub fn point_at(spot: Spot) -> Point { Point(F64(spot.x), F64(spot.y)) }

pub fn place(design: Design, ledge: Ledge) -> Point { point_at(design.spots[ledge]) }

// In a made cave, a point may be in range of two ledges.
pub fn ledge_near(design: Design, point: Point) -> Ledge? {
  design.cave.ledges.list()
    .filter(ledge => point.distance_to(place(design, ledge)) <= drop_range)
    .min_by(ledge => point.distance_to(place(design, ledge)))
}
