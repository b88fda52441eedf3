// Where things are in the drawing.
import ../making/design { Design, drawing_height, drawing_width }
import ../rules/ledges { Ledge }
import ./point { Point }

pub const scene_width = F64(drawing_width)
pub const scene_height = F64(drawing_height)
pub const den = Point(480, 390)

// What's dropped this near a ledge's middle lands on it.
pub const drop_range = 60.0

pub fn place(design: Design, ledge: Ledge) -> Point {
  Point(F64(design.spots[ledge].x), F64(design.spots[ledge].y))
}

// In a made cave, a point may be in range of two ledges.
pub fn ledge_near(design: Design, point: Point) -> Ledge? {
  design.cave.ledges.list()
    .filter(ledge => point.distance_to(place(design, ledge)) <= drop_range)
    .min_by(ledge => point.distance_to(place(design, ledge)))
}
