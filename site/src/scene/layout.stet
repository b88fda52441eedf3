// Where things are in the drawing.
import ../making/design { Design, drawing_height, drawing_width }
import ../rules/ledges { Ledge }
import ./point { Point }

pub const scene_width = F64(drawing_width)
pub const scene_height = F64(drawing_height)
pub const den = Point(480, 390)

pub fn place(design: Design, ledge: Ledge) -> Point {
  Point(F64(design.spots[ledge].x), F64(design.spots[ledge].y))
}
