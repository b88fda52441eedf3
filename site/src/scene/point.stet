// A place or a direction in the drawing.
pub data Point { x: F64, y: F64 }

pub fn Point.new(x: F64, y: F64) -> Point { Point { x, y } }

// Angles are in radians, clockwise from the right.
pub fn Point.ahead(self, angle: F64, distance: F64) -> Point {
  Point(@x + angle.cos() * distance, @y + angle.sin() * distance)
}

pub fn Point.angle_to(self, other: Point) -> F64 { (other.y - @y).atan2(other.x - @x) }

pub fn Point.distance_to(self, other: Point) -> F64 { (other.x - @x).hypot(other.y - @y) }

pub fn Point.toward(self, other: Point, share: F64) -> Point {
  Point(@x + (other.x - @x) * share, @y + (other.y - @y) * share)
}

// To the nearest point between two ends, which must differ.
pub fn Point.distance_to_line(self, from: Point, to: Point) -> F64 {
  along = from.distance_to(self) * (from.angle_to(self) - from.angle_to(to)).cos()
  @distance_to(from.toward(to, (along / from.distance_to(to)).clamp(0.0, 1.0)))
}

// As a path or a transform takes it.
pub fn Point.svg(self) -> Text { "{@x.round_to(1)} {@y.round_to(1)}" }

pub fn path_through(points: [Point]) -> Text { "M" + points.map(point => point.svg()).join("L") }
