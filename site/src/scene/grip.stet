// A pointer that's down on a ledge, and may be dragging something off it.
import ../rules/ledges { Ledge }
import ./layout { scene_width }
import ./point { Point }

// A pointer may slip this many of the screen's pixels, and still be making a tap.
const tap_slip = 10.0

// It has no `tip` until it has been pulled away.
pub data Grip { pointer: Int, from: Ledge, pressed_at: Point, tip: Point? = none }

pub fn Grip.new(from: Ledge, event: PointerEvent) -> Grip {
  Grip { pointer: event.id, from, pressed_at: on_screen(event) }
}

// Follows its own pointer, once that has gone further than `slack` from the ledge's `middle`.
pub fn Grip.pulled(self, event: PointerEvent, middle: Point, slack: F64) -> Grip {
  tip = in_scene(event)
  is_pulled_off =
    tip.distance_to(middle) > slack and on_screen(event).distance_to(@pressed_at) > tap_slip
  if @pointer == event.id and (@tip is not none or is_pulled_off) {
    Grip { ..self, tip }
  } else {
    self
  }
}

// For an event whose element covers the whole drawing.
pub fn in_scene(event: PointerEvent) -> Point {
  Point(event.x * scene_width / event.width, event.y * scene_width / event.width)
}

fn on_screen(event: PointerEvent) -> Point { Point(event.client_x, event.client_y) }
