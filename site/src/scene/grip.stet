// Dragging something off a ledge, and telling that from a tap. Both boards do it in this way.
import ../making/design { Design }
import ../rules/ledges { Ledge }
import ./layout { ledge_near, place, scene_width }
import ./point { Point }

// A pointer may slip this many of the screen's pixels, and still be making a tap.
const tap_slip = 10.0

// A pointer that's down on a ledge. It has no `tip` until it has been pulled away.
pub data Grip { pointer: Int, from: Ledge, pressed_at: Point, tip: Point? = none }

// Where a drag ended, which may be `onto` a ledge.
pub data Drop { from: Ledge, at: Point, onto: Ledge? }

// A drag begins once the pointer is further than `slack` from its ledge's middle. Each Perch
// reports its own presses, and the board's <svg> has to call `pull`, `let_go` and `cancel`.
pub helper dragging(design: Design, slack: F64, on.drop: Drop) {
  pub var grip: Grip? = none

  // A browser ends a drag with a click, which mustn't count as a tap.
  var has_dropped = false

  // For a press anywhere, since whatever click follows it isn't the last drag's.
  pub fn press() { @has_dropped = false }

  pub fn grab(ledge: Ledge, event: PointerEvent) {
    if event.button != 0 { return }
    @grip = Grip { pointer: event.id, from: ledge, pressed_at: on_screen(event) }
  }

  pub fn pull(event: PointerEvent) {
    held = @grip else return
    if held.pointer != event.id { return }
    tip = in_scene(event)
    is_pulled_off = tip.distance_to(place(design, held.from)) > slack
      and on_screen(event).distance_to(held.pressed_at) > tap_slip
    if held.tip is not none or is_pulled_off { @grip = Grip { ..held, tip } }
  }

  pub fn let_go(event: PointerEvent) {
    if @grip?.pointer != event.id { return }
    Grip { from, tip: some(tip), .. } = @grip.take() else return
    @has_dropped = true
    on.drop(Drop { from, at: tip, onto: ledge_near(design, tip) })
  }

  pub fn cancel() { @grip = none }

  // Takes note of a click, and returns whether it's a tap.
  pub fn click() -> Bool { not replace(edit @has_dropped, false) }
}

// For an event whose element covers the whole drawing.
pub fn in_scene(event: PointerEvent) -> Point {
  Point(event.x * scene_width / event.width, event.y * scene_width / event.width)
}

fn on_screen(event: PointerEvent) -> Point { Point(event.client_x, event.client_y) }
