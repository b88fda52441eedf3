// Passes a tap on a ledge to the game, unless it's the second half of a double click. With two
// players, that would raid the ledge that its first half had just left bare by resting an arm.
import ./rules/ledges { Ledge }
import ./scene/perch { Device }
import ./session

const double_click_time = 500ms

// When a click last rested the arm on each ledge.
var rested_at = Map<Ledge, MonotonicTime>()

pub fn tap(ledge: Ledge, device: Device) {
  if device == :keyboard { return session.tap(ledge) }
  now = Clock.monotonic()
  if @rested_at.get(ledge) is some(earlier) and now - earlier < double_click_time { return }
  was_tiring = session.position.phase is :tiring
  session.tap(ledge)
  if was_tiring and session.position.phase is not :tiring { @rested_at[ledge] = now }
}
