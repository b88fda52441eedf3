// Keeps the shelf in the browser, and works out its caves' seasons as they're needed.
import storage
import worker
import widgets/toasts
import ./making/design { Design }
import ./making/faults { can_be_saved }
import ./making/playable { Playable }
import ./making/shelf { Shelf }

live slot = storage.slot("caves", Shelf(), shows_notice: false)

pub live shelf: Shelf = @slot.value

// The caves whose seasons have been worked out since the page was loaded.
var worked_out: List<Playable> = []

pub fn known(design: Design) -> Playable? { @worked_out.first_where(cave => cave.design == design) }

pub fn with_season(design: Design) -> Playable {
  if known(design) is some(cave) { return cave }
  cave = await worker.run(() => Playable.work_out(design)) else Playable.work_out(design)
  @worked_out.push(cave)
  cave
}

// Saves over the cave that has this id, or else adds one. Returns its id, unless it couldn't.
pub fn save(id: Int?, cave: Playable) -> Int? {
  before = copy @shelf
  saved_id = @slot.change(it => it.save(id, cave.design))
  if not is_kept(before) { return none }
  @worked_out.push(cave)
  saved_id
}

// Adds a shared cave, unless an identical one is here. Returns its id, unless it couldn't.
pub fn receive(design: Design) -> Int? {
  proved require can_be_saved(design)

  before = copy @shelf
  id = @slot.change(it => it.receive(design))
  if @shelf == before or is_kept(before) { id } else { none }
}

// Returns false if it couldn't.
pub fn delete(id: Int) -> Bool {
  before = copy @shelf
  @slot.change(it => it.remove(id))
  is_kept(before)
}

pub fn award(id: Int, played: Design, side: Str) {
  @slot.change(it => it.award(id, played, side))
  if @slot.has_failed { report_failure() }
}

// If the browser refused the latest change, this takes it back, so that the list doesn't show what
// a reload would lose.
fn is_kept(before: Shelf) -> Bool {
  if not @slot.has_failed { return true }
  @slot.change(it => it = copy before)
  report_failure()
  false
}

fn report_failure() {
  toasts.show(
    "That couldn't be saved. This browser's storage may be full, or turned off.",
    kind: :error,
    duration: 15s,
  )
}
