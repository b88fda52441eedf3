// Keeps the shelf in the browser, and works out its caves' seasons as they're needed.
import json
import storage
import worker
import ./kept
import ./making/design { Design }
import ./making/faults { can_be_saved }
import ./making/playable { Playable }
import ./making/shelf { Shelf }

live slot = storage.slot("caves", Shelf())

pub live shelf: Shelf = @slot.value

// The caves whose seasons have been worked out since the page was loaded.
var worked_out: List<Playable> = []

pub fn known(design: Design) -> Playable? { @worked_out.first_where(cave => cave.design == design) }

pub fn with_season(design: Design) -> Playable {
  if known(design) is some(cave) { return cave }
  cave = await worker.run(() => Playable.work_out(design)) else Playable.work_out(design)
  @worked_out.push(cave)
  cave
}

// Saves over the cave that has this id, or else adds one. Returns its id, unless it couldn't.
pub fn save(id: Int?, cave: Playable) -> Int? {
  var changed = newest()
  saved_id = changed.save(id, cave.design)
  if not keep(changed) { return none }
  @worked_out.push(cave)
  saved_id
}

// Adds a shared cave, unless an identical one is here. Returns its id, unless it couldn't.
pub fn receive(design: Design) -> Int? {
  proved require can_be_saved(design)

  var changed = newest()
  id = changed.receive(design)
  if keep(changed) { id } else { none }
}

// Returns false if it couldn't.
pub fn delete(id: Int) -> Bool {
  var changed = newest()
  changed.remove(id)
  keep(changed)
}

pub fn award(id: Int, played: Design, side: Str) {
  var changed = newest()
  changed.award(id, played, side)
  _ = keep(changed)
}

fn newest() -> Shelf {
  @slot.read_again()
  @shelf
}

// Returns false if the browser refused. It needs no room if nothing has changed.
fn keep(changed: Shelf) -> Bool {
  is_kept = changed == @shelf or kept.store("caves", json.encode(changed))
  @slot.read_again()
  is_kept
}
