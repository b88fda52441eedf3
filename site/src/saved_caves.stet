// Keeps the shelf in the browser, and works out its caves' seasons as they're needed.
import storage
import worker
import ./making/design { Design }
import ./making/playable { Playable }
import ./making/shelf { Shelf }

live slot = storage.slot("caves", Shelf())

pub live shelf: Shelf = @slot.value

// The caves whose seasons have been worked out since the page was loaded.
var worked_out: List<Playable> = []

pub fn known(design: Design) -> Playable? { @worked_out.first_where(cave => cave.design == design) }

pub fn with_season(design: Design) -> Playable {
  if known(design) is some(cave) { return cave }
  cave = await worker.run(() => Playable.work_out(design)) else Playable.work_out(design)
  @worked_out.push(cave)
  cave
}

pub fn award(id: Int, played: Design, side: Str) { @slot.change(it => it.award(id, played, side)) }
