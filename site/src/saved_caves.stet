// Keeps the shelf in the browser, and works out its caves' seasons as they're needed.
import storage
import ./background
import ./kept
import ./making/design { Design }
import ./making/faults { can_be_saved }
import ./making/filing { Filing, OldList, card_prefix, old_list_key }
import ./making/playable { Playable }
import ./making/shelf { Shelf }

live old_list = storage.slot(old_list_key, OldList { entries: Map(), next_id: 1 })
live folder = kept.folder(card_prefix, @old_list)
live filed = Filing(@old_list.value, @folder.texts)

pub live shelf: Shelf = @filed.shelf()

// The caves whose seasons have been worked out since the page was loaded.
var worked_out: List<Playable> = []

pub fn known(design: Design) -> Playable? { @worked_out.first_where(cave => cave.design == design) }

pub fn with_season(design: Design) -> Playable {
  if known(design) is some(cave) { return cave }
  cave = await background.run(() => Playable.work_out(design))
  @worked_out.push(cave)
  cave
}

// Saves over the cave that has this id, or else adds one. Returns its id, unless it couldn't.
pub fn save(id: Int?, cave: Playable) -> Int? {
  var changed = newest()
  saved_id = changed.save(id, cave.design)
  if not keep(changed, saved_id) { return none }
  @worked_out.push(cave)
  saved_id
}

// Adds a shared cave, unless an identical one is here. Returns its id, unless it couldn't.
pub fn receive(design: Design) -> Int? {
  proved require can_be_saved(design)

  var changed = newest()
  id = changed.receive(design)
  if keep(changed, id) { id } else { none }
}

// Returns false if it couldn't.
pub fn delete(id: Int) -> Bool {
  var changed = newest()
  changed.remove(id)
  keep(changed, id)
}

pub fn award(id: Int, played: Design, side: Str) {
  var changed = newest()
  changed.award(id, played, side)
  _ = keep(changed, id)
}

// Another tab may have made a change that this one hasn't heard of yet.
fn newest() -> Shelf {
  @folder.read_again()
  @shelf
}

// Stores the one cave that differs, if it does. Returns false if the browser refused.
fn keep(changed: Shelf, id: Int) -> Bool {
  entry = copy changed.entries.get(id)
  if entry == @shelf.entries.get(id) { return true }
  (key, text) = @filed.write_for(id, entry)
  @folder.keep(key, text)
}
