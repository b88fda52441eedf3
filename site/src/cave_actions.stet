// Opening, saving and deleting a cave, and what each does to the game that's being played.
import widgets/dialog
import ./levels { Level }
import ./making/design { Design }
import ./making/playable { Playable }
import ./saved_caves
import ./session
import ./venue { Venue }

// A shared cave has been saved by the time that it's opened, so it has an id too.
pub type Source = level(Level) | saved(id: Int) | address(id: Int, design: Design)

// A made cave has to wait for its season, and another that's opened meanwhile is played instead.
pub action open(source: Source) {
  restart if running

  venue = match source {
    :level(level) => some(Venue.level(level))
    :saved(id) => await as_saved(id)
    :address(id, design) => await as_shared(id, design)
  }

  if venue is some(found) { session.choose(found, session.mode, session.water) }
}

// The cave may be changed or deleted during the wait.
fn as_saved(id: Int) -> Venue? {
  while saved_caves.shelf.design(id) is some(design) {
    cave = await saved_caves.with_season(copy design)
    if saved_caves.shelf.design(id) == cave.design { return :made(id, cave) }
  }

  none
}

// An address plays its own cave however the saved one has changed, unless that has been deleted.
fn as_shared(id: Int, design: Design) -> Venue? {
  cave = await saved_caves.with_season(design)
  if saved_caves.shelf.design(id) is none { none } else { :made(id, cave) }
}

// What the editor was opened on. `id` is the saved cave that's being edited, or none for a new one.
pub data Subject { id: Int?, original: Design }

pub type SaveEffect = nothing | saves | saves_and_clears_pearls

// With no change, Save leaves a listed cave as it is, whatever another tab has made of it.
pub fn effect_of_saving(subject: Subject, drawn: Design) -> SaveEffect {
  id = subject.id else return :saves
  if drawn == subject.original and saved_caves.shelf.design(id) is not none { return :nothing }
  if saved_caves.shelf.would_lose_pearls(id, drawn) { :saves_and_clears_pearls } else { :saves }
}

// A change to the cave that's being played begins a new season there. Returns the cave's id, or
// none, with nothing changed, if that's declined or the cave can't be stored.
pub fn save(subject: Subject, cave: Playable) -> Int? {
  if effect_of_saving(subject, cave.design) == :nothing { return subject.id }
  begins_anew = subject.id is some(id) and is_being_played(id) and session.design != cave.design
  if begins_anew and not await session.may_abandon() { return none }
  saved_id = try saved_caves.save(subject.id, cave)
  if begins_anew { session.move_to(:made(saved_id, cave)) }
  saved_id
}

// Deleting the cave that's being played goes to the first of the six.
pub action delete(id: Int, name: Text) {
  skip if running

  if not await dialog.confirm(
    "Delete “{name}”?",
    detail: "Its pearls go with it.",
    accept: "Delete",
    decline: "Keep it",
    is_destructive: true,
  ) {
    return
  }

  if is_being_played(id) and not await session.may_abandon() { return }
  if saved_caves.delete(id) and is_being_played(id) { session.move_to(:level(:nursery)) }
}

fn is_being_played(id: Int) -> Bool { session.venue.id() == :saved(id) }
