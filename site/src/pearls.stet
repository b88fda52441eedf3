// A pearl is kept in the browser for each cave and side that someone has beaten the page with.
// Those of the six caves are here, and a saved cave's are kept with it.
import json { Json }
import storage
import ./kept
import ./levels { Level }
import ./modes { Mode }
import ./saved_caves
import ./sitting { Sitting }
import ./venue { CaveId }

// Earlier versions of the page kept them all in one list, which is now only read.
data Pearl { cave: Text, side: Text }
Pearl is Json

const prefix = "pearl/"

live old_list = storage.slot("pearls", List<Pearl>())
live folder = kept.folder(prefix, @old_list)

// Each has a key of its own, so that no tab writes over another's.
fn key_for(level: Level, mode: Mode) -> Text { "{prefix}{level.name}/{mode.name}" }

pub fn has(cave: CaveId, mode: Mode) -> Bool {
  match cave {
    :level(level) => @folder.texts.has(key_for(level, mode))
      or @old_list.value.has(Pearl { cave: level.name, side: mode.name })
    :saved(id) => saved_caves.shelf.has_pearl(id, mode.name)
  }
}

pub fn award(sitting: Sitting) {
  proved require sitting.earns_pearl()

  match sitting.venue {
    :level(level) => if not has(:level(level), sitting.mode) {
      _ = @folder.keep(key_for(level, sitting.mode), "won")
    }
    :made(id, cave) => saved_caves.award(id, cave.design, sitting.mode.name)
  }
}

// What became of the pearl, in a game where the page was beaten.
pub type Reward = won | not_earned | cave_changed | not_kept

// Returns none unless the page has been beaten.
pub fn reward_for(sitting: Sitting) -> Reward? {
  if not sitting.is_won() { return none }
  if not sitting.earns_pearl() { return :not_earned }

  // Another tab may have changed or deleted the cave that's being played.
  if sitting.venue is :made(id, cave) and not saved_caves.shelf.plays_like(id, cave.design) {
    return :cave_changed
  }

  if has(sitting.venue.id(), sitting.mode) { :won } else { :not_kept }
}
