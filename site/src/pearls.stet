// A pearl is kept in the browser for each cave and side that someone has beaten the page with.
// Those of the six caves are here, and a saved cave's are kept with it.
import json { Json }
import storage
import ./kept
import ./levels { Level }
import ./modes { Mode }
import ./saved_caves
import ./sitting { Sitting }
import ./venue { Venue }

// These are saved by name, so that a pearl from a cave that's gone doesn't spoil the others.
data Pearl { cave: Text, side: Text }
Pearl is Json

live saved = storage.slot("pearls", List<Pearl>())

fn pearl_for(level: Level, mode: Mode) -> Pearl { Pearl { cave: level.name, side: mode.name } }

pub fn has(venue: Venue, mode: Mode) -> Bool {
  match venue {
    :level(level) => @saved.value.has(pearl_for(level, mode))
    :made(id, _) => saved_caves.shelf.has_pearl(id, mode.name)
  }
}

pub fn award(sitting: Sitting) {
  proved require sitting.earns_pearl()

  match sitting.venue {
    :level(level) => {
      pearl = pearl_for(level, sitting.mode)
      @saved.read_again()
      if not @saved.value.has(pearl) {
        _ = kept.store("pearls", json.encode(@saved.value + [pearl]))
      }

      @saved.read_again()
    }
    :made(id, cave) => saved_caves.award(id, cave.design, sitting.mode.name)
  }
}

// Another tab may have changed or deleted the cave that's being played.
pub fn can_be_won_in(venue: Venue) -> Bool {
  if venue is :made(id, cave) { saved_caves.shelf.plays_like(id, cave.design) } else { true }
}
