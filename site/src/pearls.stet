// A pearl is kept in the browser for each cave and side that someone has beaten the page with.
import json { Json }
import storage
import ./levels { Level }
import ./modes { Mode }
import ./sitting { Sitting }

// These are saved by name, so that a pearl from a cave that's gone doesn't spoil the others.
data Pearl { cave: Text, side: Text }
Pearl is Json

live saved = storage.slot("pearls", List<Pearl>())

fn pearl_for(level: Level, mode: Mode) -> Pearl { Pearl { cave: level.name, side: mode.name } }

pub fn has(level: Level, mode: Mode) -> Bool { @saved.value.has(pearl_for(level, mode)) }

pub fn award(sitting: Sitting) {
  proved require sitting.earns_pearl()

  pearl = pearl_for(sitting.level, sitting.mode)
  @saved.change(won => if not won.has(pearl) { won.push(pearl) })
}
