// A pearl is kept in the browser for each cave and side that someone has beaten the page with.
import storage
import ./levels { Level }
import ./modes { Mode }

live saved = storage.slot("pearls", List<Text>())

fn pearl_name(level: Level, mode: Mode) -> Text { "{level.name} {mode.name}" }

pub fn has(level: Level, mode: Mode) -> Bool { @saved.value.has(pearl_name(level, mode)) }

pub fn award(level: Level, mode: Mode) {
  name = pearl_name(level, mode)
  @saved.change(names => if not names.has(name) { names.push(name) })
}
