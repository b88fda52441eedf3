// What the browser keeps for the page. The page shows only what it reads back from there, so it has
// just what a reload would. Slots are only read, since a slot holds on to a change that's refused.
import storage
import widgets/toasts

// The texts whose keys start with `prefix`, which follow every tab's writes.
pub helper folder(prefix: Str) {
  pub var texts: Map<Text, Text> = texts_under(prefix)
  live other_tabs = storage.watch(prefix, on.outside_change: read_again())

  pub fn read_again() { @texts = texts_under(prefix) }
}

fn texts_under(prefix: Str) -> Map<Text, Text> {
  var found = Map<Text, Text>()
  for key in Storage.keys(:local) {
    if key.starts_with(prefix) and Storage.get(:local, key) is some(text) { found[key] = text }
  }

  found
}

// If the browser refuses, this says so and returns false, and the change is forgotten.
pub fn store(key: Str, text: Str) -> Bool {
  if Storage.set(:local, key, text) { return true }
  toasts.show(
    "That couldn't be saved. This browser's storage may be full, or turned off.",
    kind: :error,
    duration: 15s,
  )
  false
}
