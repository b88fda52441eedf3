// What the browser keeps for the page. The page shows only what it reads back from there, so it has
// just what a reload would. Slots are only read, since a slot holds on to a change that's refused.
import json { Json }
import storage
import widgets/toasts

// One kind of thing, of which each has a key that starts with `prefix`. Earlier versions of the
// page kept them all in `old_list`. Both follow every tab's writes.
pub helper folder<T: Json + Copy + Owned>(prefix: Str, old_list: storage.slot<T>) {
  pub var texts: Map<Text, Text> = texts_under(prefix)
  live other_tabs = storage.watch(prefix, on.outside_change: read_again())

  pub fn read_again() {
    old_list.read_again()
    @texts = texts_under(prefix)
  }

  // Stores a text, and then reads back whatever is there. Returns false if the browser refused.
  pub fn keep(key: Str, text: Str) -> Bool {
    is_kept = store(key, text)
    read_again()
    is_kept
  }
}

fn texts_under(prefix: Str) -> Map<Text, Text> {
  var found = Map<Text, Text>()
  for key in Storage.keys(:local) {
    if key.starts_with(prefix) and Storage.get(:local, key) is some(text) { found[key] = text }
  }

  found
}

// If the browser refuses, this says so and returns false, and the change is forgotten.
fn store(key: Str, text: Str) -> Bool {
  if Storage.set(:local, key, text) { return true }
  toasts.show(
    "That couldn't be saved. This browser's storage may be full, or turned off.",
    kind: :error,
    duration: 15s,
  )
  false
}
