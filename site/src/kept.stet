// Writes to the browser's storage. The page shows only what it reads back from there, so it has
// just what a reload would. Slots are only read, since a slot holds on to a change that's refused.
import widgets/toasts

// If the browser refuses, this says so and returns false, and the change is forgotten.
pub fn store(key: Str, text: Str) -> Bool {
  if Storage.set(:local, key, text) { return true }
  toasts.show(
    "That couldn't be saved. This browser's storage may be full, or turned off.",
    kind: :error,
    duration: 15s,
  )
  false
}
