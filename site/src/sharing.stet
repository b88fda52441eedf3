// A cave is shared in the part of an address that follows the #, which no server is sent.
import browser
import router
import widgets/toasts
import ./cave_actions
import ./making/code { code_of, design_in }
import ./making/design { Design }
import ./saved_caves

const marker = "cave="

pub fn address_of(design: Design) -> Text { "{window.origin}/#{marker}{code_of(design)}" }

task open_shared_cave {
  restart on router.fragment()

  // An address may be cut short even inside the marker.
  fragment = router.fragment()
  if fragment.is_empty() or not (fragment.starts_with(marker) or marker.starts_with(fragment)) {
    return
  }

  if design_in(fragment.strip_prefix(marker) else "") is some(design) {
    if saved_caves.receive(design) is some(id) { cave_actions.open(:address(id, design)) }
  } else {
    toasts.show(
      "That address doesn't hold a cave that can be played. It may have been cut short. Nothing was saved.",
      kind: :error,
      duration: 0s,
    )
  }

  // Otherwise a reload would bring back a cave that had been deleted.
  router.replace("/")
}
