import test_tabs { BrowserTab, css, wait }
import ./helpers {
  beat_the_page, cave_name, headline, listing, marked, open_as, open_shared, reward, tap, win_level,
}
import ./making/helpers as designs { loop_cave }

with test_tabs

// The crab raids once, and then makes only the last raid of the review's best attack.
fn finish_the_best_attack(tab: BrowserTab) {
  tap(tab, "D")
  wait(1s)
  for control in ["Review", "Best attack", css(".bar:last-child")] { tab.click(control) }
  last_raid = tab.texts(css("#caption"))[0].strip_prefix("Night 11: raiding ")
    else panic("the attack ends on night 11")
  tab.click("Retry this move")
  tap(tab, last_raid)
}

test "finishing the review's best attack wins no pearl, and the page says why" {
  set_time_limit(120s)
  tab = open_as("Crab")
  finish_the_best_attack(tab)
  expect headline(tab).starts_with("The crab takes egg") and tab.texts(css(".tonight")) == ["11"]
  expect listing(tab) == []
  expect reward(tab) == "No pearl this time, since a review's line moved for you."
  tab.click("Next cave")
  expect cave_name(tab) == "Limpet Hollow"
  tab.reload()
  expect listing(tab) == []
}

// Raids a ledge that the lantern stars, and waits for her reply and any rest.
fn raid_a_star(tab: BrowserTab) {
  tap(tab, marked(tab, css(".starred")).first_bytes(1))
  wait(2s)
}

test "a new season can win the pearl, even with the lantern, Undo and Retry" {
  set_time_limit(120s)
  tab = open_as("Crab")
  finish_the_best_attack(tab)
  tab.click("New season")
  tab.click("Lantern")
  for _ in 0..3 { raid_a_star(tab) }
  tab.click("Undo")
  for control in [
    "Review",
    css(`.bar[aria-label^="Night 2: raiding"]`),
    "Retry this move",
    "Retry",
  ] {
    tab.click(control)
  }

  while headline(tab) == "The crab is on the prowl" { raid_a_star(tab) }
  expect reward(tab) == "You've won a pearl." and listing(tab) == ["nursery: Crab"]

  // It stays won, after a win that earns none.
  tab.click("New season")
  finish_the_best_attack(tab)
  expect reward(tab).starts_with("No pearl") and listing(tab) == ["nursery: Crab"]
}

test "after a pearl of the six was refused, both tabs keep and list the later ones" {
  set_time_limit(120s)
  tabs = [open_as("Octopus"), open_as("Octopus")]
  tabs[0].set_storage_full(true)
  win_level(tabs[0], :nursery)
  tabs[0].set_storage_full(false)
  win_level(tabs[1], :hollow)
  win_level(tabs[0], :stair)
  for tab in tabs {
    expect listing(tab) == ["hollow: Octopus", "stair: Octopus"]
    tab.reload()
    expect listing(tab) == ["hollow: Octopus", "stair: Octopus"]
  }

  win_level(tabs[0], :nursery)
  expect listing(tabs[1]) == ["nursery: Octopus", "hollow: Octopus", "stair: Octopus"]
}

test "a pearl that's refused isn't said to be won or stored later, but can be won again" {
  set_time_limit(120s)
  (made, name) = each((none, "nursery"), (some(loop_cave()), "Loop"))
  tab = if made is some(design) { open_shared(design) } else { open_as("Octopus") }
  before = listing(tab)
  tab.set_storage_full(true)
  beat_the_page(tab, :octopus, made: made)
  expect reward(tab) == "You won, but the pearl couldn't be kept." and listing(tab) == before

  tab.set_storage_full(false)
  tap(tab, "A")
  expect reward(tab) == "You won, but the pearl couldn't be kept." and listing(tab) == before

  tab.click("New season")
  beat_the_page(tab, :octopus, made: made)
  expect reward(tab) == "You've won a pearl." and listing(tab) == ["{name}: Octopus"]
}
