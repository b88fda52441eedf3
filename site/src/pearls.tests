import test_tabs { BrowserTab, css, open_blank_tab, wait }
import ./helpers {
  answer, beat_the_page, cave_name, delete_cave, edit_cave, editor_says, headline, hint, listing,
  make_a_cave, marked, open_as, open_made, open_shared, pearl_warning, reward, save_and_play,
  set_rests, store_cave, stroke, tap, use_tool, win_from, win_level,
}
import ./making/helpers as designs { lasso, loop_cave, outer, star }
import ./rules/helpers as moves { played, start_of }
import ./rules/ledges { ledge_named }
import ./scene/layout { place }

with test_tabs

test "beating the page wins that side's pearl, which outlasts a reload" {
  set_time_limit(120s)
  mode = each(Mode.octopus, Mode.crab)
  tab = open_as(mode.label)
  beat_the_page(tab, mode)
  expect (headline(tab) == "The eggs have hatched!") == (mode == :octopus)
  tab.click("Next cave")
  expect cave_name(tab) == "Limpet Hollow"
  tab.reload()
  expect listing(tab) == ["nursery: {mode.label}"]
}

test "watching wins nothing" {
  set_time_limit(120s)
  tab = open_as("Watch")
  wait(40s)
  expect headline(tab) == "The eggs have hatched!" and not tab.is_visible("Next cave")
  expect listing(tab) == []
}

test "beating a friend wins nothing" {
  tab = open_as("Two players")
  answer(tab, "GFGFE")
  tap(tab, "D")
  expect headline(tab) == "The crab takes egg D" and reward(tab) == ""
  expect listing(tab) == []
}

test "a game that's only begun wins nothing" {
  tab = open_as("Crab")
  tap(tab, "D")
  expect listing(tab) == []
}

test "a row that a finger slides on a phone counts toward the pearl" {
  set_time_limit(120s)
  (raid, reply) = each(("D", "AC CD"), ("G", "AC CE EF FG"))
  tab = open_blank_tab()
  tab.add_touch_screen()
  tab.resize(360, 740)
  tab.visit("/")
  tab.click("Lantern")
  expect listing(tab) == []
  wait(1s)
  while headline(tab) != "The crab raids {raid}" {
    tab.click("New season")
    wait(1s)
  }

  design = Level.nursery.design()
  stroke(tab, :finger, place(design, 0), place(design, ledge_named(raid[0])))
  expect hint(tab) == "Holding here is safe."
  tab.click("Hold here")
  win_from(tab, :octopus, played(start_of(:nursery, :warm), "!{raid}, {reply}"))
  expect reward(tab) == "You've won a pearl."
  expect listing(tab) == ["nursery: Octopus"]
}

// The crab raids once, and then makes only the last raid of the review's best attack.
fn finish_the_best_attack(tab: BrowserTab) {
  tap(tab, "D")
  wait(1s)
  for control in ["Review", "Best attack", css(".bar:last-child")] { tab.click(control) }
  last_raid = tab.texts(css("#caption"))[0].strip_prefix("Night 11: raiding ")
    else panic("the attack ends on night 11")
  tab.click("Retry this move")
  tap(tab, last_raid)
}

test "finishing the review's best attack wins no pearl, and the page says why" {
  set_time_limit(120s)
  tab = open_as("Crab")
  finish_the_best_attack(tab)
  expect headline(tab).starts_with("The crab takes egg") and tab.texts(css(".tonight")) == ["11"]
  expect listing(tab) == []
  expect reward(tab) == "No pearl this time, since a review's line moved for you."
  tab.click("Next cave")
  expect cave_name(tab) == "Limpet Hollow"
  tab.reload()
  expect listing(tab) == []
}

// Raids a ledge that the lantern stars, and waits for her reply and any rest.
fn raid_a_star(tab: BrowserTab) {
  tap(tab, marked(tab, css(".starred")).first_bytes(1))
  wait(2s)
}

test "a new season can win the pearl, even with the lantern, Undo and Retry" {
  set_time_limit(120s)
  tab = open_as("Crab")
  finish_the_best_attack(tab)
  tab.click("New season")
  tab.click("Lantern")
  for _ in 0..3 { raid_a_star(tab) }
  tab.click("Undo")
  for control in [
    "Review",
    css(`.bar[aria-label^="Night 2: raiding"]`),
    "Retry this move",
    "Retry",
  ] {
    tab.click(control)
  }

  while headline(tab) == "The crab is on the prowl" { raid_a_star(tab) }
  expect reward(tab) == "You've won a pearl." and listing(tab) == ["nursery: Crab"]

  // It stays won, after a win that earns none.
  tab.click("New season")
  finish_the_best_attack(tab)
  expect reward(tab).starts_with("No pearl") and listing(tab) == ["nursery: Crab"]
}

test "after a pearl of the six was refused, both tabs keep and list the later ones" {
  set_time_limit(120s)
  tabs = [open_as("Octopus"), open_as("Octopus")]
  tabs[0].set_storage_full(true)
  win_level(tabs[0], :nursery)
  tabs[0].set_storage_full(false)
  win_level(tabs[1], :hollow)
  win_level(tabs[0], :stair)
  for tab in tabs {
    expect listing(tab) == ["hollow: Octopus", "stair: Octopus"]
    tab.reload()
    expect listing(tab) == ["hollow: Octopus", "stair: Octopus"]
  }

  win_level(tabs[0], :nursery)
  expect listing(tabs[1]) == ["nursery: Octopus", "hollow: Octopus", "stair: Octopus"]
}

test "a pearl that's refused isn't said to be won or stored later, but can be won again" {
  set_time_limit(120s)
  (made, name) = each((none, "nursery"), (some(loop_cave()), "Loop"))
  tab = if made is some(design) { open_shared(design) } else { open_as("Octopus") }
  before = listing(tab)
  tab.set_storage_full(true)
  beat_the_page(tab, :octopus, made: made)
  expect reward(tab) == "You won, but the pearl couldn't be kept." and listing(tab) == before

  tab.set_storage_full(false)
  tap(tab, "A")
  expect reward(tab) == "You won, but the pearl couldn't be kept." and listing(tab) == before

  tab.click("New season")
  beat_the_page(tab, :octopus, made: made)
  expect reward(tab) == "You've won a pearl." and listing(tab) == ["{name}: Octopus"]
}

test "a saved cave has its own pearls, whatever it's called, and no next cave" {
  set_time_limit(120s)
  mode = each(Mode.octopus, Mode.crab)
  tab = open_made(lasso("The Nursery"), mode.label)
  beat_the_page(tab, mode, made: lasso())
  expect reward(tab) == "You've won a pearl." and not tab.is_visible("Next cave")
  tab.reload()
  expect listing(tab) == ["The Nursery: {mode.label}"]
}

test "a pearl outlasts a new name, but not new rests" {
  set_time_limit(120s)
  tab = open_as("Octopus")
  make_a_cave(tab)
  use_tool(tab, "Links", "AJ")
  tab.type("Name", "Lasso")
  save_and_play(tab)
  beat_the_page(tab, :octopus, made: lasso())
  edit_cave(tab, "Lasso")
  tab.type("Name", "The Nursery")
  expect not tab.is_visible(pearl_warning)
  tab.click("Save")
  tab.reload()
  expect listing(tab) == ["The Nursery: Octopus"]

  edit_cave(tab, "The Nursery")
  set_rests(tab, 3)
  expect editor_says(tab) == "Warm: 16 nights / Cold: 17 nights" and tab.is_visible(pearl_warning)
  tab.click("Save")
  expect tab.texts(css(".saved .cave small")) == ["10 ledges, 16 nights"]
  tab.click("Close")
  expect listing(tab) == ["The Nursery"]
}

test "a cave that another tab has changed is played out as it was, and wins no pearl" {
  set_time_limit(120s)
  tab = open_made(lasso(), "Crab")
  store_cave(tab, 1, star(1))
  beat_the_page(tab, :crab, made: lasso())
  expect reward(tab) == "No pearl, since this cave has been changed or deleted."
  expect listing(tab) == ["Star"]
}

test "after a saved cave's pearl was refused, the tab still lists, saves and deletes" {
  set_time_limit(120s)
  tab = open_shared(loop_cave())
  tab.set_storage_full(true)
  beat_the_page(tab, :octopus, made: loop_cave())
  tab.set_storage_full(false)
  other = open_shared(outer())
  expect listing(tab) == ["Loop", "Outer"]
  make_a_cave(tab)
  tab.type("Name", "New")
  for control in ["Save", "Delete Loop", "Delete", "Close"] { tab.click(control) }
  expect listing(tab) == ["Outer", "New"] and listing(other) == ["Outer", "New"]
}

test "a refused pearl is won by making the last move again, and Undo doesn't take it back" {
  set_time_limit(120s)
  tab = open_shared(loop_cave())
  tab.set_storage_full(true)
  beat_the_page(tab, :octopus, made: loop_cave())
  expect reward(tab) == "You won, but the pearl couldn't be kept."
  tab.set_storage_full(false)
  tab.click("Undo")
  expect listing(tab) == ["Loop"]
  for control in ["Suggest", "Hold here"] { tab.click(control) }
  expect reward(tab) == "You've won a pearl." and listing(tab) == ["Loop: Octopus"]
  tab.click("Undo")
  expect listing(tab) == ["Loop: Octopus"]
}

test "a cave that another tab has deleted is played out, and wins no pearl" {
  set_time_limit(120s)
  tab = open_shared(loop_cave())
  delete_cave(open_as("Octopus"), "Loop")
  expect cave_name(tab) == "Loop"
  beat_the_page(tab, :octopus, made: loop_cave())
  expect reward(tab) == "No pearl, since this cave has been changed or deleted."
  expect not tab.is_visible("Next cave") and listing(tab) == []
}
