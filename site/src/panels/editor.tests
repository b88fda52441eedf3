import test_tabs { BrowserTab, css, wait }
import ../helpers {
  Pointer, all_stored, answer, beat_the_page, cave_name, choose_cave, edit_cave, editor_says,
  headline, held, in_the_list, listing, make_a_cave, marked, open_as, open_made, open_shared,
  open_with, pearl_warning, save_and_play, set_rests, store_cave, stroke, use_tool, verdict,
}
import ../levels { Level }
import ../making/helpers as designs { lasso, loop_cave, relinked, star, two_rings }
import ../scene/point { Point }

with test_tabs

fn editing_the_nursery() -> BrowserTab {
  tab = open_as("Two players")
  make_a_cave(tab)
  tab
}

fn warm(nights: Int) -> Text { "Warm: {words.nights(nights)} / Cold: {nights + 1} nights" }

fn arms(tab: BrowserTab) -> Text { marked(tab, css(".easel .cover-held")) }

test "the season follows the rests and the links" {
  tab = editing_the_nursery()
  expect editor_says(tab) == "Warm: 10 nights / Cold: 11 nights"
  for (rest_every, nights) in [(1, 6), (3, 14), (4, 18), (2, 10)] {
    set_rests(tab, rest_every)
    expect editor_says(tab) == warm(nights)
  }

  use_tool(tab, "Links", "AJ")
  expect editor_says(tab) == warm(11) and tab.count(css(".easel [data-link=AJ]")) == 1
}

test "the editor names what's wrong, and Best opening mends an opening" {
  tab = editing_the_nursery()
  use_tool(tab, "Arms", "IJDG")
  expect editor_says(tab) == "There's no season yet. / J is out of reach of every arm."
  expect marked(tab, css(".at-fault")) == "J" and tab.is_disabled("Save")
  for _ in 0..2 {
    tab.click("Best opening")
    expect arms(tab) == "ABCDEFGI" and editor_says(tab) == warm(10)
  }

  use_tool(tab, "Links", "EF")
  expect editor_says(tab)
    == "There's no season yet. / The cave isn't all joined up: F, G, H, I and J are cut off from the rest."
  expect tab.is_disabled("Best opening") and tab.is_disabled("Save")
}

test "a poor opening has a short season, until Best opening places the arms" {
  set_time_limit(120s)
  tab = open_as("Two players")
  choose_cave(tab, "cathedral")
  make_a_cave(tab)
  use_tool(tab, "Arms", "BDHJNACIKO")
  expect arms(tab) == "ACFIKLOP" and editor_says(tab) == "Warm: 1 night / Cold: 2 nights"
  tab.click("Best opening")
  expect arms(tab) == "ABCFIKLN" and editor_says(tab) == warm(11)
}

test "a season that's overtaken by a change never shows, and there's no 17th ledge or 25th link" {
  set_time_limit(120s)
  tab = open_made(Design { ..two_rings(), rest_every: 2 }, "Two players")
  make_a_cave(tab)
  tab.click("Rest every 4 nights")
  expect editor_says(tab) == "Working out the season…" and tab.is_disabled("Save")
  always(() => not editor_says(tab).contains("20"), () => set_rests(tab, 1))
  expect editor_says(tab) == warm(5)
  set_rests(tab, 4)
  expect editor_says(tab) == warm(20)

  tab.click("Add a ledge")
  expect tab.is_visible("A cave has 16 ledges at most. Remove one to add another.")
  use_tool(tab, "Links", "AD")
  expect tab.texts(css(".fault")) == ["It can have 24 links at most, and has 25."]
  expect tab.texts(css("#counts")) == ["16 of 16 ledges, 25 of 24 links"]
    and tab.is_disabled("Save")
}

test "closing asks first if anything has changed, and the game is as it was" {
  tab = open_as("Two players")
  answer(tab, "GFG")
  make_a_cave(tab)
  expect arms(tab) == "ABCEFHIJ"
  use_tool(tab, "Remove", "B")
  tab.press("z")
  if each(true, false) { tab.click("Close") } else { tab.press("escape") }
  tab.click("Keep drawing")
  expect arms(tab) == "ACEFHIJ"
  for control in ["Close", "Discard", "Make a cave", "Close", "Close"] { tab.click(control) }
  expect held(tab) == "ABCEGHIJ" and tab.texts(css(".tonight")) == ["2"]
}

test "the page makes no move while a cave is being drawn" {
  tab = open_as("Watch")
  make_a_cave(tab)
  wait(20s)
  for _ in 0..2 { tab.click("Close") }
  expect tab.is_disabled("Review")
  wait(1s)
  expect tab.is_enabled("Review")
}

test "on a phone's screen, a mouse or a finger adds and moves ledges, and drags links and arms" {
  set_time_limit(120s)
  pointer = each(Pointer.all)
  tab = editing_the_nursery()
  tab.resize(390, 800)
  stroke(tab, pointer, Point(130, 620), Point(130, 620))
  stroke(tab, pointer, Point(130, 620), Point(130, 740))
  expect tab.texts(css(".fault")).last() == "K is off the board."
  stroke(tab, pointer, Point(130, 740), Point(150, 580))
  tab.click("Links")
  stroke(tab, pointer, Point(150, 580), Point(320, 505))
  tab.click("Arms")
  stroke(tab, pointer, Point(445, 675), Point(320, 505))
  wait(200ms)
  expect arms(tab) == "ABCEGHIJ" and tab.count(css(".easel [data-link=GK]")) == 1
  expect tab.texts(css("#counts")) == ["11 of 16 ledges, 10 of 24 links"]
  expect tab.count(css(".fault")) == 0 and not tab.overflows_horizontally(css(".bench"))
}

test "an unchanged copy of each of the six has its season, and is saved beside it" {
  set_time_limit(120s)
  level = each(Level.all)
  tab = open_as("Two players")
  choose_cave(tab, level.name)
  make_a_cave(tab)
  expect editor_says(tab) == warm([10, 9, 12, 13, 10, 11][Int(level)])
  tab.click("Save")
  expect tab.is_focused(css(".saved .cave"))
  expect tab.texts(css(".saved .cave")) == tab.texts(css("#cave-{level.name}"))
  expect tab.attribute(css("#cave-{level.name}"), "aria-pressed") == "true"
}

test "a cave needs a name to be saved" {
  tab = editing_the_nursery()
  tab.type("Name", each("", " ", "x".repeat(31)))
  expect editor_says(tab) == "{warm(10)} / It needs a name of 1 to 30 characters."
    and tab.is_disabled("Save")
}

test "the other ledges keep their letters when one is removed, and a new one takes its letter" {
  tab = editing_the_nursery()
  use_tool(tab, "Remove", "B")
  expect editor_says(tab) == "There's no season yet. / It needs 8 arms, and has 7."
    and tab.is_disabled("Save")
  tab.click("Best opening")
  expect arms(tab) == "ACDEFHIJ" and editor_says(tab) == warm(10)
  save_and_play(tab)
  expect marked(tab, css(".ledge")) == "ACDEFGHIJ"
  answer(tab, "GFG")
  expect held(tab) == "ACDEGHIJ"

  edit_cave(tab, "The Nursery")
  tab.click("Add a ledge")
  expect tab.texts(css(".fault"))[0] == "The cave isn't all joined up: B is cut off from the rest."
  expect tab.is_disabled("Save")
  use_tool(tab, "Links", "BI")
  expect tab.is_enabled("Save")
}

test "saving a change to the cave being played asks first, and then begins a new season there" {
  tab = open_made(lasso(), "Two players")
  answer(tab, "GFG")
  stored = all_stored(tab)
  edit_cave(tab, "Lasso")
  is_renamed = each(true, false)
  if is_renamed { tab.type("Name", "Noose") } else { set_rests(tab, 3) }
  tab.click("Save")
  tab.click("Keep playing")
  expect all_stored(tab) == stored and tab.texts(css(".tonight")) == ["2"]
  for control in ["Save", "Leave", "Close"] { tab.click(control) }
  wait(200ms)
  expect held(tab) == "ABCEFHIJ" and verdict(tab).starts_with("Safe")
  expect (cave_name(tab), tab.count(css(".night")))
    == if is_renamed { ("Noose", 11) } else { ("Lasso", 16) }
}

test "saving a copy, another cave or no change leaves the game and the other caves alone" {
  tab = open_with([lasso(), star(1)])
  tab.click("Two players")
  choose_cave(tab, "1")
  answer(tab, "GFG")
  make_a_cave(tab)
  set_rests(tab, 3)
  tab.type("Name", "Copy")
  for control in ["Save", "Edit Star"] { tab.click(control) }
  set_rests(tab, 4)
  expect editor_says(tab) == warm(29)
  for control in ["Save", "Edit Lasso"] { tab.click(control) }
  wait(200ms)
  for control in ["Save", "Close"] { tab.click(control) }
  expect held(tab) == "ABCEGHIJ"
  expect in_the_list(tab, ".saved small")
    == ["10 ledges, 11 nights", "9 ledges, 29 nights", "10 ledges, 16 nights"]
}

test "two tabs that draw at once each keep their cave" {
  tabs = [editing_the_nursery(), editing_the_nursery()]
  for i, tab in tabs { tab.type("Name", "From tab {i}") }
  for tab in tabs { tab.click("Save") }
  wait(200ms)
  for tab in tabs {
    expect tab.texts(css(".saved strong")) == ["From tab 0", "From tab 1"]
  }
}

test "Save with no change leaves the rests and the pearl that another tab gave the cave" {
  set_time_limit(120s)
  (tab, other) = (open_shared(loop_cave()), open_shared(loop_cave()))
  edit_cave(tab, "Loop")
  edit_cave(other, "Loop")
  set_rests(other, 2)
  for control in ["Save", "Close"] { other.click(control) }
  wait(200ms)
  beat_the_page(other, :octopus, made: Design { ..loop_cave(), rest_every: 2 })
  expect not tab.is_visible(pearl_warning)
  tab.click("Save")
  wait(200ms)
  expect tab.texts(css(".saved small")) == ["10 ledges, 11 nights"]
  tab.click("Close")
  expect listing(tab) == ["Loop: Octopus"]
}

test "Save with no change ends no game, even if another tab has renamed its cave" {
  (tab, other) = (open_shared(loop_cave()), open_shared(loop_cave()))
  tab.click("Two players")
  answer(tab, "DCD")
  edit_cave(other, "Loop")
  other.type("Name", "Hoop")
  other.click("Save")
  edit_cave(tab, "Hoop")
  tab.click("Save")
  expect not tab.is_visible("Keep playing") and tab.texts(css(".saved strong")) == ["Hoop"]
  tab.click("Close")
  expect headline(tab) == "An arm must rest" and tab.texts(css(".tonight")) == ["1"]
}

type Drawn = nothing | undone | new_name

test "whatever another tab did, and whenever, Save acts just if the drawing changed or its cave is gone" {
  set_time_limit(120s)
  elsewhere: Design? =
    each(loop_cave(), Design { ..loop_cave(), name: "Hoop" }, relinked(loop_cave(), "AB"), none)
  is_before_editing = elsewhere is not none and each(true, false)
  drawn = each(Drawn.all)
  tab = open_made(loop_cave(), "Two players")
  answer(tab, "DCD")
  if is_before_editing { store_cave(tab, 1, elsewhere, pearls: ["crab"]) }
  opened = if is_before_editing { elsewhere else loop_cave() } else { loop_cave() }
  edit_cave(tab, opened.name)
  store_cave(tab, 1, elsewhere, pearls: ["crab"])
  if drawn == :undone { use_tool(tab, "Links", "BDBD") }
  if drawn == :new_name { tab.type("Name", "Mine") }

  stored = all_stored(tab)
  loses_pearl = drawn == :new_name and elsewhere is some(saved) and saved.cave != opened.cave
  expect tab.is_visible(pearl_warning) == loses_pearl
  tab.click("Save")
  expect tab.is_visible("Keep playing") == (drawn == :new_name)
  if drawn == :new_name { tab.click("Leave") }
  tab.click("Close")
  expect (headline(tab) == "An arm must rest") == (drawn != :new_name)
  if drawn == :new_name {
    expect listing(tab) == [if loses_pearl or elsewhere is none { "Mine" } else { "Mine: Crab" }]
  } else if elsewhere is none {
    expect listing(tab) == ["Loop"]
  } else {
    expect all_stored(tab) == stored
  }
}

test "if the storage is full, the page says so, and the drawing can be saved later" {
  tab = editing_the_nursery()
  tab.set_storage_full(true)
  tab.click("Save")
  expect tab.has_text(css(".toast"), "That couldn't be saved.") and tab.is_visible("Best opening")
  tab.set_storage_full(false)
  tab.click("Save")
  tab.reload()
  expect listing(tab) == ["The Nursery"]
}

// A browser closes a dialog by itself at a second Escape, unless the page is careful.
test "no number of Escapes loses a drawing" {
  set_time_limit(120s)
  tab = editing_the_nursery()
  use_tool(tab, "Remove", "B")
  for _ in 0..6 { tab.press("escape") }
  expect tab.bounding_box(css(".canvas")).width > 0.0 and arms(tab) == "ACEFHIJ"
}

test "random clicking in the editor breaks nothing" {
  set_time_limit(120s)
  tab = editing_the_nursery()
  use_tool(tab, "Links", "AJ")
  tab.run_random_steps(40)
}
