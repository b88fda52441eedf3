import test_tabs { BrowserTab, css, wait }
import ../helpers {
  Pointer, answer, choose_cave, edit_cave, editor_says, held, listing, make_a_cave, marked, open_as,
  open_made, save_and_play, set_rests, stroke, use_tool,
}
import ../levels { Level }
import ../making/design { Design }
import ../making/helpers as designs { two_rings }
import ../scene/point { Point }

with test_tabs

fn editing_the_nursery() -> BrowserTab {
  tab = open_as("Two players")
  make_a_cave(tab)
  tab
}

fn warm(nights: Int) -> Text { "Warm: {words.nights(nights)} / Cold: {nights + 1} nights" }

fn arms(tab: BrowserTab) -> Text { marked(tab, css(".easel .cover-held")) }

test "the season follows the rests and the links" {
  tab = editing_the_nursery()
  expect editor_says(tab) == "Warm: 10 nights / Cold: 11 nights"
  for (rest_every, nights) in [(1, 6), (3, 14), (4, 18), (2, 10)] {
    set_rests(tab, rest_every)
    expect editor_says(tab) == warm(nights)
  }

  use_tool(tab, "Links", "AJ")
  expect editor_says(tab) == warm(11) and tab.count(css(".easel [data-link=AJ]")) == 1
}

test "the editor names what's wrong, and Best opening mends an opening" {
  tab = editing_the_nursery()
  use_tool(tab, "Arms", "IJDG")
  expect editor_says(tab) == "There's no season yet. / J is out of reach of every arm."
  expect marked(tab, css(".at-fault")) == "J" and tab.is_disabled("Save")
  for _ in 0..2 {
    tab.click("Best opening")
    expect arms(tab) == "ABCDEFGI" and editor_says(tab) == warm(10)
  }

  use_tool(tab, "Links", "EF")
  expect editor_says(tab)
    == "There's no season yet. / The cave isn't all joined up: F, G, H, I and J are cut off from the rest."
  expect tab.is_disabled("Best opening") and tab.is_disabled("Save")
}

test "a poor opening has a short season, until Best opening places the arms" {
  set_time_limit(120s)
  tab = open_as("Two players")
  choose_cave(tab, "cathedral")
  make_a_cave(tab)
  use_tool(tab, "Arms", "BDHJNACIKO")
  expect arms(tab) == "ACFIKLOP" and editor_says(tab) == "Warm: 1 night / Cold: 2 nights"
  tab.click("Best opening")
  expect arms(tab) == "ABCFIKLN" and editor_says(tab) == warm(11)
}

test "a season that's overtaken by a change never shows, and there's no 17th ledge or 25th link" {
  set_time_limit(120s)
  tab = open_made(Design { ..two_rings(), rest_every: 2 }, "Two players")
  make_a_cave(tab)
  tab.click("Rest every 4 nights")
  expect editor_says(tab) == "Working out the season…" and tab.is_disabled("Save")
  always(() => not editor_says(tab).contains("20"), () => set_rests(tab, 1))
  expect editor_says(tab) == warm(5)
  set_rests(tab, 4)
  expect editor_says(tab) == warm(20)

  tab.click("Add a ledge")
  expect tab.is_visible("A cave has 16 ledges at most. Remove one to add another.")
  use_tool(tab, "Links", "AD")
  expect tab.texts(css(".fault")) == ["It can have 24 links at most, and has 25."]
  expect tab.texts(css("#counts")) == ["16 of 16 ledges, 25 of 24 links"]
    and tab.is_disabled("Save")
}

test "closing asks first if anything has changed, and the game is as it was" {
  tab = open_as("Two players")
  answer(tab, "GFG")
  make_a_cave(tab)
  expect arms(tab) == "ABCEFHIJ"
  use_tool(tab, "Remove", "B")
  tab.press("z")
  if each(true, false) { tab.click("Close") } else { tab.press("escape") }
  tab.click("Keep drawing")
  expect arms(tab) == "ACEFHIJ"
  for control in ["Close", "Discard", "Make a cave", "Close", "Close"] { tab.click(control) }
  expect held(tab) == "ABCEGHIJ" and tab.texts(css(".tonight")) == ["2"]
}

test "the page makes no move while a cave is being drawn" {
  tab = open_as("Watch")
  make_a_cave(tab)
  wait(20s)
  for _ in 0..2 { tab.click("Close") }
  expect tab.is_disabled("Review")
  wait(1s)
  expect tab.is_enabled("Review")
}

test "on a phone's screen, a mouse or a finger adds and moves ledges, and drags links and arms" {
  set_time_limit(120s)
  pointer = each(Pointer.all)
  tab = editing_the_nursery()
  tab.resize(390, 800)
  stroke(tab, pointer, Point(130, 620), Point(130, 620))
  stroke(tab, pointer, Point(130, 620), Point(130, 740))
  expect tab.texts(css(".fault")).last() == "K is off the board."
  stroke(tab, pointer, Point(130, 740), Point(150, 580))
  tab.click("Links")
  stroke(tab, pointer, Point(150, 580), Point(320, 505))
  tab.click("Arms")
  stroke(tab, pointer, Point(445, 675), Point(320, 505))
  wait(200ms)
  expect arms(tab) == "ABCEGHIJ" and tab.count(css(".easel [data-link=GK]")) == 1
  expect tab.texts(css("#counts")) == ["11 of 16 ledges, 10 of 24 links"]
  expect tab.count(css(".fault")) == 0 and not tab.overflows_horizontally(css(".bench"))
}

test "an unchanged copy of each of the six has its season, and is saved beside it" {
  set_time_limit(120s)
  level = each(Level.all)
  tab = open_as("Two players")
  choose_cave(tab, level.name)
  make_a_cave(tab)
  expect editor_says(tab) == warm([10, 9, 12, 13, 10, 11][Int(level)])
  tab.click("Save")
  expect tab.is_focused(css(".saved .cave"))
  expect tab.texts(css(".saved .cave")) == tab.texts(css("#cave-{level.name}"))
  expect tab.attribute(css("#cave-{level.name}"), "aria-pressed") == "true"
}

test "a cave needs a name to be saved" {
  tab = editing_the_nursery()
  tab.type("Name", each("", " ", "x".repeat(31)))
  expect editor_says(tab) == "{warm(10)} / It needs a name of 1 to 30 characters."
    and tab.is_disabled("Save")
}

test "the other ledges keep their letters when one is removed, and a new one takes its letter" {
  tab = editing_the_nursery()
  use_tool(tab, "Remove", "B")
  expect editor_says(tab) == "There's no season yet. / It needs 8 arms, and has 7."
    and tab.is_disabled("Save")
  tab.click("Best opening")
  expect arms(tab) == "ACDEFHIJ" and editor_says(tab) == warm(10)
  save_and_play(tab)
  expect marked(tab, css(".ledge")) == "ACDEFGHIJ"
  answer(tab, "GFG")
  expect held(tab) == "ACDEGHIJ"

  edit_cave(tab, "The Nursery")
  tab.click("Add a ledge")
  expect tab.texts(css(".fault"))[0] == "The cave isn't all joined up: B is cut off from the rest."
  expect tab.is_disabled("Save")
  use_tool(tab, "Links", "BI")
  expect tab.is_enabled("Save")
}

test "two tabs that draw at once each keep their cave" {
  tabs = [editing_the_nursery(), editing_the_nursery()]
  for i, tab in tabs { tab.type("Name", "From tab {i}") }
  for tab in tabs { tab.click("Save") }
  wait(200ms)
  for tab in tabs {
    expect tab.texts(css(".saved strong")) == ["From tab 0", "From tab 1"]
  }
}

test "if the storage is full, the page says so, and the drawing can be saved later" {
  tab = editing_the_nursery()
  tab.set_storage_full(true)
  tab.click("Save")
  expect tab.has_text(css(".toast"), "That couldn't be saved.") and tab.is_visible("Best opening")
  tab.set_storage_full(false)
  tab.click("Save")
  tab.reload()
  expect listing(tab) == ["The Nursery"]
}

// A browser closes a dialog by itself at a second Escape, unless the page is careful.
test "no number of Escapes loses a drawing" {
  set_time_limit(120s)
  tab = editing_the_nursery()
  use_tool(tab, "Remove", "B")
  for _ in 0..6 { tab.press("escape") }
  expect tab.bounding_box(css(".canvas")).width > 0.0 and arms(tab) == "ACEFHIJ"
}

test "random clicking in the editor breaks nothing" {
  set_time_limit(120s)
  tab = editing_the_nursery()
  use_tool(tab, "Links", "AJ")
  tab.run_random_steps(40)
}
