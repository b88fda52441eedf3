import test_tabs { BrowserTab, css, wait }
import ../helpers {
  answer, choose_cave, editor_says, held, make_a_cave, marked, open_as, open_made, set_rests,
  use_tool,
}
import ../making/helpers as designs { two_rings }

with test_tabs

fn editing_the_nursery() -> BrowserTab {
  tab = open_as("Two players")
  make_a_cave(tab)
  tab
}

fn warm(nights: Int) -> Text { "Warm: {words.nights(nights)} / Cold: {nights + 1} nights" }

fn arms(tab: BrowserTab) -> Text { marked(tab, css(".easel .cover-held")) }

test "the season follows the rests and the links" {
  tab = editing_the_nursery()
  expect editor_says(tab) == "Warm: 10 nights / Cold: 11 nights"
  for (rest_every, nights) in [(1, 6), (3, 14), (4, 18), (2, 10)] {
    set_rests(tab, rest_every)
    expect editor_says(tab) == warm(nights)
  }

  use_tool(tab, "Links", "AJ")
  expect editor_says(tab) == warm(11) and tab.count(css(".easel [data-link=AJ]")) == 1
}

test "the editor names what's wrong, and Best opening mends an opening" {
  tab = editing_the_nursery()
  use_tool(tab, "Arms", "IJDG")
  expect editor_says(tab) == "There's no season yet. / J is out of reach of every arm."
  expect marked(tab, css(".at-fault")) == "J"
  for _ in 0..2 {
    tab.click("Best opening")
    expect arms(tab) == "ABCDEFGI" and editor_says(tab) == warm(10)
  }

  use_tool(tab, "Links", "EF")
  expect editor_says(tab)
    == "There's no season yet. / The cave isn't all joined up: F, G, H, I and J are cut off from the rest."
  expect tab.is_disabled("Best opening")
}

test "a poor opening has a short season, until Best opening places the arms" {
  set_time_limit(120s)
  tab = open_as("Two players")
  choose_cave(tab, "cathedral")
  make_a_cave(tab)
  use_tool(tab, "Arms", "BDHJNACIKO")
  expect arms(tab) == "ACFIKLOP" and editor_says(tab) == "Warm: 1 night / Cold: 2 nights"
  tab.click("Best opening")
  expect arms(tab) == "ABCFIKLN" and editor_says(tab) == warm(11)
}

test "a season that's overtaken by a change never shows, and there's no 17th ledge or 25th link" {
  set_time_limit(120s)
  tab = open_made(Design { ..two_rings(), rest_every: 2 }, "Two players")
  make_a_cave(tab)
  tab.click("Rest every 4 nights")
  expect editor_says(tab) == "Working out the season…"
  always(() => not editor_says(tab).contains("20"), () => set_rests(tab, 1))
  expect editor_says(tab) == warm(5)
  set_rests(tab, 4)
  expect editor_says(tab) == warm(20)

  tab.click("Add a ledge")
  expect tab.is_visible("A cave has 16 ledges at most. Remove one to add another.")
  use_tool(tab, "Links", "AD")
  expect tab.texts(css(".fault")) == ["It can have 24 links at most, and has 25."]
  expect tab.texts(css("#counts")) == ["16 of 16 ledges, 25 of 24 links"]
}

test "closing asks first if anything has changed, and the game is as it was" {
  tab = open_as("Two players")
  answer(tab, "GFG")
  make_a_cave(tab)
  expect arms(tab) == "ABCEFHIJ"
  use_tool(tab, "Remove", "B")
  tab.press("z")
  if each(true, false) { tab.click("Close") } else { tab.press("escape") }
  tab.click("Keep drawing")
  expect arms(tab) == "ACEFHIJ"
  for control in ["Close", "Discard", "Make a cave", "Close", "Close"] { tab.click(control) }
  expect held(tab) == "ABCEGHIJ" and tab.texts(css(".tonight")) == ["2"]
}

test "the page makes no move while a cave is being drawn" {
  tab = open_as("Watch")
  make_a_cave(tab)
  wait(20s)
  for _ in 0..2 { tab.click("Close") }
  expect tab.is_disabled("Review")
  wait(1s)
  expect tab.is_enabled("Review")
}

type Pointer = mouse | finger

// Presses at one point of the drawing, and lets go at another.
fn stroke(tab: BrowserTab, pointer: Pointer, from: (F64, F64), to: (F64, F64)) {
  match pointer {
    :mouse => {
      tab.point_at(css(".canvas"), from.0, from.1)
      tab.pointer_down()
      tab.point_at(css(".canvas"), to.0, to.1)
      tab.pointer_up()
    }
    :finger => {
      tab.finger_down(css(".canvas"), from.0, from.1)
      if to != from { tab.finger_move(css(".canvas"), to.0, to.1) }
      tab.finger_up()
    }
  }
}

test "on a phone's screen, a mouse or a finger adds and moves ledges, and drags links and arms" {
  set_time_limit(120s)
  pointer = each(Pointer.all)
  tab = editing_the_nursery()
  tab.resize(390, 800)
  stroke(tab, pointer, (130.0, 620.0), (130.0, 620.0))
  stroke(tab, pointer, (130.0, 620.0), (130.0, 740.0))
  expect tab.texts(css(".fault")).last() == "K is off the board."
  stroke(tab, pointer, (130.0, 740.0), (150.0, 580.0))
  tab.click("Links")
  stroke(tab, pointer, (150.0, 580.0), (320.0, 505.0))
  tab.click("Arms")
  stroke(tab, pointer, (445.0, 675.0), (320.0, 505.0))
  wait(200ms)
  expect arms(tab) == "ABCEGHIJ" and tab.count(css(".easel [data-link=GK]")) == 1
  expect tab.texts(css("#counts")) == ["11 of 16 ledges, 10 of 24 links"]
  expect tab.count(css(".fault")) == 0 and not tab.overflows_horizontally(css(".bench"))
}
