import test_tabs { BrowserTab, css }
import ../helpers {
  choose_cave, headline, held, hint, instruction, make_a_cave, marked, open_as, save_and_play, tap,
  use_tool,
}

with test_tabs

// Two players, with the lantern lit.
fn with_the_lantern() -> BrowserTab {
  tab = open_as("Two players")
  tab.click("Lantern")
  tab
}

// Drags an arm by the mouse, as in "AD".
fn drag(tab: BrowserTab, ends: Str) {
  tab.drag(css("#ledge-{Char(ends[0])}"), css("#ledge-{Char(ends[1])}"))
}

// Plays the first night's reply, and reads it from the review.
fn reviewed_reply(tab: BrowserTab) -> Text {
  for control in ["Hold here", "Review", css(".bar:last-child")] { tab.click(control) }
  caption = tab.texts(css("#caption")).join("")
  tab.click("Back to the game")
  caption.replace("Night 1: sliding ", "")
}

test "one drag slides a row, which the lantern judges and the review lists arm by arm" {
  set_time_limit(120s)
  tab = with_the_lantern()
  tap(tab, "D")
  drag(tab, "AD")
  expect held(tab) == "BCDEFHIJ" and hint(tab) == "Holding here is safe."
  expect reviewed_reply(tab) == "A→C, C→D"
}

test "the keys slide a row too, and Reset puts it back" {
  set_time_limit(120s)
  tab = with_the_lantern()
  tap(tab, "G")
  for name in ["a", "g"] { tab.press(name) }
  expect held(tab) == "BCEFGHIJ" and headline(tab) == "The crab raids G"
  tab.click("Reset")
  expect held(tab) == "ABCEFHIJ"
  drag(tab, "CG")
  expect held(tab) == "ABEFGHIJ"
  expect hint(tab) == "Holding here lets the crab force an egg by night 2."
}

test "an arm in hand has its far ledges marked, and a drop on another arm pushes no row" {
  set_time_limit(120s)
  tab = with_the_lantern()
  tap(tab, "DA")
  expect marked(tab, css(".invited")) == "DG"
  tap(tab, "H")
  expect marked(tab, css(".invited")) == "G"
  drag(tab, "AC")
  expect held(tab) == "ABCEFHIJ" and tab.count(css(".arrow")) == 0
  expect instruction(tab).starts_with("Two arms can't share C.")
}

test "a reply can have two rows, or a row and a single slide" {
  set_time_limit(120s)
  tab = with_the_lantern()
  tap(tab, "D")
  for ends in ["AD", "HG"] { drag(tab, ends) }
  expect held(tab) == "BCDEFGIJ" and reviewed_reply(tab) == "A→C, C→D, H→I, I→G"
  tab.click("Undo")
  for ends in ["CD", "JG"] { drag(tab, ends) }
  expect held(tab) == "ABDEFGHI"
}

test "the shortest row is the one that slides" {
  set_time_limit(120s)
  tab = with_the_lantern()
  choose_cave(tab, "hollow")
  tap(tab, "K")
  drag(tab, "HK")
  expect held(tab) == "ACDEGJKL" and reviewed_reply(tab) == "H→J, J→K"
}

test "in a made cave, the first in alphabetical order of two equal rows slides" {
  set_time_limit(120s)
  tab = with_the_lantern()
  make_a_cave(tab)
  use_tool(tab, "Links", "AI")
  save_and_play(tab)
  tap(tab, "G")
  drag(tab, "CG")
  expect reviewed_reply(tab) == "A→I, C→A, I→G"
}
