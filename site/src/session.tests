import test_tabs { css, open_tab, wait }
import ./helpers { answer, headline, held, open_as, verdict }

with test_tabs

test "nothing is called safe until the solver has checked this very season" {
  tab = open_tab("/")
  expect verdict(tab).starts_with("Not checked yet")
  wait(100ms)
  expect verdict(tab)
    == "Safe: She can answer every raid that's left, even with 4 rests still to come."
  tab.click("Crab")
  expect verdict(tab).starts_with("Not checked yet")
  wait(100ms)
  expect verdict(tab)
    == "Breakable: With the right raids, the crab takes an egg by night 11, whatever she does."
}

test "the page answers the crab, who can't move her arms, and Undo takes back both moves" {
  tab = open_as("Crab")
  helpers.tap(tab, "DFG")
  expect headline(tab) == "The crab raids D" and held(tab) == "ABCEFHIJ"
  expect not tab.is_visible("Hold here")
  wait(1s)
  expect held(tab) == "ABDEFHIJ"
  tab.click("Undo")
  wait(5s)
  expect held(tab) == "ABCEFHIJ" and headline(tab) == "The crab is on the prowl"
  expect tab.is_disabled("Undo")
}

test "Undo while the page is thinking cancels its move" {
  tab = open_as("Crab")
  helpers.tap(tab, "D")
  wait(500ms)
  tab.click("Undo")
  wait(5s)
  expect held(tab) == "ABCEFHIJ" and tab.texts(css(".tonight")) == ["1"]
}

test "the page raids the octopus once, and waits for her" {
  tab = open_as("Octopus")
  wait(20s)
  expect headline(tab).starts_with("The crab raids") and tab.texts(css(".tonight")) == ["1"]
  expect tab.is_visible("Hold here")
}

test "left to itself, the page hatches a warm season and loses a cold one" {
  set_time_limit(120s)
  tab = open_as("Watch")
  wait(40s)
  expect headline(tab) == "The eggs have hatched!" and tab.count(css(".ledge .hatchling")) == 10
  expect tab.count(css(".arm.resting")) == 4
  tab.click("Cold: 11 nights")
  wait(40s)
  expect headline(tab).starts_with("The crab takes egg") and tab.count(css(".ledge .egg")) == 9
  expect verdict(tab) == "Broken: The defense gave way on night 11."
}

test "a game with moves in it isn't thrown away without asking" {
  tab = open_as("Two players")
  answer(tab, "GFG")
  control = each("New season", "Crab")
  tab.click(control)
  tab.click("Keep playing")
  expect held(tab) == "ABCEGHIJ"
  tab.click(control)
  tab.click("Leave")
  expect held(tab) == "ABCEFHIJ"
}

test "a bad reply that's on the board but not yet made isn't called safe" {
  tab = open_as("Two players")
  helpers.tap(tab, "GFGFE")
  expect verdict(tab).starts_with("A safe reply exists: If she finds it")
  tab.click("Hold here")
  expect verdict(tab)
    == "Breakable: With the right raids, the crab takes an egg by night 2, whatever she does."
}

test "a rest that's due counts as still to come until it's taken" {
  tab = open_as("Two players")
  answer(tab, "GFG")
  answer(tab, "FGF")
  expect verdict(tab).ends_with("4 rests still to come.")
  helpers.tap(tab, "A")
  expect verdict(tab).ends_with("3 rests still to come.")
}

test "after several quick changes of setup, the verdict is the last one's" {
  tab = open_as("Two players")
  for control in ["Crab", "Octopus", "Crab", "Two players"] { tab.click(control) }
  (choice, word) = each(("Warm: 10 nights", "Safe"), ("Cold: 11 nights", "Breakable"))
  tab.click(choice)
  expect verdict(tab).starts_with("Not checked yet")
  wait(100ms)
  expect verdict(tab).starts_with(word)
}

test "tapping while the page is thinking doesn't put off its move" {
  tab = open_as("Crab")
  helpers.tap(tab, "D")
  wait(600ms)
  helpers.tap(tab, "G")
  wait(400ms)
  expect held(tab) == "ABDEFHIJ"
}

test "the page may move while a question is open, and leaving still starts afresh" {
  tab = open_as("Crab")
  helpers.tap(tab, "D")
  tab.click("Two players")
  wait(1s)
  (choice, arms) = each(("Keep playing", "ABDEFHIJ"), ("Leave", "ABCEFHIJ"))
  tab.click(choice)
  wait(5s)
  expect held(tab) == arms and headline(tab) == "The crab is on the prowl"
}
