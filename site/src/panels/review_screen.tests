import test_tabs { BrowserTab, css, wait }
import ../helpers { answer, choose_cave, headline, held, open_as, tap, verdict }

with test_tabs

// She ends with one arm on C for the three dead ends round it, and none on E to back it up. A raid
// on any of them draws that arm away from the other two.
fn thin_the_fork() -> BrowserTab {
  tab = open_as("Two players")
  answer(tab, "GFGEF")
  answer(tab, "DCDAC")
  tap(tab, "B")
  wait(500ms)
  answer(tab, "ACADC")
  answer(tab, "BCBAC")
  tap(tab, "B")
  tab
}

test "the review names a mistake that left no gap, and what was safe" {
  tab = thin_the_fork()
  tab.click("Review")
  expect tab.texts(css(".summary > *")) == [
    "It cracked on night 4",
    "By resting the arm on B, she kept every egg in reach, but let the crab force one by night 6. She'd have stayed safe by resting the arm on F.",
  ]
  expect held(tab) == "CFGHIJ" and tab.texts(css(".tonight")) == ["4"]
  expect tab.count(css(".bar.safe")) == 10 and tab.count(css(".bar.breakable")) == 1
  tab.click("Previous move")
  expect tab.texts(css("#caption")) == ["Night 4: sliding A→C, C→B"]
  expect held(tab) == "BCFGHIJ"
    and tab.count(css(".arrow")) == 2
    and verdict(tab).starts_with("Safe")
}

test "the best attack takes the egg when the review said, and the safe way hatches" {
  tab = thin_the_fork()
  tab.click("Review")
  tab.click("A safe way")
  expect tab.count(css(".bar.breakable")) == 0
  tab.click(css(".bar:last-child"))
  expect verdict(tab) == "Safe: The defense held for the whole season."
  tab.click("Best attack")
  tab.click("Next move")
  tab.click("Next move")
  expect verdict(tab) == "Broken: The defense gave way on night 6." and tab.is_disabled("Next move")
  tab.click("Back to the game")
  expect held(tab) == "CFGHIJ" and headline(tab) == "The crab is on the prowl"
}

test "the mistake can be retried" {
  tab = thin_the_fork()
  tab.click("Review")
  tab.click("Retry this move")
  tab.click("Retry")
  expect held(tab) == "BCFGHIJ" and headline(tab) == "An arm must rest"
}

test "a review pauses the page's play, and choosing a cave ends it" {
  tab = open_as("Watch")
  wait(1s)
  tab.click("Review")
  expect tab.is_visible("Safe so far")
  wait(20s)
  tab.click("Back to the game")
  expect tab.texts(css(".tonight")) == ["1"]
  tab.click("Review")
  choose_cave(tab, "hollow")
  expect held(tab) == "ACDEGHJL" and not tab.is_visible("Safe so far")
}

test "in cold water, the review finds the raid that let her off, and one that wouldn't have" {
  tab = open_as("Two players")
  tab.click("Cold: 11 nights")
  wait(100ms)
  for tired in ["A", "B", "H", "J"] {
    answer(tab, "GFG")
    answer(tab, "FGF")
    tap(tab, tired)
  }

  // From C, E, G and I, she can answer any raid and still end on C, F and I, which cover the cave.
  answer(tab, "GFG")
  tab.click("Review")
  expect tab.has_text(css(".summary"), "The crab let its chance go on night 9, by raiding G.")
  expect tab.texts(css("#caption")) == ["Night 9: raiding G"]
  tab.click("Best attack")
  expect tab.has_text(css("#caption"), "Night 9: raiding") and tab.count(css(".bar.safe")) == 0
}

test "the review names the gap that a mistake left, and its key opens it" {
  tab = open_as("Two players")
  answer(tab, "GFGFE")
  tab.press("r")
  expect tab.texts(css(".summary > *")) == [
    "It cracked on night 1",
    "By sliding C→E, E→F, F→G, she left D out of reach. She'd have stayed safe by sliding F→G.",
  ]
}

test "retrying a move of another line plays on from that line" {
  tab = thin_the_fork()
  tab.click("Review")
  tab.click("A safe way")
  tab.click("Next move")
  tab.click("Retry this move")
  tab.click("Retry")
  expect held(tab) == "BCGHIJ" and verdict(tab).starts_with("Safe")
}

test "a season that was held throughout opens on its last move" {
  set_time_limit(120s)
  tab = open_as("Watch")
  wait(40s)
  tab.click("See what decided it")
  expect tab.is_visible("Never breakable") and tab.is_disabled("Next move")

  // There's the opening, ten raids, ten replies and four rests.
  expect tab.count(css(".bar.safe")) == 25 and tab.count(css(".bar.breakable")) == 0
}

test "Retry asks before it throws away the crab's nights, and a no changes nothing" {
  tab = open_as("Crab")
  for raid in ["D", "G"] {
    tap(tab, raid)
    wait(2s)
  }

  tab.click("Review")
  tab.click("Best attack")
  expect tab.has_text(css("#caption"), "Night 1: raiding")
  before = tab.screen()
  tab.click("Retry this move")
  expect tab.is_visible("Retry, and lose moves that were played?")

  // So holding Enter on the button can't give the answer too.
  expect not tab.is_focused("Retry")
  if each(true, false) { tab.click("Keep the game") } else { tab.press("escape") }
  expect tab.screen() == before
  tab.click("Back to the game")
  expect tab.texts(css(".tonight")) == ["3"]

  for control in ["Review", "Best attack", "Retry this move", "Retry"] { tab.click(control) }
  expect tab.texts(css(".tonight")) == ["1"] and held(tab) == "ABCEFHIJ"
}

// Two players in Urchin Stair. Her first reply leaves C out of reach.
fn slip_on_the_stair() -> BrowserTab {
  tab = open_as("Two players")
  choose_cave(tab, "stair")
  answer(tab, "ABA")
  tab
}

test "when she was let off and slipped again, the review also names the slip that lost the egg" {
  set_time_limit(120s)
  tab = slip_on_the_stair()
  answer(tab, "BMB")
  answer(tab, "GHG")
  tap(tab, "AI")
  expect headline(tab) == "The crab takes egg I" and tab.texts(css(".tonight")) == ["4"]
  tab.click("See what decided it")
  expect tab.texts(css(".summary > *")) == [
    "It cracked on night 1",
    "By sliding B→A, she left C out of reach. She'd have stayed safe by sliding B→A, M→B. The crab let its chance go on night 2, by raiding B. What decided it came later: on night 3, by sliding H→G, she left I out of reach. She'd have stayed safe by sliding F→G.",
  ]
  expect tab.texts(css("#caption")) == ["Night 1: sliding B→A"]
  tab.click("Retry this move")
  expect headline(tab) == "The crab raids A"
}

test "a slip that lost the egg at once is named once" {
  set_time_limit(120s)
  tab = slip_on_the_stair()
  tap(tab, "C")
  tab.click("See what decided it")
  expect tab.texts(css(".summary > *")) == [
    "It cracked on night 1",
    "By sliding B→A, she left C out of reach. She'd have stayed safe by sliding B→A, M→B.",
  ]
}
