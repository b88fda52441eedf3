import test_tabs { css, wait }
import ./helpers { answer, choose_cave, headline, held, instruction, marked, open_as, tap, verdict }

with test_tabs

test "the first cave is drawn with its ledges, links and eight arms" {
  tab = open_as("Two players")
  expect tab.texts(css(".ledge")).join("") == "ABCDEFGHIJ"
  expect held(tab) == "ABCEFHIJ"
  expect tab.count(css(".arm")) == 8 and tab.count(css("[data-link]")) == 9
  expect tab.attribute(css("#ledge-A"), "transform") == "translate(605 100)"
  expect tab.attribute(css("#ledge-C"), "transform") == "translate(700 360)"
  expect tab.attribute(css("[data-link=AC]"), "d") == "M605 100L700 360"
}

test "a night is a raid and a reply, and every second night ends with a rest" {
  tab = open_as("Two players")
  expect marked(tab, css(".invited")) == "DG"
  tap(tab, "G")
  expect headline(tab) == "The crab raids G" and tab.is_disabled("Hold here")
  expect instruction(tab).starts_with("Slide the arm on F or I onto G.")
  answer(tab, "FG")
  expect held(tab) == "ABCEGHIJ" and tab.texts(css(".tonight")) == ["2"]
  tap(tab, "D")
  answer(tab, "CDEC")
  expect headline(tab) == "An arm must rest"
  tap(tab, "EA")
  expect held(tab) == "BCDGHIJ" and tab.count(css(".arm.resting")) == 1
  expect tab.texts(css(".night.past")) == ["1", "2"]
}

test "README.md's first game goes as it says" {
  tab = open_as("Two players")
  tap(tab, "G")
  expect headline(tab) == "The crab raids G"
  tap(tab, "CG")
  expect instruction(tab).starts_with("That leaves D out of reach.")
  tab.click("Hold here")
  expect verdict(tab).starts_with("Breakable")
  tab.click("Review")
  expect tab.texts(css(".summary > *")) == [
    "It cracked on night 1",
    "By sliding C→E, E→F, F→G, she left D out of reach. She'd have stayed safe by sliding F→G.",
  ]
}

test "the calendar shows the rests to come" {
  tab = open_as("Two players")
  expect tab.texts(css(".stint small"))
    == ["8 arms", "7 arms", "6 arms", "5 arms", "4 arms", "Hatch"]
  expect tab.count(css(".night")) == 10
}

test "a reply that leaves a gap is flagged, and the crab can take that egg" {
  tab = open_as("Two players")
  tap(tab, "GFGFE")
  expect marked(tab, css(".cover-exposed")) == "D"
  expect instruction(tab).starts_with("That leaves D out of reach.")
  tab.click("Hold here")
  tap(tab, "D")
  expect headline(tab) == "The crab takes egg D"
  tap(tab, "C")
  expect headline(tab) == "The crab takes egg D"
}

test "a held ledge can't be raided, and an arm can't go two links" {
  tab = open_as("Two players")
  tap(tab, "A")
  expect headline(tab) == "The crab is on the prowl"
  tap(tab, "GH")
  expect instruction(tab) == "Slide the arm on H to G."
  tap(tab, "D")
  expect instruction(tab) == "Too far. No row of arms leads from H to D."
    and held(tab) == "ABCEFHIJ"
}

test "a row with an arm that has used its link stays put, and the picked arm stays in hand" {
  tab = open_as("Two players")
  tap(tab, "DADBG")
  expect instruction(tab)
    == "That row can't move up. The arm on C began the night on A, and can go only one link from there."
  expect held(tab) == "BCDEFHIJ" and marked(tab, css(".invited")) == "A"
  tap(tab, "CG")
  expect instruction(tab)
    == "Too far. That arm began the night on A, and can go only one link from there."
  expect held(tab) == "BCDEFHIJ"
  tap(tab, "A")
  expect held(tab) == "ABDEFHIJ"
}

test "an arm that can't go anywhere is said to be boxed in" {
  tab = open_as("Two players")
  choose_cave(tab, "dark")
  tap(tab, "BAJILJ")
  expect instruction(tab).starts_with("The arm on J is boxed in.")
  expect marked(tab, css(".invited")) == ""
}

test "a tap on a bare ledge asks which arm, or says that none is free" {
  tab = open_as("Two players")
  tap(tab, "GG")
  expect instruction(tab) == "Which arm goes to G: F or I?"
  tap(tab, "IHIH")
  expect instruction(tab) == "No arm that's still free to move is next to H."
}

test "Reset and Undo both drop a half-made reply" {
  tab = open_as("Two players")
  tap(tab, "GFG")
  expect tab.attribute(css(".arrow"), "transform") == "translate(445 675) rotate(-126)"
  tab.click(each("Reset", "Undo"))
  expect held(tab) == "ABCEFHIJ" and tab.count(css(".arrow")) == 0
}

test "the ledges work from the keyboard, and say what's on them" {
  tab = open_as("Two players")
  tab.press_in("Ledge G, bare", "enter")
  tab.press_in("Ledge F, held by an arm", "space")
  tab.press_in("Ledge G, bare, raided", "enter")
  expect held(tab) == "ABCEGHIJ"
}

test "a reply just before a rest says that one is coming" {
  tab = open_as("Two players")
  answer(tab, "GFG")
  tap(tab, "FGF")
  expect instruction(tab).starts_with("Every egg is within reach, but an arm must rest next.")
}

test "the last reply may leave gaps, and they aren't flagged" {
  tab = open_as("Two players")
  for tired in ["A", "B", "H", "J"] {
    answer(tab, "GFG")
    answer(tab, "FGF")
    tap(tab, tired)
  }

  wait(500ms)
  answer(tab, "GFG")
  tap(tab, "ACA")
  expect instruction(tab).starts_with("That's the last raid.")
    and tab.count(css(".cover-exposed")) == 0
  tab.click("Hold here")
  expect headline(tab) == "The eggs have hatched!"
}

test "random clicking breaks nothing" {
  set_time_limit(120s)
  tab = open_as(each("Octopus", "Crab", "Two players"))
  tab.run_random_steps(50)
}

const style_sheet: Str = embed "../style.css"

// Stet draws its notices outside .app, in colors of their own. No test can see a color, so this
// reads the rules.
test "the page styles no plain tag outside its own frame" {
  expect style_sheet.lines().filter(line => line.bytes.first() is some('a'..='z' | '*')) == []
}

test "How to play gives the limits on a cave of your own" {
  tab = open_as("Two players")
  tab.click("How to play")
  expect tab.texts(css("#limits li"))[..2]
    == ["a name of 1 to 30 characters;", "9 to 16 ledges, all joined up, by 24 links at most;"]
}

test "How to play explains sliding a row" {
  tab = open_as("Two players")
  tab.click("How to play")
  expect tab.is_visible("Drag an arm to a far ledge, and the arms between move up.")
}
