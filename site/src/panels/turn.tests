import test_tabs { BrowserTab, css, wait }
import ../helpers {
  answer, choose_cave, headline, held, hint, instruction, make_a_cave, marked, open_as,
  save_and_play, tap, use_tool,
}

with test_tabs

// Two players, at the end of night 2.
fn with_a_rest_due() -> BrowserTab {
  tab = open_as("Two players")
  answer(tab, "GFG")
  answer(tab, "FGF")
  tab
}

test "a double click rests an arm, and doesn't make the crab's raid too" {
  tab = with_a_rest_due()
  tap(tab, "A")
  wait(120ms)
  tap(tab, "A")
  expect held(tab) == "BCEFHIJ" and headline(tab) == "The crab is on the prowl"
  expect tab.texts(css(".tonight")) == ["3"]
  wait(1s)
  tap(tab, "A")
  expect headline(tab) == "The crab raids A"
}

type Input = click | touch | letter | enter | space

fn pick(tab: BrowserTab, input: Input, name: Str) {
  ledge = css("#ledge-{name}")
  match input {
    :click => tab.click(ledge)
    :touch => tab.tap(ledge)
    :letter => tab.press(name.lower_ascii())
    :enter | :space => tab.press_in(ledge, input.name)
  }
}

// Rests an arm, and says whether the crab's raid counts after a delay.
fn is_raided(tab: BrowserTab, first: Input, delay: Duration, second: Input, name: Str) -> Bool {
  pick(tab, first, "A")
  wait(delay)
  pick(tab, second, name)
  found = headline(tab) == "The crab raids {name}"
  if found { tab.press("z") }
  tab.press("z")
  expect headline(tab) == "An arm must rest"
  wait(1s)
  found
}

test "after a rest, all that's ignored is a second click on that ledge within half a second" {
  set_time_limit(120s)
  tab = with_a_rest_due()
  first = each(Input.click, Input.letter, Input.enter, Input.space)
  for second in [Input.click, Input.letter, Input.enter, Input.space] {
    for delay in [0ms, 120ms, 490ms, 500ms] {
      is_double = first == :click and second == :click and delay < 500ms
      expect is_raided(tab, first, delay, second, "A") == not is_double
    }

    expect is_raided(tab, first, 120ms, second, "D")
  }
}

test "a touch counts as a click" {
  set_time_limit(120s)
  tab = with_a_rest_due()
  for (first, second) in [
    (Input.touch, Input.touch),
    (Input.touch, Input.click),
    (Input.click, Input.touch),
  ] {
    expect not is_raided(tab, first, 120ms, second, "A")
  }

  expect is_raided(tab, :touch, 500ms, :touch, "A") and is_raided(tab, :touch, 120ms, :touch, "D")
}

test "the half second runs from the rest, whatever is clicked meanwhile" {
  tab = with_a_rest_due()
  tap(tab, "A")
  tab.press("z")
  tap(tab, "B")
  wait(400ms)
  tap(tab, "AB")
  expect headline(tab) == "The crab is on the prowl"
  wait(100ms)
  tap(tab, "B")
  expect headline(tab) == "The crab raids B"
}

test "a click that rests no arm holds nothing up" {
  tab = with_a_rest_due()
  tap(tab, "DAD")
  expect headline(tab) == "The crab raids D"
}

// Two players, with the lantern lit.
fn with_the_lantern() -> BrowserTab {
  tab = open_as("Two players")
  tab.click("Lantern")
  tab
}

// Drags an arm by the mouse, as in "AD".
fn drag(tab: BrowserTab, ends: Str) {
  tab.drag(css("#ledge-{Char(ends[0])}"), css("#ledge-{Char(ends[1])}"))
}

// Plays the first night's reply, and reads it from the review.
fn reviewed_reply(tab: BrowserTab) -> Text {
  for control in ["Hold here", "Review", css(".bar:last-child")] { tab.click(control) }
  caption = tab.texts(css("#caption")).join("")
  tab.click("Back to the game")
  caption.replace("Night 1: sliding ", "")
}

test "one drag slides a row, which the lantern judges and the review lists arm by arm" {
  set_time_limit(120s)
  tab = with_the_lantern()
  tap(tab, "D")
  drag(tab, "AD")
  expect held(tab) == "BCDEFHIJ" and hint(tab) == "Holding here is safe."
  expect reviewed_reply(tab) == "A→C, C→D"
}

test "the keys slide a row too, and Reset puts it back" {
  set_time_limit(120s)
  tab = with_the_lantern()
  tap(tab, "G")
  for name in ["a", "g"] { tab.press(name) }
  expect held(tab) == "BCEFGHIJ" and headline(tab) == "The crab raids G"
  tab.click("Reset")
  expect held(tab) == "ABCEFHIJ"
  drag(tab, "CG")
  expect held(tab) == "ABEFGHIJ"
  expect hint(tab) == "Holding here lets the crab force an egg by night 2."
}

test "an arm in hand has its far ledges marked, and a drop on another arm pushes no row" {
  set_time_limit(120s)
  tab = with_the_lantern()
  tap(tab, "DA")
  expect marked(tab, css(".invited")) == "DG"
  tap(tab, "H")
  expect marked(tab, css(".invited")) == "G"
  drag(tab, "AC")
  expect held(tab) == "ABCEFHIJ" and tab.count(css(".arrow")) == 0
  expect instruction(tab).starts_with("Two arms can't share C.")
}

test "a reply can have two rows, or a row and a single slide" {
  set_time_limit(120s)
  tab = with_the_lantern()
  tap(tab, "D")
  for ends in ["AD", "HG"] { drag(tab, ends) }
  expect held(tab) == "BCDEFGIJ" and reviewed_reply(tab) == "A→C, C→D, H→I, I→G"
  tab.click("Undo")
  for ends in ["CD", "JG"] { drag(tab, ends) }
  expect held(tab) == "ABDEFGHI"
}

test "the shortest row is the one that slides" {
  set_time_limit(120s)
  tab = with_the_lantern()
  choose_cave(tab, "hollow")
  tap(tab, "K")
  drag(tab, "HK")
  expect held(tab) == "ACDEGJKL" and reviewed_reply(tab) == "H→J, J→K"
}

test "in a made cave, the first in alphabetical order of two equal rows slides" {
  set_time_limit(120s)
  tab = with_the_lantern()
  make_a_cave(tab)
  use_tool(tab, "Links", "AI")
  save_and_play(tab)
  tap(tab, "G")
  drag(tab, "CG")
  expect reviewed_reply(tab) == "A→I, C→A, I→G"
}
