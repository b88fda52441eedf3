import test_tabs { css, wait }
import ./helpers { editor_says, make_a_cave, marked, open_as }

with test_tabs

test "a cave can be drawn by keys alone" {
  tab = open_as("Two players")
  make_a_cave(tab)
  for key in "4 b 5 2 b i 3 b 1 a right right up down down".words() { tab.press(key) }
  wait(200ms)
  expect tab.count(css(".easel [data-link=BI]")) == 1 and editor_says(tab).starts_with("Warm")
  expect tab.attribute(css(".easel [data-link=AC]"), "d") == "M625 110L700 360"
  for key in "3 a b c".words() { tab.press(key) }
  tab.press_in(css("#spot-E"), "enter")
  tab.press_in(css("#spot-F"), "space")
  expect marked(tab, css(".easel .cover-held")) == "HIJ"
  tab.press("s")
  expect tab.count(css(".easel .cover-held")) == 8
}

test "only an arrow repeats while it's held down" {
  tab = open_as("Two players")
  make_a_cave(tab)
  for key in ["5", "a", "left"] {
    tab.key_down(key)
    tab.key_repeat(key)
    tab.key_up(key)
  }

  expect tab.count(css(".easel .ledge")) == 11
  expect tab.attribute(css(".easel [data-link=AC]"), "d") == "M585 100L700 360"
}

test "typing a name draws nothing, and a key whose button is disabled does nothing" {
  tab = open_as("Two players")
  make_a_cave(tab)
  for key in ["4", "b", "5"] { tab.press_in("Name", key) }
  expect tab.count(css(".easel .ledge")) == 10
  tab.click("Add a ledge")
  before = tab.screen()
  tab.press("s")
  expect tab.is_disabled("Best opening") and tab.screen() == before
}

test "keys go on working, and leave the game alone, when the focused control goes or is disabled" {
  set_time_limit(120s)
  tab = open_as("Two players")
  make_a_cave(tab)
  if each(true, false) { tab.click("Best opening") } else { tab.click(css("#spot-B")) }

  // Measuring moves the test to Chromium, which takes the focus from a disabled button.
  for key in ["4", "b", "g", "d"] {
    tab.press(key)
    expect tab.bounding_box(css(".canvas")).width > 0.0
    wait(200ms)
  }

  expect marked(tab, css(".easel .ledge")) == "ACEFHIJ" and tab.count(css(".raided")) == 0
}
