import test_tabs { css, wait }
import ../helpers {
  answer, beat_the_page, cave_name, headline, held, listing, open_as, reward, tap, verdict,
}

with test_tabs

test "choosing a cave starts a game in it, even before the last one is solved" {
  tab = open_as("Two players")
  for name in ["stair", "hollow"] {
    tab.click(css("#choose-cave"))
    expect tab.texts(css("#cave-hollow small")) == ["12 ledges, 9 nights"]
    tab.click(css("#cave-{name}"))
  }

  wait(100ms)
  expect held(tab) == "ACDEGHJL" and tab.count(css(".tunnel")) == 13
  expect tab.count(css(".night")) == 9 and verdict(tab).starts_with("Safe")
}

test "beating the page wins that side's pearl, which outlasts a reload" {
  set_time_limit(120s)
  mode = each(Mode.octopus, Mode.crab)
  tab = open_as(mode.label)
  beat_the_page(tab, mode)
  expect (headline(tab) == "The eggs have hatched!") == (mode == :octopus)
  tab.click("Next cave")
  expect cave_name(tab) == "Limpet Hollow"
  tab.reload()
  expect listing(tab) == ["nursery: {mode.label}"]
}

test "watching wins nothing" {
  set_time_limit(120s)
  tab = open_as("Watch")
  wait(40s)
  expect headline(tab) == "The eggs have hatched!" and not tab.is_visible("Next cave")
  expect listing(tab) == []
}

test "beating a friend wins nothing" {
  tab = open_as("Two players")
  answer(tab, "GFGFE")
  tap(tab, "D")
  expect headline(tab) == "The crab takes egg D" and reward(tab) == ""
  expect listing(tab) == []
}

test "a game that's only begun wins nothing" {
  tab = open_as("Crab")
  tap(tab, "D")
  expect listing(tab) == []
}
