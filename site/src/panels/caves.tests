import test_tabs { css, wait }
import ../helpers { held, open_as, verdict }

with test_tabs

test "choosing a cave starts a game in it, even before the last one is solved" {
  tab = open_as("Two players")
  for name in ["stair", "hollow"] {
    tab.click(css("#choose-cave"))
    expect tab.texts(css("#cave-hollow small")) == ["12 ledges, 9 nights"]
    tab.click(css("#cave-{name}"))
  }

  wait(100ms)
  expect held(tab) == "ACDEGHJL" and tab.count(css("[data-link]")) == 13
  expect tab.count(css(".night")) == 9 and verdict(tab).starts_with("Safe")
}
