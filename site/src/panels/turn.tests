import test_tabs { BrowserTab, css, wait }
import ../helpers { answer, headline, held, open_as, tap }

with test_tabs

// Two players, at the end of night 2.
fn with_a_rest_due() -> BrowserTab {
  tab = open_as("Two players")
  answer(tab, "GFG")
  answer(tab, "FGF")
  tab
}

test "a double click rests an arm, and doesn't make the crab's raid too" {
  tab = with_a_rest_due()
  tap(tab, "A")
  wait(120ms)
  tap(tab, "A")
  expect held(tab) == "BCEFHIJ" and headline(tab) == "The crab is on the prowl"
  expect tab.texts(css(".tonight")) == ["3"]
  wait(1s)
  tap(tab, "A")
  expect headline(tab) == "The crab raids A"
}
