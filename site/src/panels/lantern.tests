import test_tabs { BrowserTab, css }
import ../helpers { answer, held, hint, marked, open_as, tap }

with test_tabs

test "the lantern judges a reply before it's made, and then stars the raid that wins" {
  tab = open_as("Two players")
  tab.click("Lantern")
  expect hint(tab).starts_with("No raid forces an egg") and tab.count(css(".starred")) == 0
  tap(tab, "GFG")
  expect hint(tab) == "Holding here is safe."
  tap(tab, "FE")
  expect hint(tab) == "Holding here lets the crab force an egg by night 2."
  tab.click("Hold here")
  expect marked(tab, css(".starred")) == "D" and hint(tab) == "A raid on D leads to an egg."
  tab.click("Lantern")
  expect tab.count(css(".starred")) == 0
}

test "the lantern doesn't star an arm that's an egg's only guard" {
  tab = open_as("Two players")
  tab.click("Lantern")
  answer(tab, "GFG")
  answer(tab, "FGF")
  expect marked(tab, css(".starred")) == "ABEFHIJ"
}

test "a suggestion replaces a half-made reply, and waits to be confirmed" {
  tab = open_as("Two players")
  tap(tab, "DFG")
  tab.click("Suggest")
  expect held(tab) == "ABDEFHIJ" and tab.texts(css(".tonight")) == ["1"]
}
