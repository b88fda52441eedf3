import test_tabs { css }
import ../helpers { held, instruction, open_as, tap }

with test_tabs

test "an arm can be dragged one link, and the next tap still counts" {
  set_time_limit(120s)
  tab = open_as("Two players")
  tap(tab, "G")
  tab.drag(css("#ledge-F"), css("#ledge-G"))
  expect held(tab) == "ABCEGHIJ" and instruction(tab).starts_with("Every egg is within reach.")
  tap(tab, "F")
  expect held(tab) == "ABCFGHIJ"
}

test "an arm goes back if it's dropped too far away, on another arm or on rock" {
  set_time_limit(120s)
  tab = open_as("Two players")
  tap(tab, "G")
  tab.drag(css("#ledge-E"), css("#ledge-G"))
  expect instruction(tab).starts_with("Too far.")
  tab.drag(css("#ledge-E"), css("#ledge-F"))
  expect instruction(tab).starts_with("Two arms can't share F.")
  tab.point_at(css("#ledge-F"), 30, 30)
  tab.pointer_down()
  tab.point_at(css("h1"), 5, 5)
  expect tab.count(css(".pulled")) == 1
  tab.pointer_up()
  expect held(tab) == "ABCEFHIJ" and tab.count(css(".pulled")) == 0
}
