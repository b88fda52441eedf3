// The page fits a phone's screen.
import test_tabs { css, wait }
import ./helpers { choose_cave, open_as, open_made, tap }
import ./making/design { Design }
import ./making/helpers as designs { star }

with test_tabs

test "the longest season of the six fits a phone, in play and in review" {
  set_time_limit(120s)
  tab = open_as("Crab")
  tab.resize(360, 740)
  choose_cave(tab, "dark")
  tap(tab, "B")
  wait(2s)
  expect not tab.overflows_horizontally(css(".calendar"))
  expect not tab.overflows_horizontally(css(".controls"))
  tab.click("Review")
  expect not tab.overflows_horizontally(css(".controls"))
}

test "the longest season can be read on a phone, in play, in review and in the safe formations" {
  set_time_limit(120s)
  tab = open_made(Design { ..star(4), name: "W".repeat(30) }, "Crab")
  tab.resize(390, 800)
  tap(tab, "I")
  wait(1s)
  expect tab.texts(css(".tonight")) == ["2"]
    and tab.texts(css(".stint:first-child .night")) == ["1", "2", "3", "4"]
  nights = tab.bounding_boxes(css(".night"))
  expect nights.size == 30 and nights.all(box => box.width >= 17.0 and box.x + box.width <= 390.0)
  expect not tab.overflows_horizontally(css(".app > header"))
  tab.click("Safe formations")
  expect tab.bounding_boxes(css(".nights button")).all(box => box.width >= 24.0)
  expect not tab.overflows_horizontally(css("dialog"))
  tab.click("Close")
  tab.click("Review")
  tab.click("Best attack")
  expect not tab.overflows_horizontally(css(".controls"))
}
