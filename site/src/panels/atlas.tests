import test_tabs { css }
import ../helpers { open_as }
import ../rules/ledges { letter }

with test_tabs

test "the atlas counts and lists a night's safe formations" {
  tab = open_as("Two players")
  tab.click("Safe formations")
  expect tab.texts(css("dd")) == ["45", "40", "40"] and tab.count(css("figure")) == 20
  tab.click("Show more")
  expect tab.count(css("figure")) == 40 and not tab.is_visible("Show more")

  // These six come from a separate brute-force program.
  tab.click("Night 9")
  expect tab.texts(css("dd")) == ["210", "20", "6"]
  expect tab.texts(css("figcaption")).sorted()
    == ["A C G I", "B C G I", "C D G I", "C E G I", "C E H I", "C E I J"]
  expect tab.count(css("figure .held")) == 24
  for ledge in 0..10 {
    drawn = tab.count(css("figure:first-child .held:nth-of-type({ledge + 1})")) == 1
    expect drawn == tab.has_text(css("figure:first-child"), letter(ledge))
  }
}

test "in cold water, no opening is safe" {
  tab = open_as("Crab")
  tab.click("Safe formations")
  expect tab.texts(css("dd")) == ["45", "40", "0"]
  expect tab.is_visible("However she begins this night, the crab can force an egg.")
}
