import test_tabs { css, open_tab }

with test_tabs

test "the first cave is drawn with its ledges, links and eight arms" {
  tab = open_tab("/")
  expect tab.texts(css(".ledge")).join("") == "ABCDEFGHIJ"
  expect tab.texts(css(".ledge.held")).join("") == "ABCEFHIJ"
  expect tab.count(css(".arm")) == 8 and tab.count(css(".tunnel")) == 9
  expect tab.attribute(css("#ledge-A"), "transform") == "translate(605 100)"
  expect tab.attribute(css("#ledge-C"), "transform") == "translate(700 360)"
  expect tab.attribute(css("[data-link=AC]"), "d") == "M605 100L700 360"
}
