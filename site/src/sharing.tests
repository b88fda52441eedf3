import test_tabs { BrowserTab, css, open_tab, wait }
import ./helpers {
  answer, beat_the_page, held, in_the_list, open_as, open_made, open_with, path_to, verdict,
}
import ./making/helpers as designs { loop_cave, relinked, star }

with test_tabs

const odd_name = "<b>Zoë & #1</b>"
const refusal = "That address doesn't hold a cave that can be played."

fn cave_name(tab: BrowserTab) -> Text { tab.texts(css("#choose-cave"))[0] }

test "a shared cave opens in another browser with no pearls, once, and stays deleted" {
  set_time_limit(120s)
  tab = open_made(loop_cave(odd_name), "Crab")
  beat_the_page(tab, :crab, made: loop_cave())
  for control in [css("#choose-cave"), "Share {odd_name}", "Copy"] { tab.click(control) }
  address = tab.value("Address")
  expect tab.copied() == address and tab.is_visible("Copied.") and tab.count(css(".won")) == 1
  expect address.starts_with("http") and address.ends_with(path_to(loop_cave(odd_name)))

  path = path_to(loop_cave(odd_name))
  friend = open_tab(path, browser: "friend")
  wait(200ms)
  expect cave_name(friend) == odd_name and friend.count(css("b")) == 0
  expect friend.count(css(".night")) == 11 and verdict(friend).starts_with("Safe")
  expect held(friend) == "ABCEFHIJ"
    and friend.attribute(css("[data-link=AJ]"), "d") == "M605 100L265 110"
  friend.visit(path)
  expect in_the_list(friend, ".saved strong") == [odd_name] and in_the_list(friend, ".won") == []

  for control in [css("#choose-cave"), "Delete {odd_name}", "Delete"] { friend.click(control) }
  friend.reload()
  expect in_the_list(friend, ".saved") == [] and cave_name(friend) == "The Nursery"
}

test "an address that's cut short, is malformed or holds a faulty cave is refused" {
  whole = path_to(loop_cave(odd_name))
  tab = open_tab(
    each(
      whole[..whole.size - 5],
      "/#cav",
      "/#cave=",
      "/#cave=%E0%A4%A",
      "{whole}0",
      path_to(relinked(loop_cave(), "CD")),
    )
  )
  wait(200ms)
  expect tab.has_text(css(".toast"), refusal) and tab.stored(:local, "caves") is none
  expect cave_name(tab) == "The Nursery" and verdict(tab).starts_with("Safe")
}

test "an address that has nothing to do with a cave opens as usual" {
  tab = open_tab("/#top")
  wait(200ms)
  expect tab.count(css(".toast")) == 0
}

test "a shared cave that the browser has no room for isn't opened" {
  tab = open_as("Two players")
  tab.set_storage_full(true)
  tab.visit(path_to(loop_cave()))
  wait(200ms)
  expect tab.has_text(css(".toast"), "That couldn't be saved.") and cave_name(tab) == "The Nursery"
  expect in_the_list(tab, ".saved") == []
}

test "a shared cave changes no other, even one with its name" {
  tab = open_with([Design { ..star(1), name: "Loop" }])
  tab.visit(path_to(loop_cave()))
  expect in_the_list(tab, ".saved small") == ["9 ledges, 8 nights", "10 ledges, 11 nights"]
}

test "an address that's pasted in during a game asks before it ends the season" {
  tab = open_as("Two players")
  answer(tab, "GFG")
  tab.visit(path_to(loop_cave()))
  wait(200ms)
  (choice, name, arms) =
    each(("Keep playing", "The Nursery", "ABCEGHIJ"), ("Leave", "Loop", "ABCEFHIJ"))
  tab.click(choice)
  expect cave_name(tab) == name
    and held(tab) == arms
    and in_the_list(tab, ".saved strong") == ["Loop"]
}
