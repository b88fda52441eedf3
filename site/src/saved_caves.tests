import json
import test_tabs { css, wait }
import ./helpers { beat_the_page, choose_cave, in_the_list, open_made, open_with, verdict }
import ./making/helpers as designs { loop_cave, star }
import ./modes { Mode }
import ./venue { Venue }

with test_tabs

test "saved caves follow the six, and each is given its season" {
  tab = open_with([star(1), loop_cave()])
  tab.click(css("#choose-cave"))
  expect tab.texts(css(".cave strong"))[5..] == ["The Cathedral", "Star", "Loop"]
  expect tab.texts(css("#cave-2 small")) == ["10 ledges, counting nights…"]
  wait(200ms)
  expect tab.texts(css(".saved small")) == ["9 ledges, 8 nights", "10 ledges, 11 nights"]
}

test "a saved cave's warm season is safe, its cold one is breakable, and its formations are listed" {
  tab = open_made(loop_cave(), "Two players")
  expect tab.texts(css("#choose-cave")) == ["Loop"] and tab.count(css("[data-link=AJ]")) == 1
  expect verdict(tab).starts_with("Safe:") and tab.count(css(".night")) == 11
  tab.click("Safe formations")
  tab.click("Night 9")
  expect tab.is_visible("Ways to place 4 arms on night 9")
    and tab.texts(css("dd")) == ["210", "22", "7"]
  tab.click("Close")
  tab.click("Cold: 12 nights")
  wait(100ms)
  expect verdict(tab)
    == "Breakable: With the right raids, the crab takes an egg by night 12, whatever she does."
}

test "a saved cave has its own pearls, whatever it's called, and no next cave" {
  set_time_limit(120s)
  mode = each(Mode.octopus, Mode.crab)
  tab = open_made(loop_cave("The Nursery"), mode.label)
  beat_the_page(tab, mode, made: loop_cave())
  expect tab.is_visible("You've won a pearl.") and not tab.is_visible("Next cave")
  tab.reload()
  expect in_the_list(tab, "#cave-1 .won") == ["{mode.label} won"]
    and in_the_list(tab, ".won").size == 1
}

test "the last of the six doesn't lead on to a saved cave" {
  expect Venue.level(:cathedral).next() is none
}

test "a cave that another tab has changed is played out as it was, and wins no pearl" {
  set_time_limit(120s)
  tab = open_made(loop_cave(), "Crab")
  var changed = Shelf()
  _ = changed.save(none, star(1))
  tab.store(:local, "caves", json.encode(changed))
  beat_the_page(tab, :crab, made: loop_cave())
  expect tab.texts(css("#reward")) == ["No pearl, since this cave has been changed or deleted."]
  expect in_the_list(tab, ".won") == []
}

test "a cave that's chosen while another's season is being worked out is the one that's played" {
  tab = open_with([star(1), loop_cave()])
  tab.click(css("#choose-cave"))
  tab.click(css("#cave-1"))
  expect tab.is_visible("Working out the cave's season…")
  (cave, name) = each(("2", "Loop"), ("hollow", "Limpet Hollow"), ("nursery", "The Nursery"))
  choose_cave(tab, cave)
  expect tab.texts(css("#choose-cave")) == [name]
    and not tab.is_visible("Working out the cave's season…")
}

test "a cave that's been tampered with in the storage isn't listed, and spoils no other" {
  tab = open_with([loop_cave(), star(1)])
  tab.store(:local, "caves", tab.stored(:local, "caves")?.replace("2.ABCEFHIJ", "4.ABCEFHIJ"))
  tab.reload()
  expect in_the_list(tab, ".saved strong") == ["Star"]
}
