import test_tabs { BrowserTab, css, open_blank_tab, open_tab, wait }
import ./helpers {
  all_stored, answer, beat_the_page, cave_name, delete_cave, edit_cave, held, in_the_list, listing,
  open_as, open_made, open_shared, open_with, path_to, set_rests, verdict,
}
import ./making/helpers as designs { lasso, loop_cave, relinked, star }

with test_tabs

const odd_name = "<b>Zoë & #1</b>"
const refusal = "That address doesn't hold a cave that can be played."

test "a shared cave opens in another browser with no pearls, once, and stays deleted" {
  set_time_limit(120s)
  tab = open_made(lasso(odd_name), "Crab")
  beat_the_page(tab, :crab, made: lasso())
  expect listing(tab) == ["{odd_name}: Crab"]
  for control in [css("#choose-cave"), "Share {odd_name}", "Copy"] { tab.click(control) }
  address = tab.value("Address")
  expect tab.copied() == address and tab.is_visible("Copied.")
  expect address.starts_with("http") and address.ends_with(path_to(lasso(odd_name)))

  path = path_to(lasso(odd_name))
  friend = open_tab(path, browser: "friend")
  wait(200ms)
  expect cave_name(friend) == odd_name and friend.count(css("b")) == 0
  expect friend.count(css(".night")) == 11 and verdict(friend).starts_with("Safe")
  expect held(friend) == "ABCEFHIJ"
    and friend.attribute(css("[data-link=AJ]"), "d") == "M605 100L265 110"
  friend.visit(path)
  expect listing(friend) == [odd_name]

  delete_cave(friend, odd_name)
  friend.reload()
  expect listing(friend) == [] and cave_name(friend) == "The Nursery"
}

test "an address that's cut short, is malformed or holds a faulty cave is refused" {
  whole = path_to(lasso(odd_name))
  tab = open_tab(
    each(
      whole[..whole.size - 5],
      "/#cav",
      "/#cave=",
      "/#cave=%E0%A4%A",
      "{whole}0",
      path_to(relinked(lasso(), "CD")),
    )
  )
  wait(200ms)
  expect tab.has_text(css(".toast"), refusal) and all_stored(tab) == []
  expect cave_name(tab) == "The Nursery" and verdict(tab).starts_with("Safe")
}

test "an address that has nothing to do with a cave opens as usual" {
  tab = open_tab("/#top")
  wait(200ms)
  expect tab.count(css(".toast")) == 0
}

test "a shared cave that the browser has no room for isn't opened" {
  tab = open_as("Two players")
  tab.set_storage_full(true)
  tab.visit(path_to(lasso()))
  wait(200ms)
  expect tab.has_text(css(".toast"), "That couldn't be saved.") and cave_name(tab) == "The Nursery"
  expect listing(tab) == []
}

test "a shared cave changes no other, even one with its name" {
  tab = open_with([Design { ..star(1), name: "Lasso" }])
  tab.visit(path_to(lasso()))
  expect in_the_list(tab, ".saved small") == ["9 ledges, 8 nights", "10 ledges, 11 nights"]
}

test "an address that's pasted in during a game asks before it ends the season" {
  tab = open_as("Two players")
  answer(tab, "GFG")
  tab.visit(path_to(lasso()))
  wait(200ms)
  (choice, name, arms) =
    each(("Keep playing", "The Nursery", "ABCEGHIJ"), ("Leave", "Lasso", "ABCEFHIJ"))
  tab.click(choice)
  expect cave_name(tab) == name and held(tab) == arms and listing(tab) == ["Lasso"]
}

// The name and the nights of the cave that's being played.
fn playing(tab: BrowserTab) -> (Text, Int) { (cave_name(tab), tab.count(css(".night"))) }

// Opens each address in a tab that sees what `earlier` has stored, but none of the others' writes
// until it has made its own. Those then reach every tab, and the last to each key stands.
fn open_at_once(earlier: BrowserTab, caves: [Design]) -> List<BrowserTab> {
  before = all_stored(earlier)
  var tabs = List<BrowserTab>(), writes = List<(Text, Text?)>()
  for i, design in caves {
    tab = open_blank_tab(browser: "racer {i}")
    for (key, text) in before { tab.store(:local, key, text) }
    tab.visit(path_to(design))
    writes += all_stored(tab).filter(entry => not before.has(entry))
    tabs.push(tab)
  }

  for tab in tabs {
    for (key, text) in writes { tab.store(:local, key, text) }
  }

  wait(200ms)
  tabs
}

// What became of Loop before its address is opened again.
type Past = unseen | kept | renamed | deleted

test "whichever addresses are opened at once, each plays its own cave, and each is listed once" {
  set_time_limit(120s)
  past = each(Past.all)
  earlier = if past == :unseen { open_tab("/") } else { open_shared(loop_cave()) }
  if past == :renamed {
    edit_cave(earlier, "Loop")
    earlier.type("Name", "Hoop")
    earlier.click("Save")
  } else if past == :deleted {
    delete_cave(earlier, "Loop")
  }

  choices = [(loop_cave(), 6), (star(1), 8), (lasso(), 11)]
  opened = each([0, 0, 0], [0, 1, 0], [1, 0, 2], [2, 1, 1]).map(i => choices[i])
  tabs = open_at_once(earlier, opened.map(((design, _)) => design))

  var names = Set.of(opened.map(((design, _)) => design.name))
  if past == :kept { names.add("Loop") }
  if past == :renamed { names.add("Hoop") }
  for i, (design, nights) in opened {
    expect playing(tabs[i]) == (design.name, nights)
    expect listing(tabs[i]).sorted() == names.keys().sorted()
      and listing(tabs[i]) == listing(tabs[0])
  }
}

test "an address plays its own cave, even if another tab changes that while it's being opened" {
  other = open_shared(loop_cave())
  edit_cave(other, "Loop")
  set_rests(other, 2)
  tab = open_tab(path_to(loop_cave()))
  other.click("Save")
  wait(200ms)
  expect playing(tab) == ("Loop", 6) and playing(other) == ("Loop", 11)
}

test "an address that's pasted in over another's question plays its own cave" {
  tab = open_as("Two players")
  answer(tab, "GFG")
  for design in [loop_cave(), star(1)] {
    tab.visit(path_to(design))
    wait(200ms)
  }

  tab.click("Leave")
  expect playing(tab) == ("Star", 8) and listing(tab) == ["Loop", "Star"]
}
