import test_tabs { css, wait }
import ./helpers {
  all_stored, answer, beat_the_page, cave_name, choose_cave, delete_cave, edit_cave, editor_says,
  headline, held, in_the_list, listing, make_a_cave, open_made, open_shared, open_with,
  pearl_warning, set_rests, store_cave, use_tool, verdict,
}
import ./making/helpers as designs { lasso, loop_cave, relinked, star }

with test_tabs

test "a cave that's chosen while another's season is being worked out is the one that's played" {
  tab = open_with([star(1), lasso()])
  tab.click(css("#choose-cave"))
  tab.click(css("#cave-1"))
  expect tab.is_visible("Working out the cave's season…")
  (cave, name) = each(("2", "Lasso"), ("hollow", "Limpet Hollow"), ("nursery", "The Nursery"))
  choose_cave(tab, cave)
  expect cave_name(tab) == name and not tab.is_visible("Working out the cave's season…")
}

test "a cave that's deleted while its season is being worked out isn't played" {
  tab = open_with([lasso()])
  for control in [css("#choose-cave"), css("#cave-1")] { tab.click(control) }
  delete_cave(tab, "Lasso")
  wait(200ms)
  expect cave_name(tab) == "The Nursery"
}

test "saving a change to the cave being played asks first, and then begins a new season there" {
  tab = open_made(lasso(), "Two players")
  answer(tab, "GFG")
  stored = all_stored(tab)
  edit_cave(tab, "Lasso")
  is_renamed = each(true, false)
  if is_renamed { tab.type("Name", "Noose") } else { set_rests(tab, 3) }
  tab.click("Save")
  tab.click("Keep playing")
  expect all_stored(tab) == stored and tab.texts(css(".tonight")) == ["2"]
  for control in ["Save", "Leave", "Close"] { tab.click(control) }
  wait(200ms)
  expect held(tab) == "ABCEFHIJ" and verdict(tab).starts_with("Safe")
  expect (cave_name(tab), tab.count(css(".night")))
    == if is_renamed { ("Noose", 11) } else { ("Lasso", 16) }
}

test "saving a copy, another cave or no change leaves the game and the other caves alone" {
  tab = open_with([lasso(), star(1)])
  tab.click("Two players")
  choose_cave(tab, "1")
  answer(tab, "GFG")
  make_a_cave(tab)
  set_rests(tab, 3)
  tab.type("Name", "Copy")
  for control in ["Save", "Edit Star"] { tab.click(control) }
  set_rests(tab, 4)
  expect editor_says(tab) == "Warm: 29 nights / Cold: 30 nights"
  for control in ["Save", "Edit Lasso"] { tab.click(control) }
  wait(200ms)
  for control in ["Save", "Close"] { tab.click(control) }
  expect held(tab) == "ABCEGHIJ"
  expect in_the_list(tab, ".saved small")
    == ["10 ledges, 11 nights", "9 ledges, 29 nights", "10 ledges, 16 nights"]
}

test "Save with no change leaves the rests and the pearl that another tab gave the cave" {
  set_time_limit(120s)
  (tab, other) = (open_shared(loop_cave()), open_shared(loop_cave()))
  edit_cave(tab, "Loop")
  edit_cave(other, "Loop")
  set_rests(other, 2)
  for control in ["Save", "Close"] { other.click(control) }
  wait(200ms)
  beat_the_page(other, :octopus, made: Design { ..loop_cave(), rest_every: 2 })
  expect not tab.is_visible(pearl_warning)
  tab.click("Save")
  wait(200ms)
  expect tab.texts(css(".saved small")) == ["10 ledges, 11 nights"]
  tab.click("Close")
  expect listing(tab) == ["Loop: Octopus"]
}

test "Save with no change ends no game, even if another tab has renamed its cave" {
  (tab, other) = (open_shared(loop_cave()), open_shared(loop_cave()))
  tab.click("Two players")
  answer(tab, "DCD")
  edit_cave(other, "Loop")
  other.type("Name", "Hoop")
  other.click("Save")
  edit_cave(tab, "Hoop")
  tab.click("Save")
  expect not tab.is_visible("Keep playing") and tab.texts(css(".saved strong")) == ["Hoop"]
  tab.click("Close")
  expect headline(tab) == "An arm must rest" and tab.texts(css(".tonight")) == ["1"]
}

type Drawn = nothing | undone | new_name

test "whatever another tab did, and whenever, Save acts just if the drawing changed or its cave is gone" {
  set_time_limit(120s)
  elsewhere: Design? =
    each(loop_cave(), Design { ..loop_cave(), name: "Hoop" }, relinked(loop_cave(), "AB"), none)
  is_before_editing = elsewhere is not none and each(true, false)
  drawn = each(Drawn.all)
  tab = open_made(loop_cave(), "Two players")
  answer(tab, "DCD")
  if is_before_editing { store_cave(tab, 1, elsewhere, pearls: ["crab"]) }
  opened = if is_before_editing { elsewhere else loop_cave() } else { loop_cave() }
  edit_cave(tab, opened.name)
  store_cave(tab, 1, elsewhere, pearls: ["crab"])
  if drawn == :undone { use_tool(tab, "Links", "BDBD") }
  if drawn == :new_name { tab.type("Name", "Mine") }

  stored = all_stored(tab)
  loses_pearl = drawn == :new_name and elsewhere is some(saved) and saved.cave != opened.cave
  expect tab.is_visible(pearl_warning) == loses_pearl
  tab.click("Save")
  expect tab.is_visible("Keep playing") == (drawn == :new_name)
  if drawn == :new_name { tab.click("Leave") }
  tab.click("Close")
  expect (headline(tab) == "An arm must rest") == (drawn != :new_name)
  if drawn == :new_name {
    expect listing(tab) == [if loses_pearl or elsewhere is none { "Mine" } else { "Mine: Crab" }]
  } else if elsewhere is none {
    expect listing(tab) == ["Loop"]
  } else {
    expect all_stored(tab) == stored
  }
}

test "deleting asks first, and leaves the game and the other caves alone" {
  tab = open_with([lasso(), star(1)])
  tab.click("Two players")
  choose_cave(tab, "1")
  answer(tab, "GFG")
  for control in [css("#choose-cave"), "Delete Star", "Keep it"] { tab.click(control) }
  expect tab.texts(css(".saved strong")) == ["Lasso", "Star"]
  for control in ["Delete Star", "Delete", "Close"] { tab.click(control) }
  expect held(tab) == "ABCEGHIJ"
  tab.reload()
  expect listing(tab) == ["Lasso"]
}

test "deleting the cave being played goes to The Nursery, and asks again if that ends a season" {
  tab = open_made(lasso(), "Two players")
  has_moves = each(true, false)
  if has_moves { answer(tab, "GFG") }
  delete_cave(tab, "Lasso")
  if has_moves {
    tab.click("Keep playing")
    expect tab.texts(css(".saved strong")) == ["Lasso"] and held(tab) == "ABCEGHIJ"
    for control in ["Delete Lasso", "Delete", "Leave"] { tab.click(control) }
  }

  expect tab.count(css(".saved")) == 0 and held(tab) == "ABCEFHIJ"
  expect cave_name(tab) == "The Nursery"
}
