import test_tabs { BrowserTab, css, open_blank_tab, wait }
import ./helpers {
  cave_name, delete_cave, listing, make_a_cave, open_as, open_made, open_shared, open_with, path_to,
  verdict,
}
import ./making/helpers as designs { lasso, loop_cave, outer, star }
import ./venue { Venue }

with test_tabs

test "saved caves follow the six, and each is given its season" {
  tab = open_with([star(1), lasso()])
  tab.click(css("#choose-cave"))
  expect tab.texts(css(".cave strong"))[5..] == ["The Cathedral", "Star", "Lasso"]
  expect tab.texts(css("#cave-2 small")) == ["10 ledges, counting nights…"]
  wait(200ms)
  expect tab.texts(css(".saved small")) == ["9 ledges, 8 nights", "10 ledges, 11 nights"]
}

test "a saved cave's warm season is safe, its cold one is breakable, and its formations are listed" {
  tab = open_made(lasso(), "Two players")
  expect cave_name(tab) == "Lasso" and tab.count(css("[data-link=AJ]")) == 1
  expect verdict(tab).starts_with("Safe:") and tab.count(css(".night")) == 11
  tab.click("Safe formations")
  tab.click("Night 9")
  expect tab.is_visible("Ways to place 4 arms on night 9")
    and tab.texts(css("dd")) == ["210", "22", "7"]
  tab.click("Close")
  tab.click("Cold: 12 nights")
  wait(100ms)
  expect verdict(tab)
    == "Breakable: With the right raids, the crab takes an egg by night 12, whatever she does."
}

test "the last of the six doesn't lead on to a saved cave" {
  expect Venue.level(:cathedral).next() is none
}

test "a cave that's been tampered with in the storage isn't listed, and spoils no other" {
  tab = open_with([lasso(), star(1)])
  tab.store(:local, "cave/1", tab.stored(:local, "cave/1")?.replace("2.ABCEFHIJ", "4.ABCEFHIJ"))
  tab.reload()
  expect listing(tab) == ["Star"]
}

test "a drawing that was refused can be saved once there's room, after another tab has saved" {
  set_time_limit(120s)
  tab = open_as("Octopus")
  tab.set_storage_full(true)
  make_a_cave(tab)
  tab.click("Save")
  expect tab.has_text(css(".toast"), "That couldn't be saved.")
  tab.set_storage_full(false)
  _ = open_shared(outer())
  tab.click("Save")
  expect tab.texts(css(".saved strong")) == ["Outer", "The Nursery"]
}

// What the page stored while it kept one list of caves and one of pearls, after The Nursery had
// been won, Loop opened and won, and Outer opened.
const old_pearls = `[{"cave":"nursery","side":"octopus"}]`
const old_caves = `{"entries":[[1,{"code":"1.ABCEFHIJ.A605x100-B800x155-C700x360-D840x515-E580x555-F445x675-G320x505-H110x405-I280x310-J265x110.AC-AI-BC-CD-CE-EF-FG-GI-HI-IJ.TG9vcA.5f148c34","pearls":["octopus"]}],[2,{"code":"4.BDFHJLNP.A570x210-B640x90-C700x310-D860x250-E700x450-F860x510-G570x550-H640x670-I390x550-J320x670-K260x450-L100x510-M260x310-N100x250-O390x210-P320x90.AB-AC-AO-BD-BP-CD-CE-DF-EF-EG-FH-GH-GI-HJ-IJ-IK-JL-KL-KM-LN-MN-MO-NP-OP.T3V0ZXI.74f2144d","pearls":[]}]],"next_id":3}`

fn open_with_old_lists(is_full: Bool) -> BrowserTab {
  tab = open_blank_tab()
  tab.store(:local, "pearls", old_pearls)
  tab.store(:local, "caves", old_caves)
  tab.set_storage_full(is_full)
  tab.visit("/")
  tab
}

test "an earlier version's caves and pearls are all there, even with no room, and can be deleted" {
  set_time_limit(120s)
  tab = open_with_old_lists(each(true, false))
  tab.visit(path_to(loop_cave()))
  wait(200ms)
  expect cave_name(tab) == "Loop"
  expect listing(tab) == ["nursery: Octopus", "Loop: Octopus", "Outer"]

  tab.set_storage_full(false)
  delete_cave(tab, "Loop")
  tab.reload()
  expect listing(tab) == ["nursery: Octopus", "Outer"]
  tab.visit(path_to(loop_cave()))
  expect listing(tab) == ["nursery: Octopus", "Outer", "Loop"]
}

// People have these keys, texts and addresses, so they have to go on being read.
const loop_code = "1.ABCEFHIJ.A605x100-B800x155-C700x360-D840x515-E580x555-F445x675-G320x505-H110x405-I280x310-J265x110.AC-AI-BC-CD-CE-EF-FG-GI-HI-IJ.TG9vcA.5f148c34"
const star_code = "1.ABCDEFGH.A700x380-B700x120-C860x200-D880x380-E860x560-F700x640-G520x620-H400x540-I520x130.AB-AC-AD-AE-AF-AG-AH-AI.U3Rhcg.173deb00"

test "what was stored for a pearl of the six, a won cave and a deleted one is read back" {
  tab = open_blank_tab()
  tab.store(:local, "pearl/nursery/octopus", "won")
  tab.store(:local, "cave/54319035544523", `{"place":2}`)
  card = `{"place":1,"entry":{"code":"CODE","pearls":["octopus"]}}`
  tab.store(:local, "cave/87201017512858", card.replace("CODE", loop_code))
  tab.visit("/")
  expect listing(tab) == ["nursery: Octopus", "Loop: Octopus"]
  for code in [loop_code, star_code] {
    tab.visit("/#cave={code}")
    wait(200ms)
  }

  expect listing(tab) == ["nursery: Octopus", "Loop: Octopus", "Star"]
}

test "a change begins from what's stored, even if the tab hasn't heard of another's write" {
  tab = open_with([lasso(), star(1)])
  tab.store(:local, "cave/1", `{"place":1}`, is_heard: false)
  tab.visit(path_to(lasso()))
  expect listing(tab) == ["Star", "Lasso"]
}
