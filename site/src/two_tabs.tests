// Two tabs share a storage that's sometimes full, and are compared with a plain model of the list.
import random
import test_tabs { BrowserTab, css, open_tab, wait }
import ./helpers {
  beat_the_page, delete_cave, edit_cave, listing, make_a_cave, path_to, reward, tap, win_level,
}
import ./levels { Level }
import ./making/design { Design }
import ./making/helpers as designs { loop_cave }

with test_tabs

// Those that need a saved cave are done to the oldest.
type Deed = draw | open_address | rename | delete | win_saved | win_nursery | win_hollow

data Listed { name: Text, has_pearl: Bool = false }
data Model { won: List<Level> = [], caves: List<Listed> = [] }

fn Model.listing(self) -> List<Text> {
  Level.all.filter(level => @won.has(level)).map(level => "{level.name}: Octopus")
    + @caves.map(cave => if cave.has_pearl { "{cave.name}: Octopus" } else { cave.name })
}

fn Model.apply(edit self, deed: Deed, name: Str) {
  match deed {
    :draw | :open_address => @caves.push(Listed { name })
    :rename => @caves[0].name = name
    :delete => @caves.remove(0)
    :win_saved => @caves[0].has_pearl = true
    :win_nursery => @won.push(:nursery)
    :win_hollow => @won.push(:hollow)
  }
}

// What the panel should say once the deed is done, if it's a win.
fn Model.reward(self, deed: Deed) -> Text? {
  has_pearl = match deed {
    :win_saved => @caves[0].has_pearl
    :win_nursery => @won.has(:nursery)
    :win_hollow => @won.has(:hollow)
    else => return none
  }

  if has_pearl { "You've won a pearl." } else { "You won, but the pearl couldn't be kept." }
}

// Uses each control of a finished game that leaves it finished.
fn fidget(tab: BrowserTab) {
  tap(tab, "AD")
  for key in ["a", "shift+enter", "s", "escape"] { tab.press(key) }
  for control in ["Review", "Back to the game"] { tab.click(control) }
}

fn play_saved(tab: BrowserTab, name: Str) {
  tab.click(css("#choose-cave"))
  tab.click(css(".saved strong", text: name))
  wait(200ms)
}

fn save_as(tab: BrowserTab, name: Str) {
  tab.type("Name", name)
  tab.click("Save")

  // The editor stays open if that was refused.
  if tab.is_visible("Best opening") {
    for control in ["Close", "Discard"] { tab.click(control) }
  }

  tab.click("Close")
}

// Every saved cave is a copy of Loop, which is quick to win.
fn carry_out(tab: BrowserTab, deed: Deed, oldest: Str, name: Str) {
  match deed {
    :draw => {
      play_saved(tab, oldest)
      make_a_cave(tab)
      save_as(tab, name)
    }
    :open_address => tab.visit(path_to(Design { ..loop_cave(), name }))
    :rename => {
      edit_cave(tab, oldest)
      save_as(tab, name)
    }
    :delete => {
      delete_cave(tab, oldest)
      tab.click("Close")
    }
    :win_saved => {
      play_saved(tab, oldest)
      tab.click("New season")
      beat_the_page(tab, :octopus, made: loop_cave())
    }
    :win_nursery => win_level(tab, :nursery)
    :win_hollow => win_level(tab, :hollow)
  }

  wait(200ms)
}

// A run takes seconds, so there are only a few. Each has every deed, both with room and without.
test "each tab shows just the changes that were made with room, as a reload does" {
  set_time_limit(5m)
  var rng = random.new(each(0..4))
  var steps = Deed.all.map(deed => (deed, true)) + Deed.all.map(deed => (deed, false))
  rng.shuffle(edit steps)
  tabs = [open_tab(path_to(loop_cave())), open_tab("/")]
  var model = Model { caves: [Listed { name: "Loop" }] }
  for i, (deed, is_full) in steps {
    tab = tabs[rng.below(2)]
    if model.caves.is_empty() {
      carry_out(tab, :open_address, "", "Spare")
      model.apply(:open_address, "Spare")
    }

    tab.set_storage_full(is_full)
    carry_out(tab, deed, model.caves[0].name, "Cave {i}")
    tab.set_storage_full(false)
    if not is_full { model.apply(deed, "Cave {i}") }
    if model.reward(deed) is some(expected) {
      fidget(tab)
      expect reward(tab) == expected
    }

    expect tabs.map(listing) == [model.listing(), model.listing()]
  }

  tabs[0].reload()
  expect listing(tabs[0]) == model.listing()
}
