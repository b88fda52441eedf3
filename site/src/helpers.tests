import json
import test_tabs { BrowserTab, css, open_tab, wait }
import ./levels { Level }
import ./making/code { code_of }
import ./making/design { Design }
import ./making/filing { Card }
import ./making/playable { Playable }
import ./making/shelf { Entry }
import ./modes { Mode, mover }
import ./rules/game { Game, Move }
import ./rules/helpers as moves { start_of }
import ./rules/ledges { ledge_named, ledges_named, letter }
import ./rules/reply { Reply, movers }
import ./rules/shuffles { shuffles }
import ./rules/strategy { best_move }
import ./rules/survey { Survey }
import ./scene/point { Point }
import ./venue { Venue }

pub const pearl_warning = "Saving this change clears the cave's pearls."

// Opens the first cave in one of the modes, and gives the solver time to finish.
pub fn open_as(mode: Str) -> BrowserTab {
  tab = open_tab("/")
  tab.click(mode)
  wait(100ms)
  tab
}

// Opens the page in a browser that has saved these caves, whose ids count from 1.
pub fn open_with(designs: [Design]) -> BrowserTab {
  tab = open_tab("/")
  for i, design in designs { store_cave(tab, i + 1, design) }
  tab.reload()
  tab
}

// Saves a cave as another tab would, or with none, deletes it.
pub fn store_cave(tab: BrowserTab, id: Int, design: Design?, pearls: List<Text> = []) {
  card = Card { place: id, entry: design.map(saved => Entry { code: code_of(saved), pearls }) }
  tab.store(:local, "cave/{id}", json.encode(card))
}

pub fn all_stored(tab: BrowserTab) -> List<(Text, Text?)> {
  tab.stored_keys(:local).map(key => (key, tab.stored(:local, key)))
}

// Chooses one of the six by its name, as in "hollow", or a saved cave by its id.
pub fn choose_cave(tab: BrowserTab, cave: Str) {
  tab.click(css("#choose-cave"))
  tab.click(css("#cave-{cave}"))
  wait(200ms)
}

// Plays a saved cave in one of the modes.
pub fn open_made(design: Design, mode: Str) -> BrowserTab {
  tab = open_with([design])
  tab.click(mode)
  choose_cave(tab, "1")
  tab
}

// What the list of caves shows for a selector.
pub fn in_the_list(tab: BrowserTab, selector: Str) -> List<Text> {
  tab.click(css("#choose-cave"))
  wait(200ms)
  found = tab.texts(css(selector))
  tab.click("Close")
  found
}

// The saved caves and the pearls that the list shows, as in ["nursery: Crab", "Loop: Octopus",
// "Star"]. One of the six is given only if it has a pearl, and by its id, since a saved cave may
// have its title.
pub fn listing(tab: BrowserTab) -> List<Text> {
  tab.click(css("#choose-cave"))
  shown = tab.texts(css(".cave strong, .cave .won"))
  expect not tab.texts(css(".pearl:not(.won)")).any(label => label.ends_with("won"))
  tab.click("Close")
  var found = List<Text>()
  for text in shown {
    if text.strip_suffix(" won") is some(side) {
      found[found.size - 1] += ": {side}"
    } else {
      found.push(Level.all.get(found.size)?.name else text)
    }
  }

  found[..Level.all.size].filter(line => line.has(':')) + found[Level.all.size..]
}

pub fn path_to(design: Design) -> Text { "/#cave={code_of(design)}" }

// Opens a cave's address in a new tab, and gives the solver time to finish.
pub fn open_shared(design: Design) -> BrowserTab {
  tab = open_tab(path_to(design))
  wait(200ms)
  tab
}

// Opens the editor on a copy of the cave that's being played.
pub fn make_a_cave(tab: BrowserTab) {
  tab.click(css("#choose-cave"))
  tab.click("Make a cave")
  wait(200ms)
}

pub fn edit_cave(tab: BrowserTab, name: Str) {
  tab.click(css("#choose-cave"))
  tab.click("Edit {name}")
  wait(200ms)
}

// Saves the drawing as the only saved cave, and plays it.
pub fn save_and_play(tab: BrowserTab) {
  for control in ["Save", css(".saved .cave")] { tab.click(control) }
  wait(200ms)
}

// Says yes to the question, and leaves the list of caves open.
pub fn delete_cave(tab: BrowserTab, name: Str) {
  for control in [css("#choose-cave"), "Delete {name}", "Delete"] { tab.click(control) }
}

// Taps ledges in the editor with one of its tools, and gives the solver time to finish.
pub fn use_tool(tab: BrowserTab, tool: Str, names: Str) {
  tab.click(tool)
  for name in names.chars { tab.click(css("#spot-{name}")) }
  wait(200ms)
}

pub fn set_rests(tab: BrowserTab, rest_every: Int) {
  tab.click(css("[aria-label=Rests] button", text: "{rest_every}"))
  wait(200ms)
}

// What the editor says of the season, and then of any faults.
pub fn editor_says(tab: BrowserTab) -> Text { tab.texts(css("#season p, .fault")).join(" / ") }

// Taps each of the ledges in turn, as in "FG".
pub fn tap(tab: BrowserTab, names: Str) {
  for name in names.chars { tab.click(css("#ledge-{name}")) }
}

pub fn answer(tab: BrowserTab, names: Str) {
  tap(tab, names)
  tab.click("Hold here")
}

pub type Pointer = mouse | finger

// Presses at one point of the editor's drawing, or else the game's, and lets go at another.
pub fn stroke(tab: BrowserTab, pointer: Pointer, from: Point, to: Point) {
  drawing = if tab.is_visible(css(".canvas")) { css(".canvas") } else { css(".pieces") }
  match pointer {
    :mouse => {
      tab.point_at(drawing, from.x, from.y)
      tab.pointer_down()
      tab.point_at(drawing, to.x, to.y)
      tab.pointer_up()
    }
    :finger => {
      tab.finger_down(drawing, from.x, from.y)
      if to != from { tab.finger_move(drawing, to.x, to.y) }
      tab.finger_up()
    }
  }
}

// The letters of the ledges that match.
pub fn marked(tab: BrowserTab, ledges: Str) -> Text { tab.texts(ledges).join("") }

pub fn held(tab: BrowserTab) -> Text { marked(tab, css(".cover-held")) }

pub fn cave_name(tab: BrowserTab) -> Text { tab.texts(css("#choose-cave")).join("") }

pub fn headline(tab: BrowserTab) -> Text { tab.texts(css(".prompt h2")).join("") }

pub fn instruction(tab: BrowserTab) -> Text { tab.texts(css("#instruction")).join("") }

pub fn hint(tab: BrowserTab) -> Text { tab.texts(css("#hint")).join("") }

pub fn reward(tab: BrowserTab) -> Text { tab.texts(css("#reward")).join("") }

pub fn verdict(tab: BrowserTab) -> Text { tab.texts(css(".verdict > *")).join(": ") }

// Plays a perfect game by tapping, and reads the page's moves off the board. It's in the first
// cave, unless it's given a made one.
pub fn beat_the_page(tab: BrowserTab, mode: Mode, made: Design? = none) {
  venue = made.map(design => Venue.made(1, Playable.work_out(design))) else Venue.level(:nursery)
  win_from(tab, mode, venue.start(mode.water else :warm))
}

// Chooses one of the six, and wins it as the octopus.
pub fn win_level(tab: BrowserTab, level: Level) {
  choose_cave(tab, level.name)
  tab.click("New season")
  win_from(tab, :octopus, start_of(level, :warm))
}

// Plays perfectly from the position that's on the board.
pub fn win_from(tab: BrowserTab, mode: Mode, start: Game) {
  var position = start
  solved = Survey(position.cave, position.season)
  while best_move(solved, position) is some(best) {
    if mover(mode, position.phase) == :page {
      wait(900ms)
      position = position.play(move_shown(tab, position))
      continue
    }

    match best {
      :raid(ledge) | :rest(ledge) => tap(tab, letter(ledge))
      :reply(slides) => answer(tab, taps_for(position, slides))
    }

    position = position.play(best)
  }
}

fn move_shown(tab: BrowserTab, before: Game) -> Move {
  now = ledges_named(held(tab))
  match before.phase {
    :prowling => :raid(ledge_named(marked(tab, css(".raided"))[0]))
    :tiring => :rest(before.formation.without(now).first() else panic("no arm rested"))
    else => :reply(
      shuffles(before).first_where(it => it.landing == now)?.reply else panic("illegal reply")
    )
  }
}

// An arm has to leave a ledge before another can be slid onto it.
fn taps_for(position: Game, slides: Reply) -> Text {
  var waiting = movers(position.formation, slides), taps = ""
  while waiting.find_where(arm => not waiting.has(slides[arm])) is some(i) {
    arm = waiting.remove(i)
    taps += letter(arm) + letter(slides[arm])
  }

  taps
}
