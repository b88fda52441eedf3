import test_tabs { BrowserTab, css }
import ../helpers {
  Pointer, choose_cave, headline, held, instruction, marked, open_as, stroke, tap,
}
import ../levels { Level }

with test_tabs

test "an arm can be dragged one link, and the next tap still counts" {
  set_time_limit(120s)
  tab = open_as("Two players")
  tap(tab, "G")
  tab.drag(css("#ledge-F"), css("#ledge-G"))
  expect held(tab) == "ABCEGHIJ" and instruction(tab).starts_with("Every egg is within reach.")
  tap(tab, "F")
  expect held(tab) == "ABCFGHIJ"
}

test "an arm goes back if it's dropped too far away, on another arm or on rock" {
  set_time_limit(120s)
  tab = open_as("Two players")
  tap(tab, "G")
  tab.drag(css("#ledge-H"), css("#ledge-D"))
  expect instruction(tab).starts_with("Too far.")
  tab.drag(css("#ledge-E"), css("#ledge-F"))
  expect instruction(tab).starts_with("Two arms can't share F.")
  tab.point_at(css("#ledge-F"), 30, 30)
  tab.pointer_down()
  tab.point_at(css("h1"), 5, 5)
  expect tab.count(css(".pulled")) == 1
  tab.pointer_up()
  expect held(tab) == "ABCEFHIJ" and tab.count(css(".pulled")) == 0
}

test "an arm that's being dragged has its own ledges marked, whichever one was tapped before" {
  set_time_limit(120s)
  tab = open_as("Two players")
  tap(tab, "DH")
  tab.hover(css("#ledge-A"))
  tab.pointer_down()
  tab.point_at(css("h1"), 5, 5)
  expect marked(tab, css(".invited")) == "DG"
    and marked(tab, css(".ledge[aria-pressed=true]")) == "A"
  tab.pointer_up()
  expect marked(tab, css(".invited")) == "G"
    and marked(tab, css(".ledge[aria-pressed=true]")) == "H"
}

// The letter of the ledge that a drawing's first point is beside.
fn ledge_under(tab: BrowserTab, selector: Str, attribute: Str) -> Text {
  drawn = tab.attribute(css(selector), attribute) else return ""
  spaced = drawn.replace("M", " ").replace("L", " ").replace("(", " ").replace(")", " ")
  [x, y, ..] = spaced.words().list().filter_map(word => word.to_float()) else return ""
  Level.nursery.cave().ledges
    .filter(ledge => place(Level.nursery.design(), ledge).distance_to(Point(x, y)) < 70.0)
    .letters()
}

test "each arm's tip, and the crab, are drawn at their ledges" {
  tab = open_as("Two players")
  tap(tab, "GFGFE")
  tips = List.filled_by(8, i => ledge_under(tab, ".arm:nth-of-type({i + 1}) .suckers", "d"))
  expect tips.join("") == "ABEFGHIJ"
  expect ledge_under(tab, ".raider", "transform") == "G"
  tab.click("Hold here")
  tap(tab, "D")
  expect ledge_under(tab, ".raider", "transform") == "D"
}

// The first cave on a phone, with the crab at G.
fn raided_on_a_phone() -> BrowserTab {
  tab = open_as("Two players")
  tab.resize(360, 740)
  tap(tab, "G")
  tab
}

test "a tap on the rim of a ledge picks up its arm, even if the finger slips" {
  set_time_limit(120s)
  tab = raided_on_a_phone()
  stroke(tab, :finger, Point(498, 675), Point(507, 675))
  expect instruction(tab) == "Slide the arm on F to D or G."
}

test "from anywhere on an arm's ledge, a slip is a tap and a pull to the next ledge is a drag" {
  set_time_limit(120s)
  pointer = each(Pointer.all)
  tab = raided_on_a_phone()
  (arm, raid) = (place(Level.nursery.design(), 5), place(Level.nursery.design(), 6))
  rim = List.filled_by(6, i => arm.ahead(arm.angle_to(raid) + F64(i), 52))
  for press in rim + [arm] {
    // That's about six pixels, away from the ledge's middle.
    stroke(tab, pointer, press, press.ahead(arm.angle_to(press), 17))
    expect instruction(tab) == "Slide the arm on F to D or G."
    tab.press("escape")

    stroke(tab, pointer, press, raid.ahead(raid.angle_to(arm), 52))
    expect held(tab) == "ABCEGHIJ"
    tab.press("escape")
  }
}

// Urchin Stair, with the crab at A. The mouse is down on M, a ledge that the first cave lacks.
fn gripping() -> BrowserTab {
  tab = open_as("Two players")
  choose_cave(tab, "stair")
  tap(tab, "A")
  tab.hover(css("#ledge-M"))
  tab.pointer_down()
  tab
}

test "the cave can be changed while the mouse is down on a ledge that the next one lacks" {
  set_time_limit(120s)
  tab = gripping()
  for control in [css("#choose-cave"), css("#cave-nursery"), "Leave"] {
    tab.press_in(control, "enter")
  }

  tab.point_at(css("h1"), 5, 5)
  tab.pointer_up()
  tap(tab, "G")
  expect headline(tab) == "The crab raids G"
}

test "whatever takes back the raid during a drag, no arm is left hanging and the next tap counts" {
  set_time_limit(120s)
  controls: List<Text> = each(
    [css("#choose-cave"), css("#cave-nursery"), "Leave"],
    ["Crab", "Leave"],
    ["New season", "Leave"],
    ["Review", "Retry this move", "Retry"],
    ["Undo"],
  )
  tab = gripping()
  tab.point_at(css("h1"), 5, 5)
  expect tab.count(css(".pulled")) == 1
  for control in controls { tab.press_in(control, "enter") }
  tab.pointer_up()
  expect tab.count(css(".pulled")) == 0
  tap(tab, "G")
  expect headline(tab) == "The crab raids G"
}
