import random
import ../levels { Level }
import ../making/helpers as designs { relinked, star, two_rings }
import ./draft { Draft }
import ./game { Game }
import ./helpers { slides }
import ./ledges { ledge_named, ledges_named }
import ./reply { keep_still }
import ./season { Season }

// The crab makes no difference to what can be slid.
fn draft_in(cave: Cave, opening: Ledges) -> Draft {
  Draft(Game(cave, Season { nights: 1, rest_every: 1 }, opening))
}

// The reply after drags such as "AD HG".
fn dragged(cave: Cave, opening: Str, drags: Str) -> Reply {
  var draft = draft_in(cave, ledges_named(opening))
  for pair in drags.words() { draft.drag(ledge_named(pair[0]), ledge_named(pair[1])) }
  draft.reply
}

test "a longer row is taken if the shortest has an arm that can't go on" {
  cave = Cave("AB BC CD AE EF FG GD BH HI CJ")
  expect dragged(cave, "ABCEFGHI", "AD") == slides("AB BC CD")
  expect dragged(cave, "ABCEFGHI", "HJ AD") == slides("HB BC CJ AE EF FG GD")
}

test "a ledge next to an arm moves no row, even when the single slide is too far" {
  cave = Cave("AB AC BC BD CD AE EF FG GH HI IJ")
  expect dragged(cave, "ACEFGHIJ", "AB BD") == slides("AB")
}

test "all eight arms can move up at once" {
  expect dragged(Cave("AB BC CD DE EF FG GH HI"), "ABCDEFGH", "AI")
    == slides("AB BC CD DE EF FG GH HI")
}

// A slow model of README.md's rules for a row. Each arm is named by the ledge that it began on.
type Model { cave: Cave, places: Map<Ledge, Ledge> }

fn Model.arm_on(self, ledge: Ledge) -> Ledge? {
  @places.keys().first_where(arm => @places.get(arm) == ledge)
}

// Every row that begins with these ledges.
fn Model.rows(self, start: List<Ledge>) -> List<List<Ledge>> {
  var found: List<List<Ledge>> = [start]
  for _, next in @places {
    if not start.has(next) and @cave.is_linked(start[start.size - 1], next) {
      found += @rows(start + [next])
    }
  }

  found
}

// Returns false, with nothing moved, if the drag can't be made.
fn Model.drag(edit self, from: Ledge, to: Ledge) -> Bool {
  picked = @arm_on(from) else return false
  if @arm_on(to) is not none { return false }
  rows = @rows([from])
    .filter(row => @cave.is_linked(row[row.size - 1], to))
    .sorted_by(row => (row.size, row))
  for row in rows + [[from]] {
    if row.size > 1 and @cave.is_linked(from, to) { continue }
    var places = copy @places
    for i, ledge in row { places[@arm_on(ledge) else picked] = row.get(i + 1) else to }
    if places.all((arm, place) => arm == place or @cave.is_linked(arm, place)) {
      @places = places
      return true
    }
  }

  false
}

test "drags, taps and marks agree with a model that tries every row" (seed: u32) {
  set_time_limit(120s)
  design = each(
    Level.all.map(level => level.design()) + [
      star(1),
      two_rings(),
      relinked(Level.nursery.design(), "AB AE AI BD BE BF CF DE DJ EH FH FJ GH GJ HJ"),
    ]
  )
  var rng = random.new(seed), ledges = design.cave.ledges.list()
  rng.shuffle(edit ledges)
  var opening = no_ledges
  for ledge in ledges[..8] { opening = opening.plus(ledge) }
  var draft = draft_in(design.cave, opening)
  var model = Model { cave: design.cave, places: Map.of(ledges[..8], arm => (arm, arm)) }
  for _ in 0..6 {
    from = model.places.values()[rng.below(8)]
    var in_hand = Draft.from_reply(draft.game, draft.reply)
    in_hand.tap(from)
    expect draft.drops(from) == in_hand.invited()
    for to in ledges {
      var by_model = copy model, by_tap = copy in_hand, by_drag = copy draft
      expect by_model.drag(from, to) == in_hand.invited().has(to)
      by_tap.tap(to)
      by_drag.drag(from, to)
      expect by_tap.reply == by_drag.reply
      expect by_model.places.all((arm, place) => by_drag.reply[arm] == place)
    }

    choices = in_hand.invited().list()
    if choices.is_empty() { continue }
    to = choices[rng.below(choices.size)]
    _ = model.drag(from, to)
    draft.drag(from, to)
  }
}
