import ./helpers { played }
import ./ledges { ledges_named, letter }

test "a formation that covers every ledge isn't safe if a rest still to come would break it" {
  // Three arms can hold a corridor of six for ever, but two can't answer two raids in it.
  cave = Cave("AB BC CD DE EF")
  spread = ledges_named("ACE")
  expect Survey(cave, Season { nights: 12, rest_every: 2 }).safe_formations(11).has(spread)
  expect Survey(cave, Season { nights: 14, rest_every: 2 }).safe_formations(11).is_empty()
}

test "the horizon follows a game through each phase" {
  cave = Cave("AB BC CD DE EF FG GH HI IJ")
  season = Season { nights: 3, rest_every: 1 }
  start = Game(cave, season, ledges_named("ABCDEFGJ"))
  solved = Survey(cave, season)
  horizons = ["!I", "!I, JI", "!I, JI, -A", "!I, JI, -I", "!I, JI, -I, !J"].map(
    moves => solved.horizon(played(start, moves))
  )
  expect horizons == [3, 3, 3, 1, 1]
}

type Spot = Int where 0 <= it < 6
type Links = List<(Spot, Spot)>

// A slow model, which plays out every line with a list of arms, and shares no code with the solver.
fn model_horizon(links: Links, nights: Int, night: Int, arms: [Int]) -> Int {
  if night > nights { return nights }
  var worst = nights
  for raid in 0..6 {
    if arms.has(raid) { continue }
    var best = night - 1
    for next in model_shuffles(links, arms) {
      if not next.has(raid) { continue }
      choices = if night % 2 == 0 {
        next.map(tired => next.filter(arm => arm != tired))
      } else {
        [next]
      }

      for choice in choices {
        best = max(best, model_horizon(links, nights, night + 1, choice))
      }
    }

    worst = min(worst, best)
  }

  worst
}

fn model_shuffles(links: Links, arms: [Int]) -> List<List<Int>> {
  from = arms.first() else return [[]]
  var found = List<List<Int>>()
  for others in model_shuffles(links, arms[1..]) {
    for to in 0..6 {
      is_near = to == from or links.any(((a, b)) => a == from and b == to or a == to and b == from)
      if is_near and not others.has(to) { found.push(others + [to]) }
    }
  }

  found
}

test "the solver agrees with the model on small caves" (joins: [Spot; 5], shortcut: (Spot, Spot)) {
  var links: Links = [shortcut]
  for i, join in joins { links.push((join % (i + 1), i + 1)) }
  cave = Cave(links.map(((a, b)) => letter(a) + letter(b)).join(" "))

  // Three arms are left on night 11, and two on night 13.
  dusk = Survey(cave, Season { nights: 13, rest_every: 2 }).charts[2].dusk
  for formation in cave.formations(3) {
    expect dusk[formation.index()]
      == model_horizon(links, 13, 11, formation.list().map(arm => Int(arm)))
  }
}
