// Finds the best way from one ledge to another, by steps that needn't go both ways.
import ./ledges { Ledge, Ledges, max_ledges, no_ledges }

// For each ledge, the ledges that are one step on from it.
pub type Steps = [Ledges; max_ledges]

// Whether `a` is shorter than `b`, or as short and no later in alphabetical order.
pub spec fn is_no_worse(a: [Ledge], b: [Ledge]) -> Bool {
  a.size < b.size or a.size == b.size and every i in 0..a.size {
    a[i] <= b[i] or any earlier in 0..i { a[earlier] != b[earlier] }
  }
}

// The shortest route, with both its ends. Among ties, it's the first in alphabetical order.
pub fn best_route(steps: Steps, from: Ledge, to: Ledge) -> List<Ledge>? {
  // `near` spreads back from the end a step at a time, and `rings` keeps what it was before each.
  var near = no_ledges.plus(to), rings = List<Ledges>()
  while not near.has(from) {
    wider = widened(steps, near)
    if wider == near { return none }
    rings.push(near)
    near = wider
  }

  var route: List<Ledge> = [from]
  for ring in reverse rings {
    onward = steps[route[route.size - 1]].list()
    route.push(onward.first_where(next => ring.has(next)) else panic("it's a step from this ring"))
  }

  route
}

// The goals, and each ledge that's one step short of one.
fn widened(steps: Steps, goals: Ledges) -> Ledges {
  var found = goals
  for ledge in 0..max_ledges {
    if steps[ledge].without(goals) != steps[ledge] { found = found.plus(ledge) }
  }

  found
}
