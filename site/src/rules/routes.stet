// Finds the best way from one ledge to another, by steps that needn't go both ways.
import ./ledges { Ledge, Ledges, max_ledges, no_ledges }

part proofs/routes

// For each ledge, the ledges that are one step on from it.
pub type Steps = [Ledges; max_ledges]

// Whether a route goes step by step from a ledge to one of the goals.
pub spec fn is_route(steps: Steps, route: [Ledge], from: Ledge, goals: Ledges) -> Bool {
  route.size > 0
    and route[0] == from
    and goals.has(route[route.size - 1])
    and every i in 1..route.size { steps[route[i - 1]].has(route[i]) }
}

pub spec fn has_no_repeats(route: [Ledge]) -> Bool {
  every later in 0..route.size {
    every earlier in 0..later { route[earlier] != route[later] }
  }
}

// Whether `a` is shorter than `b`, or as short and no later in alphabetical order.
pub spec fn is_no_worse(a: [Ledge], b: [Ledge]) -> Bool {
  a.size < b.size
    or a.size == b.size and every i in 0..a.size {
      a[i] <= b[i] or any earlier in 0..i { a[earlier] != b[earlier] }
    }
}

pub spec fn is_best_route(steps: Steps, route: [Ledge], from: Ledge, goals: Ledges) -> Bool {
  is_route(steps, route, from, goals) and has_no_repeats(route) and every other: List<Ledge> {
    if is_route(steps, other, from, goals) { is_no_worse(route, other) }
  }
}

// The shortest route, with both its ends. Among ties, it's the first in alphabetical order.
pub fn best_route(steps: Steps, from: Ledge, to: Ledge) -> List<Ledge>? {
  claim match result {
    some(route) => is_best_route(steps, route, from, no_ledges.plus(to))
    none => every route: List<Ledge> { not is_route(steps, route, from, no_ledges.plus(to)) }
  }

  claim never panics

  // `near` spreads back from the end a step at a time, and `rings` keeps each stage of it.
  var near = no_ledges.plus(to), rings: List<Ledges> = [near]
  while not near.has(from) {
    invariant rings.size > 0
      and rings[0] == no_ledges.plus(to)
      and rings[rings.size - 1] == near
      and near.has(to)
    invariant every i in 1..rings.size {
      not rings[i - 1].has(from) and is_widened(steps, rings[i - 1], rings[i])
    }

    wider = widened(steps, near)
    if wider == near {
      prove every route: List<Ledge> { not is_route(steps, route, from, no_ledges.plus(to)) } by {
        no_way_in(steps, route, from, near)
      }

      return none
    }

    near = wider
    rings.push(near)
  }

  var route: List<Ledge> = [from]
  for inward in 1..rings.size {
    invariant is_best_route(steps, route, from, rings[rings.size - inward])
    invariant every i in 1..route.size { not rings[rings.size - inward].has(route[i - 1]) }

    ring = rings[rings.size - inward - 1]
    next = first_step(steps, route[route.size - 1], ring) else panic("it's a step from this ring")
    proof one_more_step(steps, route, from, rings[rings.size - inward], ring, next)
    route.push(next)
  }

  route
}

// The first of the goals that's one step on from a ledge.
fn first_step(steps: Steps, from: Ledge, goals: Ledges) -> Ledge? {
  claim if result is some(next) { steps[from].has(next) and goals.has(next) }
  claim every other in 0..max_ledges {
    if steps[from].has(other) and goals.has(other) { result is some(next) and next <= other }
  }

  for next in 0..max_ledges {
    if steps[from].has(next) and goals.has(next) { return next }
  }

  none
}

// The goals, and each ledge that's one step short of one.
fn widened(steps: Steps, goals: Ledges) -> Ledges {
  claim is_widened(steps, goals, result)

  var found = goals
  for ledge in 0..max_ledges {
    if first_step(steps, ledge, goals) is not none { found = found.plus(ledge) }
  }

  found
}
