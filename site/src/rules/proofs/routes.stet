part of routes

spec fn is_widened(steps: Steps, goals: Ledges, wider: Ledges) -> Bool {
  every ledge in 0..max_ledges {
    wider.has(ledge)
      == (goals.has(ledge)
        or any next in 0..max_ledges { steps[ledge].has(next) and goals.has(next) })
  }
}

// If no step leads into some ledges from outside, then no route does.
proof fn no_way_in(steps: Steps, route: [Ledge], from: Ledge, near: Ledges) {
  require is_widened(steps, near, near) and not near.has(from)
  decreases route.size
  claim not is_route(steps, route, from, near)

  if route.size > 1 { no_way_in(steps, route[..route.size - 1], from, near) }
}

// The best route to the goals is the best to within a step of them, and then the first such step.
proof fn one_more_step(
  steps: Steps,
  route: List<Ledge>,
  from: Ledge,
  wider: Ledges,
  goals: Ledges,
  next: Ledge,
) {
  require is_widened(steps, goals, wider) and not goals.has(from)
  require is_best_route(steps, route, from, wider)
  require every i in 1..route.size { not wider.has(route[i - 1]) }
  require first_step(steps, route[route.size - 1], goals) == next
  claim is_best_route(steps, route + [next], from, goals)
  claim every ledge in route { not goals.has(ledge) }

  prove every other: List<Ledge> {
    if is_route(steps, other, from, goals) { is_no_worse(route + [next], other) }
  } by {
    if is_route(steps, other, from, goals) {
      prove is_route(steps, other[..other.size - 1], from, wider)
    }
  }
}
