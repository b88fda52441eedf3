// Rows of arms, which move up one behind another. A row is written as its ledges from back to
// front, and then the ledge that it leads to. The arms began the night on `arms`, and are now where
// `reply` has put them.
import ./cave { Cave }
import ./ledges { Ledge, Ledges, max_ledges, no_ledges }
import ./reply { Reply }
import ./routes { Steps, best_route, is_no_worse }

// Whether there's an arm on `ledge` that can move up to `next`, and still keep rule 1.
pub spec fn can_move_up(cave: Cave, arms: Ledges, reply: Reply, ledge: Ledge, next: Ledge) -> Bool {
  cave.is_linked(ledge, next) and any arm in 0..max_ledges {
    arms.has(arm) and reply[arm] == ledge and cave.is_in_reach(arm, next)
  }
}

// Whether a row will do, to get from one ledge to another.
pub spec fn is_row(
  cave: Cave,
  arms: Ledges,
  reply: Reply,
  row: [Ledge],
  from: Ledge,
  to: Ledge,
) -> Bool {
  row.size > 0
    and row[0] == from
    and row[row.size - 1] == to
    and every i in 1..row.size { can_move_up(cave, arms, reply, row[i - 1], row[i]) }
}

pub spec fn is_best_row(
  cave: Cave,
  arms: Ledges,
  reply: Reply,
  row: [Ledge],
  from: Ledge,
  to: Ledge,
) -> Bool {
  is_row(cave, arms, reply, row, from, to) and every other: List<Ledge> {
    if is_row(cave, arms, reply, other, from, to) { is_no_worse(row, other) }
  }
}

// Whether `moved` has each arm in the row one place further up, and the others where they were.
pub spec fn is_moved_up(arms: Ledges, reply: Reply, row: [Ledge], moved: Reply) -> Bool {
  every arm in 0..max_ledges {
    if arms.has(arm) and row.has(reply[arm]) {
      any i in 1..row.size { row[i - 1] == reply[arm] and row[i] == moved[arm] }
    } else {
      moved[arm] == reply[arm]
    }
  }
}

pub fn best_row(cave: Cave, arms: Ledges, reply: Reply, from: Ledge, to: Ledge) -> List<Ledge>? {
  var steps: Steps = [no_ledges; max_ledges]
  for arm in arms.list() {
    steps[reply[arm]] = cave.reach(arm).filter(next => cave.is_linked(reply[arm], next))
  }

  best_route(steps, from, to)
}

// The row has to lead to a bare ledge.
pub fn moved_up(arms: Ledges, reply: Reply, row: [Ledge]) -> Reply {
  var moved = reply
  for arm in 0..max_ledges {
    if arms.has(arm) and row.find(reply[arm]) is some(place) { moved[arm] = row[place + 1] }
  }

  moved
}
