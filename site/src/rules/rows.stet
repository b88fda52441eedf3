// Rows of arms, which move up one behind another. A row is written as its ledges from back to
// front, and then the ledge that it leads to. The arms began the night on `arms`, and are now where
// `reply` has put them.
import ./cave { Cave }
import ./ledges { Ledge, Ledges, max_ledges, no_ledges }
import ./reply { Reply, after, is_shuffle }
import ./routes { Steps, best_route, has_no_repeats, is_no_worse, is_route }

// Whether there's an arm on `ledge` that can move up to `next`, and still be within one link of
// where it began the night.
pub spec fn can_move_up(cave: Cave, arms: Ledges, reply: Reply, ledge: Ledge, next: Ledge) -> Bool {
  cave.is_linked(ledge, next) and any arm in 0..max_ledges {
    arms.has(arm) and reply[arm] == ledge and cave.is_in_reach(arm, next)
  }
}

// Whether a row will do, to get from one ledge to another.
pub spec fn is_row(
  cave: Cave,
  arms: Ledges,
  reply: Reply,
  row: [Ledge],
  from: Ledge,
  to: Ledge,
) -> Bool {
  row.size > 0
    and row[0] == from
    and row[row.size - 1] == to
    and every i in 1..row.size { can_move_up(cave, arms, reply, row[i - 1], row[i]) }
}

pub spec fn is_best_row(
  cave: Cave,
  arms: Ledges,
  reply: Reply,
  row: [Ledge],
  from: Ledge,
  to: Ledge,
) -> Bool {
  is_row(cave, arms, reply, row, from, to) and every other: List<Ledge> {
    if is_row(cave, arms, reply, other, from, to) { is_no_worse(row, other) }
  }
}

// Whether `moved` has each arm in the row one place further up, and the others where they were.
pub spec fn is_moved_up(arms: Ledges, reply: Reply, row: [Ledge], moved: Reply) -> Bool {
  every arm in 0..max_ledges {
    if arms.has(arm) and row.has(reply[arm]) {
      any i in 1..row.size { row[i - 1] == reply[arm] and row[i] == moved[arm] }
    } else {
      moved[arm] == reply[arm]
    }
  }
}

// Whether `from` has been left bare and `to` newly covered, and no other ledge has changed.
pub spec fn is_traded(before: Ledges, from: Ledge, to: Ledge, now: Ledges) -> Bool {
  before.has(from) and not before.has(to) and every ledge in 0..max_ledges {
    now.has(ledge) == (ledge == to or ledge != from and before.has(ledge))
  }
}

pub fn best_row(cave: Cave, arms: Ledges, reply: Reply, from: Ledge, to: Ledge) -> List<Ledge>? {
  proved require is_shuffle(cave, arms, reply)
  claim match result {
    some(row) => is_best_row(cave, arms, reply, row, from, to) and has_no_repeats(row)
    none => every row: List<Ledge> { not is_row(cave, arms, reply, row, from, to) }
  }

  steps = steps_up(cave, arms, reply)
  prove every row: List<Ledge> {
    is_row(cave, arms, reply, row, from, to) == is_route(steps, row, from, no_ledges.plus(to))
  }

  best_route(steps, from, to)
}

fn steps_up(cave: Cave, arms: Ledges, reply: Reply) -> Steps {
  proved require is_shuffle(cave, arms, reply)
  claim every ledge in 0..max_ledges {
    every next in 0..max_ledges {
      result[ledge].has(next) == can_move_up(cave, arms, reply, ledge, next)
    }
  }

  var steps: Steps = [no_ledges; max_ledges]
  for arm in 0..max_ledges {
    invariant every ledge in 0..max_ledges {
      every next in 0..max_ledges {
        steps[ledge].has(next)
          == (cave.is_linked(ledge, next) and any done in 0..arm {
            arms.has(done) and reply[done] == ledge and cave.is_in_reach(done, next)
          })
      }
    }

    if arms.has(arm) {
      steps[reply[arm]] = cave.reach(arm).filter(next => cave.is_linked(reply[arm], next))
    }
  }

  steps
}

pub fn moved_up(arms: Ledges, reply: Reply, row: [Ledge]) -> Reply {
  proved require row.size > 0 and not after(arms, reply).has(row[row.size - 1])
  claim is_moved_up(arms, reply, row, result)

  var moved = reply
  for arm in 0..max_ledges {
    if arms.has(arm) and row.find(reply[arm]) is some(place) { moved[arm] = row[place + 1] }
  }

  moved
}

// A row's slide moves no arm two links and puts no two on a ledge. It bares only the ledge that it
// began on, and covers only its last.
pub proof fn only_the_ends_change(
  cave: Cave,
  arms: Ledges,
  reply: Reply,
  row: [Ledge],
  from: Ledge,
  to: Ledge,
  moved: Reply,
) {
  require is_shuffle(cave, arms, reply)
    and is_row(cave, arms, reply, row, from, to)
    and has_no_repeats(row)
  require from != to and not after(arms, reply).has(to) and is_moved_up(arms, reply, row, moved)
  claim is_shuffle(cave, arms, moved)
  claim is_traded(after(arms, reply), from, to, after(arms, moved))

  prove every i in 1..row.size {
    after(arms, reply).has(row[i - 1]) and after(arms, moved).has(row[i])
  }

  prove every arm in 0..max_ledges {
    if arms.has(arm) {
      moved[arm] != from and (moved[arm] == to or after(arms, reply).has(moved[arm]))
    }
  }

  prove every arm in 0..max_ledges {
    if arms.has(arm) and reply[arm] != from { after(arms, moved).has(reply[arm]) }
  }
}

pub proof fn a_single_slide_is_best(
  cave: Cave,
  arms: Ledges,
  reply: Reply,
  row: [Ledge],
  from: Ledge,
  to: Ledge,
) {
  require is_best_row(cave, arms, reply, row, from, to)
  claim if can_move_up(cave, arms, reply, from, to) { row.size <= 2 }

  if can_move_up(cave, arms, reply, from, to) {
    direct: List<Ledge> = [from, to]
    prove is_row(cave, arms, reply, direct, from, to)
  }
}
