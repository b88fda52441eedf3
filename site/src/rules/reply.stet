// What the mother may do about a raid. The game and the solver are both held to `answers`.
import ./cave { Cave }
import ./ledges { Ledge, Ledges, letter, max_ledges, no_ledges }

// Says where the arm on each ledge goes. The entries for bare ledges mean nothing.
pub type Reply = [Ledge; max_ledges]

pub const keep_still: Reply = [0, 1, 2, 3, 4, 5, 6, 7, 8, 9, 10, 11, 12, 13, 14, 15]

// The same reply, but with one arm sent somewhere else.
pub fn redirected(reply: Reply, arm: Ledge, to: Ledge) -> Reply {
  var changed = reply
  changed[arm] = to
  changed
}

// Each arm moves one link at most, and no two end on the same ledge.
pub spec fn is_shuffle(cave: Cave, formation: Ledges, reply: Reply) -> Bool {
  every arm in 0..max_ledges {
    if formation.has(arm) {
      cave.is_in_reach(arm, reply[arm]) and every other in 0..max_ledges {
        if formation.has(other) and other != arm { reply[other] != reply[arm] }
      }
    }
  }
}

// A reply answers a raid if it's a shuffle that puts an arm on the raided ledge.
pub spec fn answers(cave: Cave, formation: Ledges, raid: Ledge, reply: Reply) -> Bool {
  is_shuffle(cave, formation, reply)
    and any arm in 0..max_ledges { formation.has(arm) and reply[arm] == raid }
}

pub fn is_answer(cave: Cave, formation: Ledges, raid: Ledge, reply: Reply) -> Bool {
  claim result == answers(cave, formation, raid, reply)

  arms = formation.list()
  arms.any(arm => reply[arm] == raid)
    and arms.all(arm => cave.is_in_reach(arm, reply[arm]))
    and arms.all(arm => arms.all(other => other == arm or reply[other] != reply[arm]))
}

// The ledges that are held once the `waiting` arms have joined those that are already `placed`.
pub spec fn landing(waiting: Ledges, placed: Ledges, reply: Reply) -> Ledges {
  decreases waiting.size()
  claim every ledge in 0..max_ledges {
    result.has(ledge)
      == (placed.has(ledge)
        or any arm in 0..max_ledges { waiting.has(arm) and reply[arm] == ledge })
  }

  arm = waiting.first() else return placed
  landing(waiting.minus(arm), placed.plus(reply[arm]), reply)
}

// Whether the waiting arms shuffle without landing on a ledge that's already taken.
pub spec fn fits_around(cave: Cave, waiting: Ledges, placed: Ledges, reply: Reply) -> Bool {
  is_shuffle(cave, waiting, reply) and every arm in 0..max_ledges {
    if waiting.has(arm) { not placed.has(reply[arm]) }
  }
}

pub proof fn only_waiting_arms_matter(
  cave: Cave,
  waiting: Ledges,
  placed: Ledges,
  a: Reply,
  b: Reply,
) {
  require every arm in 0..max_ledges {
    if waiting.has(arm) { a[arm] == b[arm] }
  }

  claim landing(waiting, placed, a) == landing(waiting, placed, b)
  claim fits_around(cave, waiting, placed, a) == fits_around(cave, waiting, placed, b)
}

// A shuffle leaves as many ledges held as there are arms.
pub proof fn shuffle_keeps_count(cave: Cave, waiting: Ledges, placed: Ledges, reply: Reply) {
  require fits_around(cave, waiting, placed, reply)
  decreases waiting.size()
  claim landing(waiting, placed, reply).size() == waiting.size() + placed.size()

  if waiting.first() is some(arm) {
    shuffle_keeps_count(cave, waiting.minus(arm), placed.plus(reply[arm]), reply)
  }
}

// The formation that a reply leaves.
pub fn after(formation: Ledges, reply: Reply) -> Ledges {
  claim result == landing(formation, no_ledges, reply)

  var waiting = formation, placed = no_ledges
  while waiting.first() is some(arm) {
    invariant landing(waiting, placed, reply) == landing(formation, no_ledges, reply)

    waiting = waiting.minus(arm)
    placed = placed.plus(reply[arm])
  }

  placed
}

// The ledges whose arms a reply moves.
pub fn movers(formation: Ledges, reply: Reply) -> List<Ledge> {
  formation.list().filter(arm => reply[arm] != arm)
}

// Writes a reply as "A→B, C→A".
pub fn notation(formation: Ledges, reply: Reply) -> Text {
  movers(formation, reply).map(arm => "{letter(arm)}→{letter(reply[arm])}").join(", ")
}
