part of shuffles

// Each entry is a legal shuffle, under the index of the formation that it leaves.
spec fn is_filed(cave: Cave, arms: Ledges, calmest: Map<Int, Shuffle>) -> Bool {
  every index, shuffle in calmest {
    index == shuffle.landing.index()
      and is_shuffle(cave, arms, shuffle.reply)
      and shuffle.landing == landing(arms, no_ledges, shuffle.reply)
      and shuffle.slides <= arms.size()
  }
}

// There's an entry for each way of adding `to` to a shuffle that was found.
spec fn has_each(calmest: Map<Int, Shuffle>, found: [Shuffle], to: Ledge) -> Bool {
  every shuffle in found {
    shuffle.landing.has(to) or calmest.has(shuffle.landing.plus(to).index())
  }
}

// A shuffle is a shuffle of all but one of its arms, and then a step by that one.
proof fn place_last(cave: Cave, placed: Ledges, reply: Reply, arm: Ledge) {
  require not placed.has(arm)

  claim landing(placed.plus(arm), no_ledges, reply)
    == landing(placed, no_ledges, reply).plus(reply[arm])
  claim is_shuffle(cave, placed.plus(arm), reply)
    == (is_shuffle(cave, placed, reply)
      and cave.is_in_reach(arm, reply[arm])
      and not landing(placed, no_ledges, reply).has(reply[arm]))

  same_ledges_are_equal(
    landing(placed.plus(arm), no_ledges, reply),
    landing(placed, no_ledges, reply).plus(reply[arm]),
  )
}

// Any step onto a free ledge makes a longer shuffle.
proof fn add_arm(cave: Cave, placed: Ledges, reply: Reply, arm: Ledge, to: Ledge) {
  require not placed.has(arm) and is_shuffle(cave, placed, reply)
  require cave.is_in_reach(arm, to) and not landing(placed, no_ledges, reply).has(to)

  claim is_shuffle(cave, placed.plus(arm), redirected(reply, arm, to))
  claim landing(placed.plus(arm), no_ledges, redirected(reply, arm, to))
    == landing(placed, no_ledges, reply).plus(to)

  only_waiting_arms_matter(cave, placed, no_ledges, reply, redirected(reply, arm, to))
  place_last(cave, placed, redirected(reply, arm, to), arm)
}
