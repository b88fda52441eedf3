part of search

// The arms of a reply can be put down in any order.
proof fn place_first(cave: Cave, waiting: Ledges, placed: Ledges, reply: Reply, arm: Ledge) {
  require waiting.has(arm)

  claim landing(waiting, placed, reply)
    == landing(waiting.minus(arm), placed.plus(reply[arm]), reply)
  claim fits_around(cave, waiting, placed, reply)
    == (cave.is_in_reach(arm, reply[arm])
      and not placed.has(reply[arm])
      and fits_around(cave, waiting.minus(arm), placed.plus(reply[arm]), reply))

  same_ledges_are_equal(
    landing(waiting, placed, reply),
    landing(waiting.minus(arm), placed.plus(reply[arm]), reply),
  )
}

// One arm's step and a shuffle of the others make a shuffle of them all.
proof fn join_step(
  cave: Cave,
  waiting: Ledges,
  placed: Ledges,
  others: Reply,
  arm: Ledge,
  to: Ledge,
) {
  require waiting.has(arm) and cave.is_in_reach(arm, to) and not placed.has(to)
  require fits_around(cave, waiting.minus(arm), placed.plus(to), others)

  claim fits_around(cave, waiting, placed, redirected(others, arm, to))
  claim landing(waiting, placed, redirected(others, arm, to))
    == landing(waiting.minus(arm), placed.plus(to), others)

  only_waiting_arms_matter(
    cave,
    waiting.minus(arm),
    placed.plus(to),
    others,
    redirected(others, arm, to),
  )
  place_first(cave, waiting, placed, redirected(others, arm, to), arm)
}

proof fn nobody_waiting(cave: Cave, waiting: Ledges, placed: Ledges, scores: [Night], need: Night) {
  require waiting.first() is none

  claim can_shuffle_to(cave, waiting, placed, scores, need) == (score(scores, placed) >= need)

  prove shuffles_to(cave, waiting, placed, scores, need, keep_still)
    == (score(scores, placed) >= need)
}

// Trying each step of one arm, and then shuffling the others, misses no shuffle.
proof fn split_by_step(
  cave: Cave,
  waiting: Ledges,
  placed: Ledges,
  scores: [Night],
  need: Night,
  arm: Ledge,
) {
  require waiting.has(arm)

  claim can_shuffle_to(cave, waiting, placed, scores, need) == any to in 0..max_ledges {
    cave.is_in_reach(arm, to)
      and not placed.has(to)
      and can_shuffle_to(cave, waiting.minus(arm), placed.plus(to), scores, need)
  }

  prove every reply: Reply {
    if shuffles_to(cave, waiting, placed, scores, need, reply) {
      cave.is_in_reach(arm, reply[arm])
        and not placed.has(reply[arm])
        and can_shuffle_to(cave, waiting.minus(arm), placed.plus(reply[arm]), scores, need)
    }
  } by {
    place_first(cave, waiting, placed, reply, arm)
  }

  prove every to in 0..max_ledges {
    every others: Reply {
      if cave.is_in_reach(arm, to)
          and not placed.has(to)
          and shuffles_to(cave, waiting.minus(arm), placed.plus(to), scores, need, others) {
        can_shuffle_to(cave, waiting, placed, scores, need)
      }
    }
  } by {
    join_step(cave, waiting, placed, others, arm, to)
  }
}

// Trying each arm next to the raid, and then shuffling the others, misses no answer.
proof fn split_by_answering_arm(
  cave: Cave,
  formation: Ledges,
  raid: Ledge,
  scores: [Night],
  need: Night,
) {
  claim can_answer_to(cave, formation, raid, scores, need) == any arm in 0..max_ledges {
    formation.has(arm)
      and cave.is_in_reach(arm, raid)
      and can_shuffle_to(cave, formation.minus(arm), no_ledges.plus(raid), scores, need)
  }

  prove every reply: Reply {
    every arm in 0..max_ledges {
      if answers(cave, formation, raid, reply)
          and score(scores, landing(formation, no_ledges, reply)) >= need
          and formation.has(arm)
          and reply[arm] == raid {
        cave.is_in_reach(arm, raid)
          and can_shuffle_to(cave, formation.minus(arm), no_ledges.plus(raid), scores, need)
      }
    }
  } by {
    place_first(cave, formation, no_ledges, reply, arm)
  }

  prove every arm in 0..max_ledges {
    every others: Reply {
      if formation.has(arm)
          and cave.is_in_reach(arm, raid)
          and shuffles_to(cave, formation.minus(arm), no_ledges.plus(raid), scores, need, others) {
        can_answer_to(cave, formation, raid, scores, need)
      }
    }
  } by {
    join_step(cave, formation, no_ledges, others, arm, raid)
  }
}
