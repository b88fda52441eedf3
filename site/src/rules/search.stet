// Finds how well one raid can be answered, given a score for each formation that a reply might
// leave. It knows nothing of nights or rests.
import ./cave { Cave }
import ./ledges { Ledge, Ledges, max_ledges, no_ledges, same_ledges_are_equal }
import ./reply {
  Reply, answers, fits_around, keep_still, landing, only_waiting_arms_matter, redirected,
}
import ./season { Night }

part proofs/search

pub spec fn score(scores: [Night], formation: Ledges) -> Int {
  scores.get(formation.index()) else 0
}

// Whether there's a score for every formation of a cave.
pub spec fn scores_all(cave: Cave, scores: [Night]) -> Bool { scores.size > cave.ledges.index() }

// Whether some answer to a raid leaves a formation that scores at least `need`.
pub spec fn can_answer_to(
  cave: Cave,
  formation: Ledges,
  raid: Ledge,
  scores: [Night],
  need: Night,
) -> Bool {
  any reply: Reply {
    answers(cave, formation, raid, reply)
      and score(scores, landing(formation, no_ledges, reply)) >= need
  }
}

spec fn shuffles_to(
  cave: Cave,
  waiting: Ledges,
  placed: Ledges,
  scores: [Night],
  need: Night,
  reply: Reply,
) -> Bool {
  fits_around(cave, waiting, placed, reply)
    and score(scores, landing(waiting, placed, reply)) >= need
}

spec fn can_shuffle_to(
  cave: Cave,
  waiting: Ledges,
  placed: Ledges,
  scores: [Night],
  need: Night,
) -> Bool {
  any reply: Reply { shuffles_to(cave, waiting, placed, scores, need, reply) }
}

// Returns the best score that an answer leaves, or 0 if the raid has no answer. It stops looking
// once it has `enough`, which is usually at the first reply that it tries.
pub fn best_answer(
  cave: Cave,
  formation: Ledges,
  raid: Ledge,
  scores: [Night],
  enough: Night,
) -> Night {
  proved require scores_all(cave, scores)
  claim never panics except ["deep recursion"]
  claim terminates
  claim result <= enough
  claim every need in 1..=enough {
    (result >= need) == can_answer_to(cave, formation, raid, scores, need)
  } by {
    split_by_answering_arm(cave, formation, raid, scores, need)
  }

  var best: Night = 0, untried = formation
  while best < enough and untried.first() is some(arm) {
    decreases untried.size()
    invariant best <= enough and every ledge in 0..max_ledges {
      if untried.has(ledge) { formation.has(ledge) }
    }

    invariant every need in 1..=enough {
      (best >= need) == any tried in 0..max_ledges {
        formation.has(tried)
          and not untried.has(tried)
          and cave.is_in_reach(tried, raid)
          and can_shuffle_to(cave, formation.minus(tried), no_ledges.plus(raid), scores, need)
      }
    }

    untried = untried.minus(arm)
    if cave.is_in_reach(arm, raid) {
      best =
        max(best, best_shuffle(cave, formation.minus(arm), no_ledges.plus(raid), scores, enough))
    }
  }

  best
}

// Tries the ways to put the `waiting` arms down among those that are already `placed`.
fn best_shuffle(
  cave: Cave,
  waiting: Ledges,
  placed: Ledges,
  scores: [Night],
  enough: Night,
) -> Night {
  proved require scores_all(cave, scores) and cave.is_formation(placed, placed.size())
  decreases waiting.size()
  claim never panics except ["deep recursion"]
  claim terminates
  claim result <= enough
  claim every need in 1..=enough {
    (result >= need) == can_shuffle_to(cave, waiting, placed, scores, need)
  } by {
    if waiting.first() is some(next) {
      split_by_step(cave, waiting, placed, scores, need, next)
    } else {
      nobody_waiting(cave, waiting, placed, scores, need)
    }
  }

  arm = waiting.first() else return min(scores[placed.index()], enough)
  var best: Night = 0, untried = cave.reach(arm).without(placed)
  while best < enough and untried.first() is some(first) {
    decreases untried.size()
    invariant best <= enough and every ledge in 0..max_ledges {
      if untried.has(ledge) { cave.is_in_reach(arm, ledge) and not placed.has(ledge) }
    }

    invariant every need in 1..=enough {
      (best >= need) == any tried in 0..max_ledges {
        cave.is_in_reach(arm, tried)
          and not placed.has(tried)
          and not untried.has(tried)
          and can_shuffle_to(cave, waiting.minus(arm), placed.plus(tried), scores, need)
      }
    }

    // Most arms are well placed already, so staying put is tried first.
    to = if untried.has(arm) { arm } else { first }
    untried = untried.minus(to)
    best = max(best, best_shuffle(cave, waiting.minus(arm), placed.plus(to), scores, enough))
  }

  best
}
