// Finds how well one raid can be answered, given a score for each formation that a reply might
// leave. It knows nothing of nights or rests.
import ./cave { Cave }
import ./ledges { Ledge, Ledges, max_ledges, no_ledges }
import ./reply { Reply, answers, fits_around, landing }
import ./season { Night }

// Returns the best score that an answer leaves, or 0 if the raid has no answer. It stops looking
// once it has `enough`, which is usually at the first reply that it tries.
pub fn best_answer(
  cave: Cave,
  formation: Ledges,
  raid: Ledge,
  scores: [Night],
  enough: Night,
) -> Night {
  var best: Night = 0, untried = formation
  while best < enough and untried.first() is some(arm) {
    untried = untried.minus(arm)
    if cave.is_in_reach(arm, raid) {
      best =
        max(best, best_shuffle(cave, formation.minus(arm), no_ledges.plus(raid), scores, enough))
    }
  }

  best
}

// Tries the ways to put the `waiting` arms down among those that are already `placed`.
fn best_shuffle(
  cave: Cave,
  waiting: Ledges,
  placed: Ledges,
  scores: [Night],
  enough: Night,
) -> Night {
  arm = waiting.first() else return min(scores[placed.index()], enough)
  var best: Night = 0, untried = cave.reach(arm).without(placed)
  while best < enough and untried.first() is some(first) {
    // Most arms are well placed already, so staying put is tried first.
    to = if untried.has(arm) { arm } else { first }
    untried = untried.minus(to)
    best = max(best, best_shuffle(cave, waiting.minus(arm), placed.plus(to), scores, enough))
  }

  best
}
