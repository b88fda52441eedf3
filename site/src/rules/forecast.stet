// Works out how long a cave can be held, from each opening. It surveys a season that's too long for
// any of them, and sees how far each one gets.
import ./cave { Cave }
import ./chart { Horizons, is_true_at_dusk }
import ./ledges { Ledges, max_ledges, no_ledges }
import ./reply { Reply, answers, is_shuffle, keep_still, landing, redirected, shuffle_keeps_count }
import ./safety { can_answer, can_go_on, can_hold }
import ./season { Night, Season, arm_count, rests_use_up_arms }
import ./survey { Survey }

part proofs/forecast

pub const longest_stint = 4

// How many nights there are from one rest to the next.
pub type Stint = Int where 1 <= it <= longest_stint

// Whether she can keep every egg through a season of this length.
pub spec fn can_brood(cave: Cave, rest_every: Stint, opening: Ledges, nights: Int) -> Bool {
  1 <= nights < 99 and can_hold(cave, Season { nights, rest_every }, 1, opening, nights)
}

// On its last night, she has no arm left.
fn hopeless_season(rest_every: Stint) -> Season {
  Season { nights: arm_count * rest_every + 1, rest_every }
}

pub type Forecast { pub readonly cave: Cave, pub readonly rest_every: Stint, horizons: Horizons }
  claim @cave.ledges.size() > arm_count
  claim is_true_at_dusk(@cave, hopeless_season(@rest_every), 1, @horizons)

pub fn Forecast.new(cave: Cave, rest_every: Stint) -> Forecast {
  require cave.ledges.size() > arm_count
  claim result.cave == cave and result.rest_every == rest_every

  solved = Survey(cave, hopeless_season(rest_every))
  Forecast { cave, rest_every, horizons: solved.opening_horizons() }
}

// The most nights that she's sure to get through.
pub fn Forecast.warm_nights(self, opening: Ledges) -> Night {
  proved require @cave.is_formation(opening, arm_count)
  claim every nights in 1..99 {
    can_brood(@cave, @rest_every, opening, nights) == (nights <= result)
  }

  claim result <= arm_count * @rest_every
  claim if @cave.gaps(opening).size() == 0 { result >= 1 }

  spec hopeless = hopeless_season(@rest_every)
  found = @horizons[opening.index()]
  proof she_runs_out_of_arms(@cave, hopeless, 1, opening)
  prove if @cave.gaps(opening).size() == 0 { found >= 1 } by {
    one_night_can_be_held(@cave, hopeless, opening)
  }

  prove every nights in 1..=hopeless.nights {
    can_brood(@cave, @rest_every, opening, nights) == (nights <= found)
  } by {
    the_rest_of_the_season_is_no_matter(
      @cave,
      Season { nights, rest_every: @rest_every },
      hopeless,
      1,
      opening,
    )
  }

  prove every nights in hopeless.nights..99 {
    not can_brood(@cave, @rest_every, opening, nights)
  } by {
    she_runs_out_of_arms(@cave, Season { nights, rest_every: @rest_every }, 1, opening)
  }

  found
}

// The opening with the longest warm season. Among ties it has the most of the ledges that are
// `occupied`, and among those it's the first in alphabetical order.
pub fn Forecast.best_opening(self, occupied: Ledges) -> Ledges {
  claim @cave.is_formation(result, arm_count)
  claim every other: Ledges {
    if @cave.is_formation(other, arm_count) and other != result {
      (nights, its_nights) = (@warm_nights(result), @warm_nights(other))
      (lost, its_lost) = (occupied.without(result).size(), occupied.without(other).size())
      nights > its_nights
        or nights == its_nights
          and (lost < its_lost or lost == its_lost and comes_before(result, other))
    }
  }

  openings = @cave.formations(arm_count)
  var best = openings[0]
  for done, opening in openings {
    // `best` is an opening, and none that has been tried beats it.
    invariant @cave.is_formation(best, arm_count)
    invariant every other in openings[..done] {
      @merit(best, occupied) > @merit(other, occupied)
        or @merit(best, occupied) == @merit(other, occupied) and not is_earlier(other, best)
    }

    gain = @merit(opening, occupied) - @merit(best, occupied)
    if gain > 0 or gain == 0 and is_earlier(opening, best) { best = opening }
  }

  best
}

// One more night counts for more than any number of ledges.
fn Forecast.merit(self, opening: Ledges, occupied: Ledges) -> Int {
  proved require @cave.is_formation(opening, arm_count)

  Int(@warm_nights(opening)) * (max_ledges + 1) - occupied.without(opening).size()
}

fn is_earlier(a: Ledges, b: Ledges) -> Bool {
  claim result == comes_before(a, b)
  claim a == b or result != comes_before(b, a)

  Ledges(u16(a) ^ u16(b)).first() is some(ledge) and a.has(ledge)
}

// Of two lists of letters, the earlier has the first letter that only one of them has.
spec fn comes_before(a: Ledges, b: Ledges) -> Bool {
  any first in 0..max_ledges {
    a.has(first) and not b.has(first) and every ledge in 0..first { a.has(ledge) == b.has(ledge) }
  }
}
