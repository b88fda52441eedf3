// A chart gives each formation of one night its *horizon*: the last night that the mother is sure
// to get through from there, however the crab plays. It's worked out from the next night's chart.
import ./cave { Cave }
import ./ledges { Ledge, Ledges, max_ledges, no_ledges }
import ./reply { Reply, answers, landing, shuffle_keeps_count }
import ./safety { can_answer, can_go_on, can_hold }
import ./search { best_answer, can_answer_to, score, scores_all }
import ./season { Night, Season, rests_use_up_arms }

part proofs/chart

// A horizon for each formation, at the formation's index.
pub type Horizons = List<Night>

// Dusk is before a night's raid. Dawn is after the reply, and before any rest.
pub data Chart { dusk: Horizons, dawn: Horizons }

pub spec fn is_true_chart(cave: Cave, season: Season, night: Night, chart: Chart) -> Bool {
  is_true_at_dusk(cave, season, night, chart.dusk)
    and is_true_at_dawn(cave, season, night, chart.dawn)
}

pub spec fn is_true_at_dusk(cave: Cave, season: Season, night: Night, horizons: [Night]) -> Bool {
  scores_all(cave, horizons) and every formation: Ledges {
    if cave.is_formation(formation, season.arms_on(night)) {
      is_dusk_horizon(cave, season, night, formation, score(horizons, formation))
    }
  }
}

spec fn is_true_at_dawn(cave: Cave, season: Season, night: Night, horizons: [Night]) -> Bool {
  scores_all(cave, horizons) and every formation: Ledges {
    if cave.is_formation(formation, season.arms_on(night)) {
      is_dawn_horizon(cave, season, night, formation, score(horizons, formation))
    }
  }
}

spec fn is_dusk_horizon(
  cave: Cave,
  season: Season,
  night: Night,
  formation: Ledges,
  horizon: Int,
) -> Bool {
  horizon <= season.nights and every last in 1..=season.nights {
    (horizon >= last) == can_hold(cave, season, night, formation, last)
  }
}

spec fn is_dawn_horizon(
  cave: Cave,
  season: Season,
  night: Night,
  formation: Ledges,
  horizon: Int,
) -> Bool {
  horizon <= season.nights and every last in 1..=season.nights {
    (horizon >= last) == can_go_on(cave, season, night, formation, last)
  }
}

pub fn chart_last_night(cave: Cave, season: Season) -> Chart {
  claim is_true_chart(cave, season, season.nights, result)

  dawn = List.filled(cave.ledges.index() + 1, season.nights)
  Chart { dusk: chart_dusk(cave, season, season.nights, dawn), dawn }
}

pub fn chart_night(cave: Cave, season: Season, night: Night, next: Chart) -> Chart {
  proved require 1 <= night < season.nights and is_true_chart(cave, season, night + 1, next)
  claim is_true_chart(cave, season, night, result)

  dawn = chart_dawn(cave, season, night, next.dusk)
  Chart { dusk: chart_dusk(cave, season, night, dawn), dawn }
}

fn chart_dawn(cave: Cave, season: Season, night: Night, next_dusk: [Night]) -> Horizons {
  proved require night < season.nights and is_true_at_dusk(cave, season, night + 1, next_dusk)
  claim is_true_at_dawn(cave, season, night, result)

  proof rests_use_up_arms(season, night)
  if not season.has_rest_after(night) { return next_dusk }
  arms = season.arms_on(night)
  var horizons = Horizons()
  for index in 0..=cave.ledges.index() {
    invariant horizons.size == index and every done: Ledges {
      if done.index() < index and cave.is_formation(done, arms) {
        is_dawn_horizon(cave, season, night, done, horizons[done.index()])
      }
    }

    formation = Ledges(u16(index))
    horizons.push(
      if cave.is_formation(formation, arms) {
        best_rest(cave, season, night, formation, next_dusk)
      } else {
        0
      }
    )
  }

  horizons
}

fn chart_dusk(cave: Cave, season: Season, night: Night, dawn: [Night]) -> Horizons {
  proved require 1 <= night <= season.nights and is_true_at_dawn(cave, season, night, dawn)
  claim is_true_at_dusk(cave, season, night, result)

  arms = season.arms_on(night)
  ceiling = dawn.max() else panic("there's a horizon for every formation")
  var horizons = Horizons()
  for index in 0..=cave.ledges.index() {
    invariant horizons.size == index and every done: Ledges {
      if done.index() < index and cave.is_formation(done, arms) {
        is_dusk_horizon(cave, season, night, done, horizons[done.index()])
      }
    }

    formation = Ledges(u16(index))
    horizons.push(
      if cave.is_formation(formation, arms) {
        worst_raid(cave, season, night, formation, dawn, ceiling)
      } else {
        0
      }
    )
  }

  horizons
}

// The mother rests whichever arm she can best spare.
fn best_rest(
  cave: Cave,
  season: Season,
  night: Night,
  formation: Ledges,
  next_dusk: [Night],
) -> Night {
  proved require season.has_rest_after(night)
    and is_true_at_dusk(cave, season, night + 1, next_dusk)
  proved require cave.is_formation(formation, season.arms_on(night))
  claim is_dawn_horizon(cave, season, night, formation, result)

  proof rests_use_up_arms(season, night)
  var best = night
  for arm in 0..max_ledges {
    invariant every last in 1..=season.nights {
      (best >= last)
        == (last <= night or any tried in 0..arm {
          formation.has(tried) and can_hold(cave, season, night + 1, formation.minus(tried), last)
        })
    }

    prove if formation.has(arm) {
      cave.is_formation(formation.minus(arm), season.arms_on(night + 1))
    }

    if formation.has(arm) { best = max(best, next_dusk[formation.minus(arm).index()]) }
  }

  best
}

// The crab raids whichever ledge has the poorest answer. No answer can beat the `ceiling`, so a
// search stops there, and doesn't try every reply when the season is too long for any of them.
fn worst_raid(
  cave: Cave,
  season: Season,
  night: Night,
  formation: Ledges,
  dawn: [Night],
  ceiling: Night,
) -> Night {
  proved require every horizon in dawn { horizon <= ceiling }
  proved require 1 <= night <= season.nights and is_true_at_dawn(cave, season, night, dawn)
  proved require cave.is_formation(formation, season.arms_on(night))
  claim is_dusk_horizon(cave, season, night, formation, result)

  // Most formations have a gap, and need no search.
  if cave.gaps(formation).first() is some(gap) {
    prove cave.bare(formation).has(gap)
    prove every reply: Reply { not answers(cave, formation, gap, reply) }
    return night - 1
  }

  var worst = season.nights
  for raid in 0..max_ledges {
    invariant every last in 1..=season.nights {
      (worst >= last) == every tried in 0..raid {
        if cave.bare(formation).has(tried) {
          can_answer(cave, season, night, formation, tried, last)
        }
      }
    }

    if cave.bare(formation).has(raid) {
      prove every last in 1..=season.nights {
        if can_answer(cave, season, night, formation, raid, last) { last <= ceiling }
      } by {
        dawn_decides(cave, season, night, formation, raid, dawn, last)
      }

      worst = answer_horizon(cave, season, night, formation, raid, dawn, min(worst, ceiling))
    }
  }

  max(worst, night - 1)
}

// The horizon that the best answer to one raid leaves, or `enough` if it's more than that.
pub fn answer_horizon(
  cave: Cave,
  season: Season,
  night: Night,
  formation: Ledges,
  raid: Ledge,
  dawn: [Night],
  enough: Night,
) -> Night {
  proved require is_true_at_dawn(cave, season, night, dawn)
  proved require cave.is_formation(formation, season.arms_on(night))
  claim result <= enough
  claim every last in 1..=season.nights {
    (result >= last) == (enough >= last and can_answer(cave, season, night, formation, raid, last))
  } by {
    dawn_decides(cave, season, night, formation, raid, dawn, last)
  }

  best_answer(cave, formation, raid, dawn, enough)
}
