part of forecast

// How far she can get doesn't depend on how much longer the season is.
proof fn the_rest_of_the_season_is_no_matter(
  cave: Cave,
  short: Season,
  long: Season,
  night: Night,
  formation: Ledges,
) {
  require short.rest_every == long.rest_every and short.nights <= long.nights
  decreases 99 - night
  claim can_hold(cave, short, night, formation, short.nights)
    == can_hold(cave, long, night, formation, short.nights)

  if night < short.nights {
    prove every next: Ledges {
      can_hold(cave, short, night + 1, next, short.nights)
        == can_hold(cave, long, night + 1, next, short.nights)
    } by {
      the_rest_of_the_season_is_no_matter(cave, short, long, night + 1, next)
    }
  }

  prove every next: Ledges {
    can_go_on(cave, short, night, next, short.nights)
      == can_go_on(cave, long, night, next, short.nights)
  }

  prove every raid in 0..max_ledges {
    can_answer(cave, short, night, formation, raid, short.nights)
      == can_answer(cave, long, night, formation, raid, short.nights)
  }
}

// No season can be held past the night after which her last arm rests.
proof fn she_runs_out_of_arms(cave: Cave, season: Season, night: Night, formation: Ledges) {
  require cave.ledges.size() > arm_count and season.arms_on(season.nights) <= 0
  require night <= season.nights and formation.size() == season.arms_on(night)
  decreases 99 - night
  claim not can_hold(cave, season, night, formation, season.nights)

  rests_use_up_arms(season, night)
  if formation.first() is not none {
    prove every next: Ledges {
      if next.size() == season.arms_on(night + 1) {
        not can_hold(cave, season, night + 1, next, season.nights)
      }
    } by {
      she_runs_out_of_arms(cave, season, night + 1, next)
    }

    prove every reply: Reply {
      if is_shuffle(cave, formation, reply) {
        not can_go_on(cave, season, night, landing(formation, no_ledges, reply), season.nights)
      }
    } by {
      shuffle_keeps_count(cave, formation, no_ledges, reply)
    }
  }

  prove cave.bare(formation).first() is some(raid)
    and not can_answer(cave, season, night, formation, raid, season.nights)
}

// With every egg in reach, she can answer the first raid.
proof fn one_night_can_be_held(cave: Cave, season: Season, opening: Ledges) {
  require cave.is_formation(opening, arm_count) and cave.gaps(opening).first() is none
  claim can_hold(cave, season, 1, opening, 1)

  prove every raid in 0..max_ledges {
    every arm in 0..max_ledges {
      if cave.bare(opening).has(raid) and opening.has(arm) and cave.is_in_reach(arm, raid) {
        answers(cave, opening, raid, redirected(keep_still, arm, raid))
      }
    }
  }
}
