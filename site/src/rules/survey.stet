// The solver. It charts a season backward from its last night, and then judges any position in it.
import ./cave { Cave }
import ./chart {
  Chart, Horizons, answer_horizon, chart_last_night, chart_night, is_true_at_dusk, is_true_chart,
}
import ./game { Game }
import ./ledges { Ledges }
import ./safety { breaks_on, can_be_opened_safely, can_hatch, can_hold, can_last }
import ./season { Night, Season }

// The charts are in the order that they're worked out, so the last night's comes first.
pub type Survey { pub readonly cave: Cave, pub readonly season: Season, charts: List<Chart> }
  claim @charts.size == @season.nights
  claim every done, chart in @charts { is_true_chart(@cave, @season, @season.nights - done, chart) }

pub fn Survey.new(cave: Cave, season: Season) -> Survey {
  claim result.cave == cave and result.season == season
  claim never panics except ["deep recursion"]
  claim terminates

  var charts: List<Chart> = [chart_last_night(cave, season)]
  for done in 1..season.nights {
    charts.push(chart_night(cave, season, season.nights - done, charts[done - 1]))
  }

  Survey { cave, season, charts }
}

// A survey can judge only the positions of its own cave and season.
pub fn Survey.is_for(self, game: Game) -> Bool { game.cave == @cave and game.season == @season }

// The last night that the mother is sure to get through, if both sides play perfectly from here.
pub fn Survey.horizon(self, game: Game) -> Night {
  require @is_for(game)
  claim never panics except ["deep recursion"]
  claim terminates
  claim result <= @season.nights
  claim every last in 1..=@season.nights { (result >= last) == can_last(game, last) }

  chart = @charts[@season.nights - game.night]
  found = match game.phase {
    :prowling => chart.dusk[game.formation.index()]
    :raided(ledge) =>
      answer_horizon(@cave, @season, game.night, game.formation, ledge, chart.dawn, @season.nights)
    :tiring | :hatched => chart.dawn[game.formation.index()]
    :robbed(_) => 0
  }

  max(found, game.nights_survived())
}

pub fn Survey.is_safe(self, game: Game) -> Bool {
  require @is_for(game)
  claim result == can_last(game, game.season.nights)

  @horizon(game) >= @season.nights
}

// The night by which the crab can force an egg, or none if the position is safe.
pub fn Survey.deadline(self, game: Game) -> Night? {
  require @is_for(game)
  claim if result is some(night) {
    breaks_on(game, night) and not can_hatch(game)
  } else {
    can_hatch(game)
  }

  horizon = @horizon(game)
  if horizon < @season.nights { horizon + 1 } else { none }
}

// Every formation that's safe to begin a night with.
pub fn Survey.safe_formations(self, night: Night) -> List<Ledges> {
  require 1 <= night <= @season.nights
  claim every formation: Ledges {
    result.has(formation)
      == (@cave.is_formation(formation, @season.arms_on(night))
        and can_hold(@cave, @season, night, formation, @season.nights))
  }

  dusk = @charts[@season.nights - night].dusk
  @cave.formations(@season.arms_on(night))
    .filter(formation => dusk[formation.index()] >= @season.nights)
}

pub fn Survey.has_safe_opening(self) -> Bool {
  claim result == can_be_opened_safely(@cave, @season)

  not @safe_formations(1).is_empty()
}

// The horizon of each formation that the season might open with.
pub fn Survey.opening_horizons(self) -> Horizons {
  claim is_true_at_dusk(@cave, @season, 1, result)

  @charts[@season.nights - 1].dusk
}
