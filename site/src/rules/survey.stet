// The solver. It works back from the last night, and gives each formation its *horizon*: the last
// night that the mother is sure to get through from there, however the crab plays.
import ./cave { Cave }
import ./game { Game }
import ./ledges { Ledge, Ledges, max_ledges, no_ledges }
import ./search { best_answer }
import ./season { Night, Season }

// A horizon for each formation, at the formation's index.
type Horizons = List<Night>

// Dusk is before a night's raid. Dawn is after the reply, and before any rest.
type NightChart { dusk: Horizons, dawn: Horizons }

// The charts are in the order that they're worked out, so the last night's comes first.
pub type Survey { pub readonly cave: Cave, pub readonly season: Season, charts: List<NightChart> }

pub fn Survey.new(cave: Cave, season: Season) -> Survey {
  var charts = List<NightChart>()
  for done in 0..season.nights {
    night = season.nights - done
    dawn = if done == 0 {
      List.filled(cave.ledges.index() + 1, season.nights)
    } else {
      chart_dawn(cave, season, night, charts[done - 1].dusk)
    }

    charts.push(NightChart { dusk: chart_dusk(cave, season, night, dawn), dawn })
  }

  Survey { cave, season, charts }
}

fn chart_dawn(cave: Cave, season: Season, night: Night, next_dusk: [Night]) -> Horizons {
  if not season.has_rest_after(night) { return next_dusk }
  arms = season.arms_on(night)
  var horizons = Horizons()
  for index in 0..=cave.ledges.index() {
    formation = Ledges(u16(index))
    horizons.push(if formation.size() == arms { best_rest(formation, next_dusk) } else { 0 })
  }

  horizons
}

fn chart_dusk(cave: Cave, season: Season, night: Night, dawn: [Night]) -> Horizons {
  arms = season.arms_on(night)
  var horizons = Horizons()
  for index in 0..=cave.ledges.index() {
    formation = Ledges(u16(index))
    horizons.push(
      if formation.size() == arms { worst_raid(cave, season, night, formation, dawn) } else { 0 }
    )
  }

  horizons
}

// The mother rests whichever arm she can best spare.
fn best_rest(formation: Ledges, next_dusk: [Night]) -> Night {
  var best: Night = 0
  for arm in 0..max_ledges {
    if formation.has(arm) { best = max(best, next_dusk[formation.minus(arm).index()]) }
  }

  best
}

// The crab raids whichever ledge has the poorest answer.
fn worst_raid(cave: Cave, season: Season, night: Night, formation: Ledges, dawn: [Night]) -> Night {
  // Most formations have a gap, and need no search.
  if cave.gaps(formation).first() is not none { return night - 1 }
  var worst = season.nights
  for raid in 0..max_ledges {
    if cave.bare(formation).has(raid) { worst = best_answer(cave, formation, raid, dawn, worst) }
  }

  worst
}

// The last night that the mother is sure to get through, if both sides play perfectly from here.
pub fn Survey.horizon(self, game: Game) -> Night {
  require game.cave == @cave and game.season == @season

  chart = @charts[@season.nights - game.night]
  found = match game.phase {
    :prowling => chart.dusk[game.formation.index()]
    :raided(ledge) => best_answer(@cave, game.formation, ledge, chart.dawn, @season.nights)
    :tiring | :hatched => chart.dawn[game.formation.index()]
    :robbed(_) => 0
  }

  max(found, game.nights_survived())
}

pub fn Survey.is_safe(self, game: Game) -> Bool { @horizon(game) == @season.nights }

// Every formation that's safe to begin a night with.
pub fn Survey.safe_formations(self, night: Night) -> List<Ledges> {
  require 1 <= night <= @season.nights

  dusk = @charts[@season.nights - night].dusk
  @cave.formations(@season.arms_on(night))
    .filter(formation => dusk[formation.index()] == @season.nights)
}
