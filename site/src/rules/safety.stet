// What "safe" means. These definitions are never run: they go over every raid, every legal reply
// and every scheduled rest, and the solver is proved to agree with them.
import ./cave { Cave }
import ./game { Game, Move, leads_to }
import ./ledges { Ledge, Ledges, max_ledges, no_ledges }
import ./reply { Reply, answers, landing }
import ./season { Night, Season, arm_count }

// Whether the mother, starting a night in this formation, can answer every raid through night
// `last`.
pub spec fn can_hold(
  cave: Cave,
  season: Season,
  night: Night,
  formation: Ledges,
  last: Night,
) -> Bool {
  decreases (max(last - night, 0), 2)

  last < night or every raid in 0..max_ledges {
    if cave.bare(formation).has(raid) { can_answer(cave, season, night, formation, raid, last) }
  }
}

// The same, once the crab has chosen tonight's raid.
pub spec fn can_answer(
  cave: Cave,
  season: Season,
  night: Night,
  formation: Ledges,
  raid: Ledge,
  last: Night,
) -> Bool {
  decreases (max(last - night, 0), 1)

  any reply: Reply {
    answers(cave, formation, raid, reply)
      and can_go_on(cave, season, night, landing(formation, no_ledges, reply), last)
  }
}

// The same, once she has answered it. If a rest is due, she has to go on without one of her arms.
pub spec fn can_go_on(
  cave: Cave,
  season: Season,
  night: Night,
  formation: Ledges,
  last: Night,
) -> Bool {
  decreases (max(last - night, 0), 0)

  if last <= night { return true }
  if not season.has_rest_after(night) { return can_hold(cave, season, night + 1, formation, last) }
  any arm in 0..max_ledges {
    formation.has(arm) and can_hold(cave, season, night + 1, formation.minus(arm), last)
  }
}

// Whether the mother can still have all her eggs at the end of night `last`.
pub spec fn can_last(game: Game, last: Night) -> Bool {
  match game.phase {
    :prowling => can_hold(game.cave, game.season, game.night, game.formation, last)
    :raided(ledge) => last < game.night
      or can_answer(game.cave, game.season, game.night, game.formation, ledge, last)
    :tiring | :hatched => can_go_on(game.cave, game.season, game.night, game.formation, last)
    :robbed(_) => last < game.night
  }
}

// Whether she can keep every egg until they hatch.
pub spec fn can_hatch(game: Game) -> Bool { can_last(game, game.season.nights) }

// Whether there's any way to place her arms from which she can hold the whole season.
pub spec fn can_be_opened_safely(cave: Cave, season: Season) -> Bool {
  any opening: Ledges {
    cave.is_formation(opening, arm_count) and can_hold(cave, season, 1, opening, season.nights)
  }
}

// Whether the crab can force an egg by this night, and no sooner.
pub spec fn breaks_on(game: Game, night: Int) -> Bool {
  1 <= night <= game.season.nights
    and every last in 1..=game.season.nights { can_last(game, last) == (last < night) }
}

// Whether a move is legal, and leaves a position that's safe.
pub spec fn is_safe_after(game: Game, move: Move) -> Bool {
  game.play(move) returns next and can_hatch(next)
}

// Whether a move is legal, and leaves a position from which the crab can force an egg.
pub spec fn is_breakable_after(game: Game, move: Move) -> Bool {
  game.play(move) returns next and not can_hatch(next)
}

// Whether a move is legal and gives nothing away: she's sure of just the same nights as before.
pub spec fn is_perfect(game: Game, move: Move) -> Bool {
  game.play(move) returns next
    and every last in 1..=game.season.nights { can_last(next, last) == can_last(game, last) }
}

// Whoever trusts the word "safe" isn't let down: no raid takes an egg, or makes her any less safe.
pub proof fn no_raid_breaks_a_safe_position(game: Game, raid: Ledge) {
  require can_last(game, game.season.nights)

  claim if game.play(:raid(raid)) returns next {
    next.phase is not :robbed(_) and can_last(next, game.season.nights)
  }

  if game.phase is :prowling and game.cave.bare(game.formation).has(raid) {
    prove every reply: Reply {
      if answers(game.cave, game.formation, raid, reply) {
        not game.cave.gaps(game.formation).has(raid)
      }
    }
  }
}

// A side can only lose ground by its own move.
pub proof fn no_move_gains_ground(game: Game, move: Move, next: Game, last: Night) {
  require leads_to(game, move, next) and last <= game.season.nights

  claim if move is :raid(_) and can_last(game, last) { can_last(next, last) }
  claim if move is not :raid(_) and can_last(next, last) { can_last(game, last) }

  lasting_after(game, move, next, last)
}

// The game's moves are the very ones that these definitions go over.
pub proof fn lasting_after(game: Game, move: Move, next: Game, last: Night) {
  require leads_to(game, move, next) and last <= game.season.nights

  claim can_last(next, last) == match move {
    :raid(ledge) => last < game.night
      or can_answer(game.cave, game.season, game.night, game.formation, ledge, last)
    :reply(reply) =>
      can_go_on(game.cave, game.season, game.night, landing(game.formation, no_ledges, reply), last)
    :rest(arm) => can_hold(game.cave, game.season, game.night + 1, game.formation.minus(arm), last)
  }
}
