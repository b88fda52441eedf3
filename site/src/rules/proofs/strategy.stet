part of strategy

// These are legal moves of hers, and whichever night she can last to, one of them gets her there.
spec fn are_all_her_choices(game: Game, moves: [Move]) -> Bool {
  moves.size > 0
    and (every move in moves { move is not :raid(_) and is_legal(game, move) })
    and every last in 0..=game.season.nights {
      if can_last(game, last) {
        any move in moves { can_last(game.then(move), last) }
      }
    }
}

proof fn replies_are_all_her_choices(game: Game, raid: Ledge, all: [Shuffle], moves: [Move]) {
  require game.phase == :raided(raid) and every move in moves { is_legal(game, move) }
  require are_legal(game.cave, game.formation, all) and miss_nothing(game.cave, game.formation, all)
  require every shuffle in all {
    if shuffle.landing.has(raid) { moves.has(:reply(shuffle.reply)) }
  }

  claim are_all_her_choices(game, moves)

  she_is_never_stuck(game, raid)
  prove every reply: Reply {
    if answers(game.cave, game.formation, raid, reply) {
      any move in moves {
        game.then(move).formation == landing(game.formation, no_ledges, reply)
      }
    }
  } by {
    prove landing(game.formation, no_ledges, reply).has(raid)
    prove every shuffle in all {
      if shuffle.landing.has(raid) {
        game.then(:reply(shuffle.reply)).formation == shuffle.landing
      }
    }
  }

  prove moves.size > 0
  prove every last in 0..=game.season.nights {
    every move in moves {
      can_last(game.then(move), last)
        == can_go_on(game.cave, game.season, game.night, game.then(move).formation, last)
    }
  } by {
    lasting_after(game, move, game.then(move), last)
  }
}

proof fn rests_are_all_her_choices(game: Game, moves: [Move]) {
  require game.phase is :tiring and every move in moves { is_legal(game, move) }
  require every arm in 0..max_ledges {
    if game.formation.has(arm) { moves.has(:rest(arm)) }
  }

  claim are_all_her_choices(game, moves)

  prove game.formation.first() is some(arm) and moves.has(:rest(arm))
  prove every last in 0..=game.season.nights {
    if can_last(game, last) {
      any move in moves { can_last(game.then(move), last) }
    }
  } by {
    if last <= game.night {
      prove can_last(game.then(moves[0]), last)
    } else {
      prove every arm in 0..max_ledges {
        if game.formation.has(arm)
            and can_hold(game.cave, game.season, game.night + 1, game.formation.minus(arm), last) {
          moves.has(:rest(arm)) and can_last(game.then(:rest(arm)), last)
        }
      } by {
        lasting_after(game, :rest(arm), game.then(:rest(arm)), last)
      }
    }
  }
}

// A move can't shift the horizon in its own side's favor, and is perfect if it doesn't shift it.
proof fn horizon_after(survey: Survey, game: Game, move: Move) {
  require survey.is_for(game) and is_legal(game, move)

  claim if move is :raid(_) {
    survey.horizon(game.then(move)) >= survey.horizon(game)
  } else {
    survey.horizon(game.then(move)) <= survey.horizon(game)
  }

  claim is_perfect(game, move) == (survey.horizon(game.then(move)) == survey.horizon(game))

  next = game.then(move)
  no_move_gains_ground(game, move, next, survey.horizon(game))
  no_move_gains_ground(game, move, next, survey.horizon(next))
}

proof fn some_defense_keeps_the_horizon(survey: Survey, game: Game, moves: [Move]) {
  require survey.is_for(game) and are_all_her_choices(game, moves)

  claim any move in moves { survey.horizon(game.then(move)) == survey.horizon(game) }

  horizon = survey.horizon(game)
  horizon_after(survey, game, moves[0])
  if horizon > 0 {
    prove can_last(game, horizon)
    prove every move in moves {
      if can_last(game.then(move), horizon) { survey.horizon(game.then(move)) == horizon }
    } by {
      horizon_after(survey, game, move)
    }
  }
}

proof fn some_raid_keeps_the_horizon(survey: Survey, game: Game, bare: [Ledge]) {
  require survey.is_for(game) and game.phase is :prowling and bare.size > 0
  require every ledge in 0..max_ledges { bare.has(ledge) == is_legal(game, :raid(ledge)) }

  claim any raid in bare {
    survey.horizon(game.then(:raid(raid))) == survey.horizon(game)
  }

  horizon = survey.horizon(game)
  horizon_after(survey, game, :raid(bare[0]))
  if horizon < game.season.nights {
    prove not can_last(game, horizon + 1)
    prove every raid in 0..max_ledges {
      if game.cave.bare(game.formation).has(raid)
          and not can_answer(
            game.cave,
            game.season,
            game.night,
            game.formation,
            raid,
            horizon + 1,
          ) {
        bare.has(raid) and survey.horizon(game.then(:raid(raid))) == horizon
      }
    } by {
      horizon_after(survey, game, :raid(raid))
      lasting_after(game, :raid(raid), game.then(:raid(raid)), horizon + 1)
    }
  }
}
