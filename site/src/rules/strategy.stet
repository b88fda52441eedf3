// How the page plays. It always keeps the best horizon for its side. Among moves that tie, it picks
// the one that gives its opponent the most room to go wrong.
import ./game { Game, Move, is_legal, she_is_never_stuck }
import ./ledges { Ledge, Ledges, max_ledges, no_ledges }
import ./reply { Reply, answers, landing }
import ./safety {
  can_answer, can_go_on, can_hatch, can_hold, can_last, is_breakable_after, is_perfect,
  is_safe_after, lasting_after, no_move_gains_ground,
}
import ./shuffles { Shuffle, are_legal, miss_nothing, shuffles }
import ./survey { Survey }

part proofs/strategy

// Weighing a move's risk takes a search for each raid, so only so many are weighed.
const moves_to_weigh = 24

// Returns none when the game is over. `roll` picks among raids that are equally good.
pub fn best_move(survey: Survey, game: Game, roll: Size = 0) -> Move? {
  require survey.is_for(game)

  // Until the game is over, the page always has a move, and it's legal.
  claim never panics except ["deep recursion"]
  claim terminates
  claim if result is some(move) { is_legal(game, move) } else { game.is_over() }
  claim if result is some(move) { is_perfect(game, move) }

  // It never gives up a safe defense, and never lets a forced egg go.
  claim if result is some(move) {
    if can_hatch(game) { is_safe_after(game, move) } else { is_breakable_after(game, move) }
  }

  match game.phase {
    :prowling => :raid(best_raid(survey, game, roll))
    :raided(raid) => best_reply(survey, game, raid)
    :tiring => best_rest(survey, game)
    :hatched | :robbed(_) => none
  }
}

// The raids that lead to an egg, or the arms that it's safe to rest.
pub fn winning_ledges(survey: Survey, game: Game) -> Ledges {
  require survey.is_for(game)
  claim every ledge in 0..max_ledges {
    result.has(ledge)
      == (is_breakable_after(game, :raid(ledge)) or is_safe_after(game, :rest(ledge)))
  }

  var found = no_ledges
  for ledge in 0..max_ledges {
    invariant every done in 0..max_ledges {
      found.has(done)
        == (done < ledge
          and (is_breakable_after(game, :raid(done)) or is_safe_after(game, :rest(done))))
    }

    if is_winning(survey, game, ledge) { found = found.plus(ledge) }
  }

  found
}

fn is_winning(survey: Survey, game: Game, ledge: Ledge) -> Bool {
  proved require survey.is_for(game)
  claim result == (is_breakable_after(game, :raid(ledge)) or is_safe_after(game, :rest(ledge)))

  match game.phase {
    :prowling =>
      game.cave.bare(game.formation).has(ledge) and not survey.is_safe(game.then(:raid(ledge)))
    :tiring => game.formation.has(ledge) and survey.is_safe(game.then(:rest(ledge)))
    else => false
  }
}

fn best_reply(survey: Survey, game: Game, raid: Ledge) -> Move {
  proved require survey.is_for(game) and game.phase == :raided(raid)
  claim is_perfect(game, result)

  lasting_defenses(survey, game, replies_to(game, raid))
      .min_by(move => risk(survey, rested(survey, game.then(move))))
    else panic("a raid has an answer")
}

fn best_rest(survey: Survey, game: Game) -> Move {
  proved require survey.is_for(game) and game.phase is :tiring
  claim is_perfect(game, result)

  lasting_defenses(survey, game, rests(game)).min_by(move => risk(survey, game.then(move)))
    else panic("an arm is left to rest")
}

// The position once any rest that's due has been taken.
fn rested(survey: Survey, game: Game) -> Game {
  proved require survey.is_for(game)
  claim survey.is_for(result)

  if game.phase is :tiring { game.then(best_rest(survey, game)) } else { game }
}

// How many of the crab's next raids would be on a path to an egg.
fn risk(survey: Survey, game: Game) -> Int {
  proved require survey.is_for(game)

  winning_ledges(survey, game).size()
}

// The first few of her moves that give no ground.
fn lasting_defenses(survey: Survey, game: Game, moves: [Move]) -> List<Move> {
  proved require survey.is_for(game) and are_all_her_choices(game, moves)
  claim result.size > 0 and every move in result { is_perfect(game, move) }

  horizon = survey.horizon(game)
  proof some_defense_keeps_the_horizon(survey, game, moves)
  lasting = moves.filter(move => survey.horizon(game.then(move)) == horizon)
  lasting[..min(lasting.size, moves_to_weigh)]
}

// One reply for each formation that she can answer with.
fn replies_to(game: Game, raid: Ledge) -> List<Move> {
  proved require game.phase == :raided(raid)
  claim are_all_her_choices(game, result)

  all = shuffles(game)
  answering = all.filter(shuffle => shuffle.landing.has(raid))
  found = answering.map(shuffle => Move.reply(shuffle.reply))
  prove every shuffle in answering { is_legal(game, :reply(shuffle.reply)) }
  prove every shuffle in answering { found.has(:reply(shuffle.reply)) }
  proof replies_are_all_her_choices(game, raid, all, found)
  found
}

fn rests(game: Game) -> List<Move> {
  proved require game.phase is :tiring
  claim are_all_her_choices(game, result)

  found = game.formation.list().map(arm => Move.rest(arm))
  proof rests_are_all_her_choices(game, found)
  found
}

fn raids(game: Game) -> List<Ledge> {
  proved require game.phase is :prowling
  claim result.size > 0
  claim every ledge in 0..max_ledges { result.has(ledge) == is_legal(game, :raid(ledge)) }

  game.cave.bare(game.formation).list()
}

fn best_raid(survey: Survey, game: Game, roll: Size) -> Ledge {
  proved require survey.is_for(game) and game.phase is :prowling
  claim is_perfect(game, :raid(result))

  replies = shuffles(game)
  scored =
    quickest_raids(survey, game).map(raid => (raid, slides_needed(survey, game, raid, replies)))
  hardest = best_of(scored)
  hardest[roll % hardest.size].0
}

// The raids that give no ground.
fn quickest_raids(survey: Survey, game: Game) -> List<Ledge> {
  proved require survey.is_for(game) and game.phase is :prowling
  claim result.size > 0 and every raid in result { is_perfect(game, :raid(raid)) }

  (bare, horizon) = (raids(game), survey.horizon(game))
  proof some_raid_keeps_the_horizon(survey, game, bare)
  bare.filter(raid => survey.horizon(game.then(:raid(raid))) == horizon)
}

// The fewest arms that the mother must move to answer a raid without giving ground.
fn slides_needed(survey: Survey, game: Game, raid: Ledge, replies: [Shuffle]) -> Int {
  proved require survey.is_for(game) and is_legal(game, :raid(raid))
  proved require are_legal(game.cave, game.formation, replies)
  claim result <= game.formation.size()

  raided = game.then(:raid(raid))
  horizon = survey.horizon(raided)

  // A raid moves no arm, so the shuffles from before it still serve.
  prove every shuffle in replies {
    if shuffle.landing.has(raid) { is_legal(raided, :reply(shuffle.reply)) }
  }

  calmest = replies.first_where(
    shuffle => shuffle.landing.has(raid)
      and survey.horizon(raided.then(:reply(shuffle.reply))) == horizon
  )
  calmest?.slides else 0
}

// All the items that share the top score.
fn best_of(scored: [(Ledge, Int)]) -> List<(Ledge, Int)> {
  claim result.is_empty() == scored.is_empty()
  claim every item in result { scored.has(item) }

  top = scored.max_by(item => item.1) else return []
  scored.filter(item => item.1 == top.1)
}
