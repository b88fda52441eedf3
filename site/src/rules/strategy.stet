// How the page plays. It always keeps the best horizon for its side. Among moves that tie, it picks
// the one that gives its opponent the most room to go wrong.
import ./game { Game, Move }
import ./ledges { Ledge, Ledges, no_ledges }
import ./shuffles { Shuffle, shuffles }
import ./survey { Survey }

// Weighing a move's risk takes a search for each raid, so only so many are weighed.
const moves_to_weigh = 24

// Returns none when the game is over. `roll` picks among raids that are equally good.
pub fn best_move(survey: Survey, game: Game, roll: Size = 0) -> Move? {
  match game.phase {
    :prowling => :raid(best_raid(survey, game, roll))
    :raided(raid) => {
      answers = shuffles(game).filter(shuffle => shuffle.landing.has(raid))
      best_defense(survey, game, answers.map(shuffle => Move.reply(shuffle.reply)))
    }
    :tiring => best_defense(survey, game, game.formation.list().map(arm => Move.rest(arm)))
    :hatched | :robbed(_) => none
  }
}

// The raids that lead to an egg, or the arms that it's safe to rest.
pub fn winning_ledges(survey: Survey, game: Game) -> Ledges {
  match game.phase {
    :prowling =>
      game.cave.bare(game.formation).filter(raid => not survey.is_safe(game.then(:raid(raid))))
    :tiring => game.formation.filter(arm => survey.is_safe(game.then(:rest(arm))))
    else => no_ledges
  }
}

fn best_defense(survey: Survey, game: Game, moves: [Move]) -> Move? {
  lasting = best_of(moves, move => survey.horizon(game.then(move)))
  lasting[..min(lasting.size, moves_to_weigh)].min_by(move => risk(survey, game.then(move)))
}

// How many of the crab's next raids would be on a path to an egg.
fn risk(survey: Survey, game: Game) -> Int {
  match game.phase {
    :prowling => winning_ledges(survey, game).size()
    :tiring => risk(survey, game.then(best_move(survey, game) else panic("an arm is left to rest")))
    else => 0
  }
}

fn raids(game: Game) -> List<Ledge> { game.cave.bare(game.formation).list() }

fn best_raid(survey: Survey, game: Game, roll: Size) -> Ledge {
  quickest = best_of(raids(game), raid => -survey.horizon(game.then(:raid(raid))))
  replies = shuffles(game)
  hardest = best_of(quickest, raid => slides_needed(survey, game, raid, replies))
  hardest[roll % hardest.size]
}

// The fewest arms that the mother must move to answer a raid without giving ground.
fn slides_needed(survey: Survey, game: Game, raid: Ledge, replies: [Shuffle]) -> Int {
  raided = game.then(:raid(raid))
  horizon = survey.horizon(raided)
  calmest = replies.first_where(
    shuffle => shuffle.landing.has(raid)
      and survey.horizon(raided.then(:reply(shuffle.reply))) == horizon
  )
  calmest?.slides else 0
}

// All the items that share the top score.
fn best_of<T: Copy>(items: [T], score: fn(T) -> Int) -> List<T> {
  top = items.map(score).max() else return []
  items.filter(item => score(item) == top)
}
