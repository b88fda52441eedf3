import random
import ../levels { Level, Water }
import ./helpers { move_named, played, start_of }

fn all_moves(game: Game) -> List<Move> {
  match game.phase {
    :prowling => raids(game).map(raid => Move.raid(raid))
    :raided(raid) =>
      shuffles(game).filter(it => it.landing.has(raid)).map(it => Move.reply(it.reply))
    :tiring => game.formation.list().map(arm => Move.rest(arm))
    else => []
  }
}

test "wherever random play leads, the page's move keeps the proved horizon" {
  set_time_limit(120s)
  start = start_of(each(Level.nursery, Level.hollow, Level.stair), each(Water.all))
  solved = Survey(start.cave, start.season)
  var rng = random.new(8)
  for _ in 0..12 {
    var position = start
    while best_move(solved, position, roll: rng.below(16)) is some(best) {
      expect solved.horizon(position.play(best)) == solved.horizon(position)
      moves = all_moves(position)
      position = position.play(if rng.below(2) == 0 { best } else { moves[rng.below(moves.size)] })
    }

    expect position.is_over()
  }
}

test "against itself, the page hatches each warm season and takes an egg in each cold one" {
  set_time_limit(120s)
  water = each(Water.all)
  var position = start_of(each(Level.all), water)
  solved = Survey(position.cave, position.season)
  while best_move(solved, position) is some(best) { position = position.play(best) }
  expect position.night == position.season.nights
  expect (position.phase == :hatched) == (water == :warm)
}

test "the mother moves no more arms than she needs to, and the crab takes an open egg" {
  start = start_of(:nursery, :warm)
  solved = Survey(start.cave, start.season)
  expect best_move(solved, played(start, "!D")) == move_named("CD")
  expect best_move(solved, played(start, "!D, CD, !C, DC, -J, !J")) == move_named("IJ")
  expect best_move(solved, played(start, "!D, CD, !G, FG, -B")) == move_named("!B")
}

test "of the arms that she can spare, she rests one that leaves the crab fewest ways to win" {
  set_time_limit(120s)
  var choices_that_mattered = 0
  for level in [Level.nursery, Level.hollow, Level.stair] {
    var position = start_of(level, :cold)
    solved = Survey(position.cave, position.season)
    while best_move(solved, position) is some(best) {
      if best is :rest(_) {
        ways = all_moves(position)
          .map(move => position.play(move))
          .filter(next => solved.horizon(next) == solved.horizon(position))
          .map(next => winning_ledges(solved, next).size())
        expect winning_ledges(solved, position.play(best)).size() == ways.min()
        if ways.min() != ways.max() { choices_that_mattered += 1 }
      }

      position = position.play(best)
    }
  }

  expect choices_that_mattered > 0
}
