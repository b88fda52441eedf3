// One position of a game. Every move on the page, a person's or its own, goes through `Game.play`.
import ./cave { Cave }
import ./ledges { Ledge, Ledges, max_ledges, no_ledges }
import ./reply { Reply, after, answers, is_answer, keep_still, redirected, shuffle_keeps_count }
import ./season { Night, Season, arm_count, rests_add_up, rests_use_up_arms }

// The crab is choosing, the mother must answer, she must rest an arm, or the game is over.
pub type Phase = prowling | raided(Ledge) | tiring | hatched | robbed(Ledge)
pub type Move = raid(Ledge) | reply(Reply) | rest(Ledge)
pub type IllegalMove {}

// Each arm's ledge, or none for an arm that's resting.
pub type Arms = [Ledge?; arm_count]

pub type Game {
  pub readonly cave: Cave,
  pub readonly season: Season,
  pub readonly night: Night,
  pub readonly phase: Phase,
  pub readonly arms: Arms,
  pub readonly formation: Ledges,
}
  // No two arms share a ledge.
  claim every i, a in @arms {
    every j, b in @arms { i == j or a is none or a != b }
  }
  // The formation is the ledges that the arms are on, and has as many as the schedule allows.
  claim every ledge in 0..max_ledges {
    @formation.has(ledge) == any arm in @arms { arm == ledge }
  }
  claim every ledge in 0..max_ledges {
    if @formation.has(ledge) { @cave.ledges.has(ledge) }
  }
  // The crab always has a bare ledge to raid.
  claim @cave.ledges.size() > arm_count
  claim 1 <= @night <= @season.nights and @formation.size() == @season.arms_on(@night)
  // An egg is lost only when no active arm can answer, and she's asked to answer only if one can.
  claim if @phase is :robbed(ledge) { @cave.gaps(@formation).has(ledge) }
  claim if @phase is :raided(ledge) {
    @cave.bare(@formation).has(ledge) and not @cave.gaps(@formation).has(ledge)
  }
  claim if @phase is :tiring { @season.has_rest_after(@night) and @formation.size() > 0 }
  claim if @phase is :hatched { @night == @season.nights }

pub fn Game.new(cave: Cave, season: Season, opening: Ledges) -> Game {
  require opening.size() == arm_count and opening.without(cave.ledges).first() is none
  require cave.ledges.size() > arm_count
  claim result.cave == cave and result.season == season and result.formation == opening
  claim result.is_opening()

  var arms: Arms = [none; arm_count], left = opening
  for i in 0..arm_count {
    invariant left.size() == arm_count - i
    invariant every ledge in 0..max_ledges {
      opening.has(ledge) == (left.has(ledge) or any arm in arms { arm == ledge })
    }

    invariant every j, a in arms {
      if a is some(ledge) {
        j < i and not left.has(ledge) and every k, b in arms { j == k or a != b }
      }
    }

    ledge = left.first() else panic("the opening has a ledge for each arm")
    arms[i] = ledge
    left = left.minus(ledge)
  }

  Game { cave, season, night: 1, phase: :prowling, arms, formation: opening }
}

pub spec fn Game.is_opening(self) -> Bool { @night == 1 and @phase == :prowling }

pub fn Game.is_over(self) -> Bool { @phase is :hatched | :robbed(_) }

pub fn Game.nights_survived(self) -> Night {
  if @phase is :tiring | :hatched { @night } else { @night - 1 }
}

pub fn Game.rests_to_come(self) -> Int {
  claim result == @season.rests_from(@night)

  proof rests_add_up(@season, @night)
  @formation.size() - @season.arms_on(@season.nights)
}

// The ledge that the crab is on.
pub fn Game.raided_ledge(self) -> Ledge? {
  match @phase {
    :raided(ledge) | :robbed(ledge) => ledge
    else => none
  }
}

pub spec fn is_legal(game: Game, move: Move) -> Bool {
  match move {
    :raid(ledge) => game.phase is :prowling and game.cave.bare(game.formation).has(ledge)
    :reply(reply) =>
      game.phase is :raided(ledge) and answers(game.cave, game.formation, ledge, reply)
    :rest(ledge) => game.phase is :tiring and game.formation.has(ledge)
  }
}

// Returns the position after a move.
pub fn Game.play(self, move: Move) -> Game fails IllegalMove {
  claim never panics
  claim terminates
  claim succeeds == is_legal(self, move)
  claim if succeeds { result.cave == @cave and result.season == @season }

  // A move does what it says.
  claim if succeeds {
    match move {
      :raid(ledge) =>
        result.raided_ledge() == ledge and result.formation == @formation and result.night == @night
      :reply(reply) => result.formation == after(@formation, reply)
      :rest(ledge) => result.formation == @formation.minus(ledge)
    }
  }

  // No night is skipped, and a rest is asked for exactly when it's due.
  claim if succeeds {
    if move is :reply(_) {
      result.nights_survived() == @night
        and (result.phase == :tiring) == @season.has_rest_after(@night)
    } else {
      result.nights_survived() == @nights_survived()
    }
  }

  // Only a raid puts the crab on a ledge, and only the last night's reply hatches the eggs.
  claim if succeeds {
    (result.raided_ledge() is not none) == (move is :raid(_))
      and (result.phase == :hatched) == (move is :reply(_) and @night == @season.nights)
  }

  // An active arm moves one link at most, and only in a reply. A resting arm never comes back.
  claim if succeeds {
    every i in 0..arm_count {
      match (@arms[i], result.arms[i]) {
        (some(from), some(to)) => from == to or move is :reply(_) and @cave.is_in_reach(from, to)
        (some(from), none) => move == :rest(from)
        (none, now) => now is none
      }
    }
  }

  match move {
    :raid(ledge) => @raid(ledge)
    :reply(reply) => @answer(reply)
    :rest(ledge) => @rest(ledge)
  }
}

// Whether a move is legal, and `next` is the position after it.
pub spec fn leads_to(game: Game, move: Move, next: Game) -> Bool {
  game.play(move) returns found and found == next
}

// Plays a move that the caller has proved to be legal.
pub fn Game.then(self, move: Move) -> Game {
  proved require is_legal(self, move)
  claim leads_to(self, move, result)

  @play(move) catch _ { panic("the move is illegal") }
}

fn Game.raid(self, ledge: Ledge) -> Game {
  if @phase is not :prowling or not @cave.bare(@formation).has(ledge) { fail IllegalMove {} }
  is_uncovered = @cave.gaps(@formation).has(ledge)
  Game { ..self, phase: if is_uncovered { :robbed(ledge) } else { :raided(ledge) } }
}

fn Game.answer(self, reply: Reply) -> Game {
  :raided(ledge) = @phase else fail IllegalMove {}
  if not is_answer(@cave, @formation, ledge, reply) { fail IllegalMove {} }
  (arms, formation) = (moved(@arms, reply), after(@formation, reply))
  proof shuffle_keeps_count(@cave, @formation, no_ledges, reply)
  proof rests_use_up_arms(@season, @night)

  if @night == @season.nights { return Game { ..self, arms, formation, phase: :hatched } }
  if @season.has_rest_after(@night) { return Game { ..self, arms, formation, phase: :tiring } }
  Game { ..self, arms, formation, night: @night + 1, phase: :prowling }
}

fn Game.rest(self, ledge: Ledge) -> Game {
  if @phase is not :tiring { fail IllegalMove {} }
  tired = @arms.find(some(ledge)) else fail IllegalMove {}
  var arms = @arms
  arms[tired] = none
  proof rests_use_up_arms(@season, @night)
  Game { ..self, arms, formation: @formation.minus(ledge), night: @night + 1, phase: :prowling }
}

// Where a reply takes each arm.
pub fn moved(arms: Arms, reply: Reply) -> Arms {
  claim every i, arm in arms {
    if arm is some(from) { result[i] == reply[from] } else { result[i] is none }
  }

  var ends: Arms = [none; arm_count]
  for i in 0..arm_count {
    if arms[i] is some(from) { ends[i] = reply[from] }
  }

  ends
}

// No egg is taken that some reply could have saved.
pub proof fn only_unanswerable_raids_succeed(game: Game, ledge: Ledge, reply: Reply) {
  require game.phase == :robbed(ledge)

  claim not answers(game.cave, game.formation, ledge, reply)
  claim every arm in game.arms {
    if arm is some(from) { not game.cave.is_in_reach(from, ledge) }
  }
}

// She's never asked for a reply that doesn't exist.
pub proof fn she_is_never_stuck(game: Game, raid: Ledge) {
  require game.phase == :raided(raid)

  claim any reply: Reply { answers(game.cave, game.formation, raid, reply) }

  prove every arm in 0..max_ledges {
    if game.formation.has(arm) and game.cave.is_in_reach(arm, raid) {
      answers(game.cave, game.formation, raid, redirected(keep_still, arm, raid))
    }
  }
}

// The most moves that a game can still take: a raid, a reply and a rest for each night.
pub spec fn Game.moves_left(self) -> Int {
  later = 3 * (@season.nights - @night)
  match @phase {
    :prowling => later + 3
    :raided(_) => later + 2
    :tiring => later + 1
    :hatched | :robbed(_) => 0
  }
}

pub proof fn every_game_ends(game: Game, move: Move) {
  claim if game.play(move) returns next { 0 <= next.moves_left() < game.moves_left() }
}
