import ./game { Game, Move, is_legal, leads_to }

// A game from its opening. Step 0 is the opening, and step n is the position after n moves.
pub type History { pub readonly positions: List<Game>, pub readonly moves: List<Move> }
  claim @positions.size == @moves.size + 1
  claim @positions[0].is_opening()
  // Each move was legal, and the next position is the one that it leads to.
  claim every step, move in @moves { leads_to(@positions[step], move, @positions[step + 1]) }
  claim every game in @positions {
    game.cave == @positions[0].cave and game.season == @positions[0].season
  }

pub fn History.new(opening: Game) -> History {
  proved require opening.is_opening()
  claim result.positions == [opening]

  History { positions: [opening], moves: [] }
}

pub fn History.now(self) -> Game {
  claim result == @positions.last()

  @positions[@moves.size]
}

pub fn History.add(edit self, move: Move) {
  proved require is_legal(@now(), move)
  claim @moves == old @moves + [move] and @continues(old self)

  next = @now().then(move)
  @positions.push(next)
  @moves.push(move)
}

pub fn History.up_to(self, step: Int) -> History {
  require 0 <= step <= @moves.size
  claim result.moves.size == step and @continues(result)

  History { positions: @positions[..step + 1], moves: @moves[..step] }
}

// How many moves two games have in common, before they part.
pub fn History.moves_shared_with(self, other: History) -> Size {
  claim result <= @moves.size and result <= other.moves.size
  claim every step in 0..result { @moves[step] == other.moves[step] }
  claim result == @moves.size or result == other.moves.size or @moves[result] != other.moves[result]

  most = min(@moves.size, other.moves.size)
  for step in 0..most {
    if @moves[step] != other.moves[step] { return step }
  }

  most
}

// Whether this is the same game as an earlier one, perhaps with more moves.
pub spec fn History.continues(self, earlier: History) -> Bool {
  earlier.positions.is_prefix_of(@positions) and earlier.moves.is_prefix_of(@moves)
}

// Nobody who steps through a game sees an arm jump or come back from its rest, or play go on after
// the end.
pub proof fn a_replay_keeps_the_rules(record: History, step: Size) {
  require step < record.moves.size

  claim not record.positions[step].is_over()
  claim every i, arm in record.positions[step + 1].arms {
    if arm is some(to) {
      record.positions[step].arms[i] is some(from) and record.now().cave.is_in_reach(from, to)
    }
  }
}
