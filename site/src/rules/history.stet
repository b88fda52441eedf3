import ./game { Game, Move }

// A game from its opening. Step 0 is the opening, and step n is the position after n moves.
pub type History { pub readonly positions: List<Game>, pub readonly moves: List<Move> }
  claim @positions.size == @moves.size + 1

pub fn History.new(opening: Game) -> History { History { positions: [opening], moves: [] } }

pub fn History.now(self) -> Game { @positions[@moves.size] }

// The move has to be legal.
pub fn History.add(edit self, move: Move) {
  next = @now().then(move)
  @positions.push(next)
  @moves.push(move)
}

pub fn History.up_to(self, step: Int) -> History {
  require 0 <= step <= @moves.size

  History { positions: @positions[..step + 1], moves: @moves[..step] }
}
