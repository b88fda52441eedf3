import ../levels { Level, Water }
import ../venue { Venue }
import ./game { Game, Move }
import ./history { History }
import ./ledges { ledge_named }
import ./reply { Reply, keep_still }

pub fn start_of(level: Level, water: Water) -> Game { Venue.level(level).start(water) }

// Reads a reply such as "AB CA", in which the arm on A goes to B and the one on C goes to A.
pub fn slides(pairs: Str) -> Reply {
  var found = keep_still
  for pair in pairs.words() { found[ledge_named(pair[0])] = ledge_named(pair[1]) }
  found
}

// Reads a move: "!C" raids C, "-C" rests the arm on C, and anything else is a reply.
pub fn move_named(name: Str) -> Move {
  match name[0] {
    '!' => :raid(ledge_named(name[1]))
    '-' => :rest(ledge_named(name[1]))
    else => :reply(slides(name))
  }
}

// Plays moves such as "!C, BC AB, -B".
pub fn played(start: Game, moves: Str) -> Game {
  var position = start
  for name in moves.split(',') { position = position.play(move_named(name.trim())) }
  position
}

// The same, keeping every position on the way.
pub fn recorded(start: Game, moves: Str) -> History {
  var record = History(start)
  for name in moves.split(',') { record.add(move_named(name.trim())) }
  record
}
