// Looks back over a game for the moment when its defense first became breakable.
import ./history { History }
import ./safety { can_last }
import ./strategy { best_move }
import ./survey { Survey }

pub table LineKind | label: Str {
  played           | "As played"
  attack           | "Best attack"
  rescue           | "A safe way"
}

// One way that the game went or could have gone, and the step of it to look at first.
pub data Line { kind: LineKind, record: History, key_step: Int }

pub data Review { first_break: Int?, missed_chance: Int?, lines: List<Line> }

pub fn Review.new(solved: Survey, record: History) -> Review {
  broke = first_break(solved, record)
  missed = missed_chance(solved, record)

  // If the opening was breakable then she made no mistake, and the crab's is the one to look at.
  key_step = if broke == 0 { missed else 0 } else { broke else record.moves.size }
  var lines: List<Line> = [Line { kind: :played, record, key_step }]
  match broke {
    some(0) => lines.push(branch(solved, :attack, record.up_to(max(key_step - 1, 0))))
    some(step) => {
      lines.push(branch(solved, :attack, record.up_to(step)))
      lines.push(branch(solved, :rescue, record.up_to(step - 1)))
    }
    none => {}
  }

  Review { first_break: broke, missed_chance: missed, lines }
}

pub fn Review.line(self, kind: LineKind) -> Line {
  @lines.first_where(line => line.kind == kind) else panic("the review has no such line")
}

// The first step from which the crab could force an egg.
fn first_break(solved: Survey, record: History) -> Int? {
  claim every step, game in record.positions {
    if result is some(found) and step >= found {
      step > found or not can_last(game, game.season.nights)
    } else {
      can_last(game, game.season.nights)
    }
  }

  claim if result is some(found) { 0 <= found < record.positions.size }

  record.positions.find_where(game => not solved.is_safe(game))
}

// The first step at which the crab let a breakable defense become safe.
fn missed_chance(solved: Survey, record: History) -> Int? {
  broke = try first_break(solved, record)
  broke + (try record.positions[broke..].find_where(game => solved.is_safe(game)))
}

// Plays a game out with the best moves for both sides.
fn branch(solved: Survey, kind: LineKind, take record: History) -> Line {
  key_step = record.moves.size + 1
  while best_move(solved, record.now()) is some(move) { record.add(move) }
  Line { kind, record, key_step }
}
