// Looks back over a game for the moment when its defense first became breakable.
import ./game { Move, every_game_ends }
import ./history { History }
import ./safety {
  breaks_on, can_be_opened_safely, can_hatch, can_last, is_perfect, is_safe_after,
  no_move_gains_ground,
}
import ./season { Night }
import ./strategy { best_move }
import ./survey { Survey }

part proofs/review

pub table LineKind | label: Str {
  played           | "As played"
  attack           | "Best attack"
  rescue           | "A safe way"
}

// One way that the game went or could have gone, and the step of it to look at first.
pub data Line { kind: LineKind, record: History, key_step: Int }

// A move of hers that made a safe defense breakable: the step that it led to, the night by which
// the crab could then force an egg, and a move that would have been safe.
pub data Slip { step: Int, deadline: Night, safe_move: Move }

// A defense is breakable from its opening, or else it becomes so by a slip.
pub type Break = opening | slip(Slip)

pub type Review {
  // Whether any opening is safe for this season, which needn't be the one that was played.
  pub readonly has_safe_opening: Bool,
  pub readonly first_break: Break?,
  pub readonly missed_chance: Int?,
  pub readonly last_slip: Slip?,
  pub readonly lines: List<Line>,
}

pub fn Review.new(solved: Survey, record: History) -> Review {
  require solved.is_for(record.now())
  claim never panics except ["deep recursion"]
  claim terminates

  claim result.has_safe_opening == can_be_opened_safely(solved.cave, solved.season)

  // The turning point is the first position that isn't safe.
  claim is_first_break(record, result.turning_point())
  claim if result.first_break is some(:slip(slip)) { is_slip(record, slip) }
  claim is_missed_chance(record, result.turning_point(), result.missed_chance)

  // If she was let off and still lost an egg, it also finds the slip that she never recovered from.
  claim (result.last_slip is not none)
    == (record.now().phase is :robbed(_) and result.missed_chance is not none)
  claim if result.last_slip is some(slip) { is_last_slip(record, slip) }

  // It opens on her mistake, or if she made none on the crab's. With no mistake at all, it opens on
  // the last move of a safe game, and the opening of a breakable one.
  claim result.lines.first() == Line {
    kind: :played,
    record,
    key_step: match (result.turning_point(), result.missed_chance) {
      (none, _) => record.moves.size
      (some(0), some(step)) => step
      (some(step), _) => step
    },
  }

  // The attack begins where the crab got its chance or let it go. The safe way replaces her
  // mistake.
  claim match result.turning_point() {
    none => result.lines.size == 1
    some(0) => result.lines.size == 2
      and is_attack(record, result.lines[1], (result.missed_chance else 1) - 1)
    some(step) => result.lines.size == 3
      and is_attack(record, result.lines[1], step)
      and is_rescue(record, result.lines[2], step - 1)
  }

  // Every line is from the same opening, and none opens on a step that it doesn't have.
  claim every line in result.lines {
    line.record.positions[0] == record.positions[0] and 0 <= line.key_step <= line.record.moves.size
  }

  // She isn't blamed for the crab's move, nor the crab for hers.
  claim if result.first_break is some(:slip(slip)) { record.moves[slip.step - 1] is not :raid(_) }
  claim if result.last_slip is some(slip) { record.moves[slip.step - 1] is not :raid(_) }
  claim if result.missed_chance is some(step) { record.moves[step - 1] is :raid(_) }

  broke = first_break(solved, record)
  missed = missed_chance(solved, record, broke)
  proof only_mistakes_turn_a_game(record)
  slip = if record.now().phase is :robbed(_) and missed is not none {
    last_slip(solved, record)
  } else {
    none
  }

  // If the opening was breakable then she made no mistake, and the crab's is the one to look at.
  key_step = if broke == 0 { missed else 0 } else { broke else record.moves.size }
  var lines: List<Line> = [Line { kind: :played, record, key_step }]
  found: Break? = match broke {
    some(0) => {
      lines.push(branch(solved, :attack, record, max(key_step - 1, 0)))
      :opening
    }
    some(step) => {
      lines.push(branch(solved, :attack, record, step))
      rescue = branch(solved, :rescue, record, step - 1)
      safe_move = rescue.record.moves[step - 1]
      lines.push(rescue)
      :slip(slip_at(solved, record, step, safe_move))
    }
    none => none
  }

  Review {
    has_safe_opening: solved.has_safe_opening(),
    first_break: found,
    missed_chance: missed,
    last_slip: slip,
    lines,
  }
}

// The step of the first break.
pub fn Review.turning_point(self) -> Int? {
  match try @first_break {
    :opening => 0
    :slip(slip) => slip.step
  }
}

// Whether this step is breakable and all before it are safe. None says that they're all safe.
pub spec fn is_first_break(record: History, found: Int?) -> Bool {
  end = found else record.positions.size
  (found is none or 0 <= end < record.positions.size and not can_hatch(record.positions[end]))
    and every step in 0..end { can_hatch(record.positions[step]) }
}

// Whether this is the first safe step after the break. None says that there's no such step.
pub spec fn is_missed_chance(record: History, broke: Int?, found: Int?) -> Bool {
  start = broke else return found is none
  end = found else record.positions.size
  0 <= start
    and (found is none or start < end < record.positions.size and can_hatch(record.positions[end]))
    and every step in start..end { not can_hatch(record.positions[step]) }
}

// Whether the defense was safe just before this slip, and its deadline and safe move are true ones.
pub spec fn is_slip(record: History, slip: Slip) -> Bool {
  0 < slip.step < record.positions.size
    and can_hatch(record.positions[slip.step - 1])
    and breaks_on(record.positions[slip.step], slip.deadline)
    and is_safe_after(record.positions[slip.step - 1], slip.safe_move)
}

// Whether this is a slip, and the defense was never safe after it.
pub spec fn is_last_slip(record: History, slip: Slip) -> Bool {
  is_slip(record, slip)
    and every step in slip.step..record.positions.size { not can_hatch(record.positions[step]) }
}

// Whether a line follows the game as far as a step, opens on the move after that, and goes on with
// perfect moves by both sides.
pub spec fn branches_at(record: History, line: Line, fork: Int) -> Bool {
  0 <= fork <= record.moves.size
    and fork < line.record.moves.size
    and line.key_step == fork + 1
    and (every step in 0..=fork { line.record.positions[step] == record.positions[step] })
    and (every step in 0..fork { line.record.moves[step] == record.moves[step] })
    and every step in fork..line.record.moves.size {
      is_perfect(line.record.positions[step], line.record.moves[step])
    }
}

// An attack takes an egg, on the first night that she wasn't sure of.
pub spec fn is_attack(record: History, line: Line, fork: Int) -> Bool {
  end = line.record.now()
  line.kind == :attack
    and branches_at(record, line, fork)
    and end.phase is :robbed(_)
    and breaks_on(record.positions[fork], end.night)
}

// A safe way is safe at every step from the fork, and hatches the eggs.
pub spec fn is_rescue(record: History, line: Line, fork: Int) -> Bool {
  line.kind == :rescue
    and branches_at(record, line, fork)
    and line.record.now().phase == :hatched
    and every step in fork..line.record.positions.size { can_hatch(line.record.positions[step]) }
}

pub fn Review.line(self, kind: LineKind) -> Line {
  claim result.kind == kind and @lines.has(result)

  @lines.first_where(line => line.kind == kind) else panic("the review has no such line")
}

// The first step from which the crab could force an egg.
fn first_break(solved: Survey, record: History) -> Int? {
  proved require solved.is_for(record.now())
  claim is_first_break(record, result)

  record.positions.find_where(game => not solved.is_safe(game))
}

// The first step at which the crab let a breakable defense become safe.
fn missed_chance(solved: Survey, record: History, broke: Int?) -> Int? {
  proved require solved.is_for(record.now()) and is_first_break(record, broke)
  claim is_missed_chance(record, broke, result)

  start = try broke
  start + (try record.positions[start..].find_where(game => solved.is_safe(game)))
}

// The move that left the last safe position of a lost game, if it had a safe position.
fn last_slip(solved: Survey, record: History) -> Slip? {
  proved require solved.is_for(record.now()) and not can_hatch(record.now())
  claim if result is some(slip) { is_last_slip(record, slip) }
  claim if result is none {
    every game in record.positions { not can_hatch(game) }
  }

  safe = try record.positions.find_last_where(game => solved.is_safe(game))
  safe_move = best_move(solved, record.positions[safe]) else panic("the game went on")
  slip_at(solved, record, safe + 1, safe_move)
}

fn slip_at(solved: Survey, record: History, step: Int, safe_move: Move) -> Slip {
  proved require solved.is_for(record.now()) and 0 < step < record.positions.size
  proved require can_hatch(record.positions[step - 1]) and not can_hatch(record.positions[step])
  proved require is_safe_after(record.positions[step - 1], safe_move)
  claim result.step == step and is_slip(record, result)

  Slip {
    step,
    deadline: solved.deadline(record.positions[step]) else panic("it's breakable"),
    safe_move,
  }
}

// Plays a game out from one of its steps, with the best moves for both sides.
fn branch(solved: Survey, kind: LineKind, record: History, fork: Int) -> Line {
  proved require solved.is_for(record.now())
  proved require 0 <= fork <= record.moves.size and not record.positions[fork].is_over()
  claim if kind == :attack and not can_hatch(record.positions[fork]) {
    is_attack(record, result, fork)
  }

  claim if kind == :rescue and can_hatch(record.positions[fork]) { is_rescue(record, result, fork) }

  line = played_out(solved, record.up_to(fork))
  prove line.positions[fork] == record.positions[fork]
  prove can_hatch(line.now()) == can_hatch(line.positions[fork])
  Line { kind, record: line, key_step: fork + 1 }
}

fn played_out(solved: Survey, start: History) -> History {
  proved require solved.is_for(start.now())
  claim never panics except ["deep recursion"]
  claim terminates
  claim result.continues(start)
    and result.now().is_over()
    and is_perfect_from(result, start.moves.size)

  var record = start
  while best_move(solved, record.now()) is some(move) {
    decreases record.now().moves_left()
    invariant record.continues(start) and solved.is_for(record.now())
    invariant is_perfect_from(record, start.moves.size)

    proof every_game_ends(record.now(), move)
    record.add(move)
  }

  record
}
