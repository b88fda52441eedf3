// What the page says in a review.
import ./rules/game { Game, Move }
import ./rules/history { History }
import ./rules/ledges { letter }
import ./rules/reply { notation }
import ./rules/review { Review, Slip }
import ./words { listed }

pub fn title(review: Review) -> Text {
  record = review.line(:played).record
  match review.first_break {
    none => if record.now().is_over() { "Never breakable" } else { "Safe so far" }
    some(:opening) => "Breakable from the start"
    some(:slip(slip)) => "It cracked on night {night_of(record, slip.step)}"
  }
}

pub fn summary(review: Review) -> Text {
  record = review.line(:played).record
  var text = match review.first_break {
    none => "After every move, she had an answer to any run of raids."
    some(:opening) if review.has_safe_opening =>
      "In cold water, this opening doesn't last against the right raids."
    some(:opening) => "In cold water, no defense lasts against the right raids."
    some(:slip(slip)) => "By {mistake(record, slip)}"
  }

  if review.missed_chance is some(step) {
    text += " The crab let its chance go on night {night_of(record, step)}, by {deed(record, step)}."
  }

  if review.last_slip is some(slip) {
    night = night_of(record, slip.step)
    text += " What decided it came later: on night {night}, by {mistake(record, slip)}"
  }

  text
}

// Follows the word "by".
fn mistake(record: History, slip: Slip) -> Text {
  (before, position) = (record.positions[slip.step - 1], record.positions[slip.step])
  gaps = position.cave.gaps(position.formation)
  harm = if gaps.size() > 0 {
    "left {listed(gaps, "and")} out of reach"
  } else {
    "kept every egg in reach, but let the crab force one by night {slip.deadline}"
  }

  "{deed(record, slip.step)}, she {harm}. She'd have stayed safe by {doing(before, slip.safe_move)}."
}

pub fn caption(record: History, step: Int) -> Text {
  if step == 0 { "The opening" } else { "Night {night_of(record, step)}: {deed(record, step)}" }
}

// The move that led to a step.
fn deed(record: History, step: Int) -> Text {
  doing(record.positions[step - 1], record.moves[step - 1])
}

fn doing(position: Game, move: Move) -> Text {
  match move {
    :raid(ledge) => "raiding {letter(ledge)}"
    :reply(slides) => "sliding {notation(position.formation, slides)}"
    :rest(ledge) => "resting the arm on {letter(ledge)}"
  }
}

fn night_of(record: History, step: Int) -> Int { record.positions[step - 1].night }
