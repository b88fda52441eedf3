// What the page says in a review.
import ./rules/history { History }
import ./rules/ledges { letter }
import ./rules/reply { notation }
import ./rules/review { Review }
import ./words { listed }

pub fn title(review: Review) -> Text {
  record = review.line(:played).record
  match review.first_break {
    none => if record.now().is_over() { "Never breakable" } else { "Safe so far" }
    some(0) => "Breakable from the start"
    some(step) => "It cracked on night {night_of(record, step)}"
  }
}

pub fn summary(review: Review) -> Text {
  record = review.line(:played).record
  cause = match review.first_break {
    none => "After every move, she had an answer to any run of raids."
    some(0) => "In cold water, no defense lasts against the right raids."
    some(step) => mistake(review, step)
  }

  step = review.missed_chance else return cause
  "{cause} The crab let its chance go on night {night_of(record, step)}, by {deed(record, step)}."
}

fn mistake(review: Review, step: Int) -> Text {
  record = review.line(:played).record
  position = record.positions[step]
  gaps = position.cave.gaps(position.formation)
  harm = if gaps.size() > 0 {
    "left {listed(gaps, "and")} out of reach"
  } else {
    "kept every egg in reach, but let the crab force one by night {review.line(:attack).record.now().night}"
  }

  "By {deed(record, step)}, she {harm}. She'd have stayed safe by {deed(review.line(:rescue).record, step)}."
}

pub fn caption(record: History, step: Int) -> Text {
  if step == 0 { "The opening" } else { "Night {night_of(record, step)}: {deed(record, step)}" }
}

// The move that led to a step.
fn deed(record: History, step: Int) -> Text {
  match record.moves[step - 1] {
    :raid(ledge) => "raiding {letter(ledge)}"
    :reply(slides) => "sliding {notation(record.positions[step - 1].formation, slides)}"
    :rest(ledge) => "resting the arm on {letter(ledge)}"
  }
}

fn night_of(record: History, step: Int) -> Int { record.positions[step - 1].night }
