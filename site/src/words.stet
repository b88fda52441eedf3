// What the page says about a position.
import ./modes { Mode, Mover }
import ./rules/draft { Draft }
import ./rules/game { Game }
import ./rules/ledges { Ledge, Ledges, letter }
import ./rules/reply { after }
import ./rules/strategy { winning_ledges }
import ./rules/survey { Survey }

// Gives "A", "A or B", or "A, B or C".
pub fn listed(set: Ledges, conjunction: Str) -> Text {
  var names = set.list().map(letter)
  last = names.pop() else return ""
  if names.is_empty() { last } else { "{names.join(", ")} {conjunction} {last}" }
}

pub table goal(mode: Mode) -> Str {
  :octopus => "Answer every raid until your eggs hatch."
  :crab    => "Find the run of raids that leaves an egg uncovered."
  :both    => "One of you raids, and the other guards the eggs."
  :watch   => "The page plays both sides perfectly."
}

pub fn headline(position: Game) -> Text {
  match position.phase {
    :prowling => "The crab is on the prowl"
    :raided(ledge) => "The crab raids {letter(ledge)}"
    :tiring => "An arm must rest"
    :hatched => "The eggs have hatched!"
    :robbed(ledge) => "The crab takes egg {letter(ledge)}"
  }
}

// Tells the person whose turn it is what to do.
pub fn instruction(plan: Draft, turn: Mover) -> Text {
  position = plan.game
  match position.phase {
    :prowling if turn == :page => "It's sizing up the bare ledges…"
    :raided(_) if turn == :page => "The mother is choosing her reply…"
    :tiring if turn == :page => "The mother is choosing which arm to spare…"
    :prowling => "Pick a bare ledge to raid. You win the egg if no arm is one link from it."
    :raided(ledge) => reply_instruction(plan, ledge)
    :tiring => "Pick the arm that you can best spare. It rests until the eggs hatch."
    :hatched => "She answered all {position.season.nights} raids, and not one egg was lost."
    :robbed(ledge) => "No active arm was within one link of {letter(ledge)}."
  }
}

fn reply_instruction(plan: Draft, raid: Ledge) -> Text {
  position = plan.game
  choices = listed(plan.invited(), "or")
  match plan.gesture {
    :holding(arm) if choices.is_empty() =>
      "The arm on {letter(plan.reply[arm])} is boxed in. Move a neighbor out of its way first."
    :holding(arm) => "Slide the arm on {letter(plan.reply[arm])} to {choices}."
    :too_far(arm) =>
      "Too far. That arm began the night on {letter(arm)}, and can go only one link from there."
    :taken(to) => "Two arms can't share {letter(to)}. Move the one that's there first."
    :asking_who(to) => "Which arm goes to {letter(to)}: {choices}?"
    :nobody_near(to) => "No arm that's still free to move is next to {letter(to)}."
    :idle if plan.is_ready() => gap_warning(position, after(position.formation, plan.reply))
    :idle => {
      near = position.formation.filter(arm => position.cave.is_in_reach(arm, raid))
      "Slide the arm on {listed(after(near, plan.reply), "or")} onto {letter(raid)}. Drag it, or tap the arm and then the ledge."
    }
  }
}

fn gap_warning(position: Game, formation: Ledges) -> Text {
  if position.night == position.season.nights {
    return "That's the last raid. Hold here, and the eggs hatch."
  }

  gaps = position.cave.gaps(formation)
  if gaps.size() == 0 and position.season.has_rest_after(position.night) {
    return "Every egg is within reach, but an arm must rest next. Shuffle the others, or hold here."
  }

  if gaps.size() == 0 {
    return "Every egg is within reach. Shuffle other arms one link, or hold here."
  }

  "That leaves {listed(gaps, "and")} out of reach. Other arms may still shuffle one link."
}

pub table Standing | label: Str {
  safe             | "Safe"
  answerable       | "A safe reply exists"
  breakable        | "Breakable"
  broken           | "Broken"
}

// During a raid the board shows a reply that may be a bad one, so the page mustn't just say "Safe".
pub fn standing(solved: Survey, position: Game) -> Standing {
  if not solved.is_safe(position) {
    return if position.is_over() { :broken } else { :breakable }
  }

  if position.phase is :raided(_) { :answerable } else { :safe }
}

pub fn outlook(solved: Survey, position: Game) -> Text {
  rests = position.formation.size() - position.season.arms_on(position.season.nights)
  despite = if rests == 0 {
    "and no more rests are due"
  } else {
    "even with {rests.with_noun("rest", "rests")} still to come"
  }

  match standing(solved, position) {
    :safe if position.is_over() => "The defense held for the whole season."
    :safe => "She can answer every raid that's left, {despite}."
    :answerable => "If she finds it she can keep every egg, {despite}."
    :breakable => "With the right raids, the crab takes an egg by night {solved.horizon(position) + 1}, whatever she does."
    :broken => "The defense gave way on night {position.night}."
  }
}

pub fn hint(solved: Survey, plan: Draft) -> Text {
  position = plan.game
  winners = listed(winning_ledges(solved, position), "or")
  match position.phase {
    :prowling if winners.is_empty() => "No raid forces an egg. Hope that she slips."
    :prowling => "A raid on {winners} leads to an egg."
    :tiring if winners.is_empty() => "No arm can safely be spared."
    :tiring => "It's safe to rest the arm on {winners}."
    _ if not plan.is_ready() => "Answer the raid, to see whether it holds."
    else => {
      next = position.then(:reply(plan.reply))
      if solved.is_safe(next) { return "Holding here is safe." }
      "Holding here lets the crab force an egg by night {solved.horizon(next) + 1}."
    }
  }
}

expect listed(ledges.ledges_named("ABD"), "or") == "A, B or D"
