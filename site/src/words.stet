// What the page says about a position.
import ./modes { Mode, Mover }
import ./pearls { Reward }
import ./rules/draft { Draft }
import ./rules/game { Game, is_legal }
import ./rules/ledges { Ledge, Ledges, letter, max_ledges, no_ledges }
import ./rules/reply { after }
import ./rules/safety {
  breaks_on, can_hatch, is_breakable_after, is_safe_after, no_raid_breaks_a_safe_position,
}
import ./rules/season { Night }
import ./rules/strategy { winning_ledges }
import ./rules/survey { Survey }

// Gives "A", "A or B", or "A, B or C".
pub fn listed(set: Ledges, conjunction: Str) -> Text {
  var names = set.list().map(letter)
  last = names.pop() else return ""
  if names.is_empty() { last } else { "{names.join(", ")} {conjunction} {last}" }
}

pub fn nights(count: Int) -> Text { count.with_noun("night", "nights") }

// Follows the word "every".
pub fn stint(rest_every: Int) -> Text {
  if rest_every == 1 { "night" } else { "{rest_every} nights" }
}

pub table goal(mode: Mode) -> Str {
  :octopus => "Answer every raid until your eggs hatch."
  :crab    => "Find the run of raids that leaves an egg uncovered."
  :both    => "One of you raids, and the other guards the eggs."
  :watch   => "The page plays both sides perfectly."
}

pub fn headline(position: Game) -> Text {
  match position.phase {
    :prowling => "The crab is on the prowl"
    :raided(ledge) => "The crab raids {letter(ledge)}"
    :tiring => "An arm must rest"
    :hatched => "The eggs have hatched!"
    :robbed(ledge) => "The crab takes egg {letter(ledge)}"
  }
}

// Tells the person whose turn it is what to do.
pub fn instruction(plan: Draft, turn: Mover) -> Text {
  position = plan.game
  match position.phase {
    :prowling if turn == :page => "It's sizing up the bare ledges…"
    :raided(_) if turn == :page => "The mother is choosing her reply…"
    :tiring if turn == :page => "The mother is choosing which arm to spare…"
    :prowling => "Pick a bare ledge to raid. You win the egg if no arm is one link from it."
    :raided(ledge) => reply_instruction(plan, ledge)
    :tiring => "Pick the arm that you can best spare. It rests until the eggs hatch."
    :hatched if position.season.nights == 1 =>
      "She answered the only raid, and not one egg was lost."
    :hatched => "She answered all {position.season.nights} raids, and not one egg was lost."
    :robbed(ledge) => "No active arm was within one link of {letter(ledge)}."
  }
}

fn reply_instruction(plan: Draft, raid: Ledge) -> Text {
  position = plan.game
  choices = listed(plan.invited(), "or")
  match plan.gesture {
    :holding(arm) if choices.is_empty() =>
      "The arm on {letter(plan.reply[arm])} is boxed in. Move a neighbor out of its way first."
    :holding(arm) => "Slide the arm on {letter(plan.reply[arm])} to {choices}."
    :too_far(arm) =>
      "Too far. That arm began the night on {letter(arm)}, and can go only one link from there."
    :no_row(arm, to) =>
      "Too far. No row of arms leads from {letter(plan.reply[arm])} to {letter(to)}."
    :held_up(_, blocker) => "That row can't move up. The arm on {letter(plan.reply[blocker])} began the night on {letter(blocker)}, and can go only one link from there."
    :taken(to) => "Two arms can't share {letter(to)}. Move the one that's there first."
    :asking_who(to) => "Which arm goes to {letter(to)}: {choices}?"
    :nobody_near(to) => "No arm that's still free to move is next to {letter(to)}."
    :idle if plan.is_ready() => gap_warning(position, after(position.formation, plan.reply))
    :idle => {
      near = position.formation.filter(arm => position.cave.is_in_reach(arm, raid))
      "Slide the arm on {listed(after(near, plan.reply), "or")} onto {letter(raid)}. Drag it, or tap the arm and then the ledge."
    }
  }
}

fn gap_warning(position: Game, formation: Ledges) -> Text {
  if position.night == position.season.nights {
    return "That's the last raid. Hold here, and the eggs hatch."
  }

  gaps = position.cave.gaps(formation)
  has_gaps = gaps != no_ledges
  reach: Text = if has_gaps {
    "That leaves {listed(gaps, "and")} out of reach"
  } else {
    "Every egg is within reach"
  }

  reach
    + what_follows(formation.size() == 1, has_gaps, position.season.has_rest_after(position.night))
}

// Ends the sentence about which eggs are in reach.
table what_follows(is_last_arm: Bool, has_gaps: Bool, is_rest_next: Bool) -> Str {
  true  | _     | true  => ", and her last arm must rest next."
  true  | _     | false => "."
  false | true  | _     => ". Other arms may still shuffle one link."
  false | false | true  => ", but an arm must rest next. Shuffle the others, or hold here."
  false | false | false => ". Shuffle other arms one link, or hold here."
}

pub table announcement(reward: Reward) -> Str {
  :won          => "You've won a pearl."
  :not_earned   => "No pearl this time, since a review's line moved for you."
  :cave_changed => "No pearl, since this cave has been changed or deleted."
  :not_kept     => "You won, but the pearl couldn't be kept."
}

pub table Standing | label: Str {
  safe             | "Safe"
  answerable       | "A safe reply exists"
  breakable        | "Breakable"
  broken           | "Broken"
}

// During a raid the board shows a reply that may be a bad one, so the page mustn't just say "Safe".
pub fn standing(solved: Survey, position: Game) -> Standing {
  require solved.is_for(position)
  claim match result {
    :safe => can_hatch(position) and position.phase is not :raided(_)
    :answerable => can_hatch(position) and position.phase is :raided(_)
    :breakable => not can_hatch(position) and not position.is_over()
    :broken => position.phase is :robbed(_)
  }

  // Nobody is told "Safe" when the crab has an egg, or can just walk up and take one.
  claim if result.label == "Safe" {
    position.phase is not :robbed(_) and every ledge in 0..max_ledges {
      if position.play(:raid(ledge)) returns next { next.phase is not :robbed(_) }
    }
  }

  prove every ledge in 0..max_ledges {
    if can_hatch(position) and position.play(:raid(ledge)) returns next {
      next.phase is not :robbed(_)
    }
  } by {
    no_raid_breaks_a_safe_position(position, ledge)
  }

  if not solved.is_safe(position) {
    return if position.is_over() { :broken } else { :breakable }
  }

  if position.phase is :raided(_) { :answerable } else { :safe }
}

pub fn outlook(solved: Survey, position: Game) -> Text {
  require solved.is_for(position)

  // The night that it names is the crab's true deadline.
  claim if not can_hatch(position) and not position.is_over() {
    any night in 1..=position.season.nights {
      breaks_on(position, night) and result == threat(night)
    }
  }

  rests = position.rests_to_come()
  despite = if rests == 0 {
    "and no more rests are due"
  } else {
    "even with {rests.with_noun("rest", "rests")} still to come"
  }

  match standing(solved, position) {
    :safe if position.is_over() => "The defense held for the whole season."
    :safe => "She can answer every raid that's left, {despite}."
    :answerable => "If she finds it she can keep every egg, {despite}."
    :breakable => threat(solved.deadline(position) else panic("it's breakable"))
    :broken => "The defense gave way on night {position.night}."
  }
}

fn threat(night: Night) -> Text {
  "With the right raids, the crab takes an egg by night {night}, whatever she does."
}

// What the lantern has to say about the next move.
type Advice = raid(Ledges) | rest(Ledges) | unanswered | holds | gives_way(night: Night)

spec fn is_true(advice: Advice, plan: Draft) -> Bool {
  position = plan.game
  match advice {
    :raid(named) => position.phase is :prowling and every ledge in 0..max_ledges {
      named.has(ledge) == is_breakable_after(position, :raid(ledge))
    }
    :rest(named) => position.phase is :tiring
      and every ledge in 0..max_ledges { named.has(ledge) == is_safe_after(position, :rest(ledge)) }
    :unanswered =>
      position.phase is not :prowling | :tiring and not is_legal(position, :reply(plan.reply))
    :holds => is_safe_after(position, :reply(plan.reply))
    :gives_way(night) => position.play(:reply(plan.reply)) returns next and breaks_on(next, night)
  }
}

pub fn hint(solved: Survey, plan: Draft) -> Text {
  require solved.is_for(plan.game)
  claim any advice: Advice { is_true(advice, plan) and result == in_words(advice) }
  claim (result == "Holding here is safe.") == is_safe_after(plan.game, :reply(plan.reply))

  in_words(advise(solved, plan))
}

fn advise(solved: Survey, plan: Draft) -> Advice {
  proved require solved.is_for(plan.game)
  claim is_true(result, plan)
  claim (result == :holds) == is_safe_after(plan.game, :reply(plan.reply))

  match plan.game.phase {
    :prowling => :raid(winning_ledges(solved, plan.game))
    :tiring => :rest(winning_ledges(solved, plan.game))
    _ if not plan.is_ready() => :unanswered
    else => if solved.deadline(plan.game.then(:reply(plan.reply))) is some(night) {
      :gives_way(night)
    } else {
      :holds
    }
  }
}

fn in_words(advice: Advice) -> Text {
  claim (result == "Holding here is safe.") == (advice == :holds)

  match advice {
    :raid(named) if named == no_ledges => "No raid forces an egg. Hope that she slips."
    :raid(named) => "A raid on {listed(named, "or")} leads to an egg."
    :rest(named) if named == no_ledges => "No arm can safely be spared."
    :rest(named) => "It's safe to rest the arm on {listed(named, "or")}."
    :unanswered => "Answer the raid, to see whether it holds."
    :holds => "Holding here is safe."
    :gives_way(night) => "Holding here lets the crab force an egg by night {night}."
  }
}

expect listed(ledges.ledges_named("ABD"), "or") == "A, B or D"
