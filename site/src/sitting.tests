import ./levels { Level }
import ./rules/helpers { start_of }
import ./rules/strategy { winning_ledges }

fn survey_of(level: Level, water: Water) -> Frozen<Survey> {
  Frozen.of(Survey(level.cave(), start_of(level, water).season))
}

fn solved_as(mode: Mode) -> Sitting {
  var sitting = Sitting(:level(:nursery), mode, :warm)
  sitting.learn(survey_of(:nursery, sitting.water))
  sitting
}

test "a survey that comes late, for another cave or season, is ignored" {
  var sitting = Sitting(:level(:nursery), :crab, :cold)
  sitting.learn(each(survey_of(:nursery, :warm), survey_of(:hollow, :cold)))
  expect sitting.solved is none
}

test "a new setup keeps the survey only if the cave and the water are the same" {
  (level, mode, is_kept) = each(
    (Level.nursery, Mode.both, true),
    (Level.nursery, Mode.crab, false),
    (Level.hollow, Mode.octopus, false),
  )
  var sitting = solved_as(:octopus)
  sitting.choose(:level(level), mode, :warm)
  expect (sitting.solved is not none) == is_kept
}

test "a tap outside the cave does nothing" {
  var sitting = solved_as(:both)
  sitting.tap(15)
  expect sitting.record.moves.is_empty()
}

fn moves_after_both_try(edit sitting: Sitting) -> Int {
  sitting.tap(6)
  sitting.take_turn(0)
  sitting.record.moves.size
}

test "neither side can move while a review is open" {
  var sitting = solved_as(each(Mode.both, Mode.watch))
  for _ in 0..2 { play_well(edit sitting) }
  sitting.open_review()
  expect moves_after_both_try(edit sitting) == 2
  sitting.close_review()
  expect moves_after_both_try(edit sitting) == 3
}

// Makes the next move, which is a perfect one, in the way that its side would.
fn play_well(edit sitting: Sitting) {
  solved = sitting.solved else panic("it's solved")
  match best_move(solved, sitting.record.now()) {
    _ if sitting.turn() == :page => sitting.take_turn(0)
    some(:raid(ledge) | :rest(ledge)) => sitting.tap(ledge)
    else => {
      sitting.suggest_reply()
      sitting.confirm_reply()
    }
  }
}

fn play_to_the_end(edit sitting: Sitting) {
  while sitting.turn() != :nobody { play_well(edit sitting) }
}

// Plays well until a raid or a rest can throw the game away, and then makes that move.
fn slip(edit sitting: Sitting) {
  solved = sitting.solved else panic("it's solved")
  loop {
    position = sitting.record.now()
    choices = if position.phase is :tiring {
      position.formation
    } else {
      position.cave.bare(position.formation)
    }

    if sitting.turn() == :person
        and not sitting.is_replying()
        and choices.without(winning_ledges(solved, position)).first() is some(ledge) {
      sitting.tap(ledge)
      return
    }

    play_well(edit sitting)
  }
}

fn retry_from(edit sitting: Sitting, kind: LineKind, step: Int) {
  sitting.open_review()
  expect sitting.retry(kind, step, has_consent: true)
}

type WayBack = undo | retry

test "a line's move costs either side the pearl, for just as long as it's in the game" {
  set_time_limit(120s)
  (mode, kind) = each((Mode.octopus, LineKind.rescue), (Mode.crab, LineKind.attack))
  var sitting = solved_as(mode)
  slip(edit sitting)

  // This keeps the one move of the line that replaces the slip.
  fork = sitting.record.moves.size - 1
  retry_from(edit sitting, kind, fork + 2)
  play_to_the_end(edit sitting)
  expect sitting.is_won() and not sitting.earns_pearl()

  (way, kept) = (each(WayBack.all), each(fork, fork + 4))
  match way {
    :undo => while sitting.record.moves.size > kept { sitting.undo() }
    :retry => retry_from(edit sitting, :played, kept + 1)
  }

  play_to_the_end(edit sitting)
  expect sitting.is_won() and sitting.earns_pearl() == (kept == fork)
}

test "moves that the player made stay theirs, even if a line makes them too" {
  var sitting = solved_as(:crab)
  play_to_the_end(edit sitting)
  retry_from(edit sitting, :attack, sitting.record.moves.size)
  play_well(edit sitting)
  expect sitting.earns_pearl()
}

fn asks(sitting: Sitting, kind: LineKind, step: Int) -> Bool {
  var trial = copy sitting
  trial.open_review()
  not trial.retry(kind, step)
}

test "Retry asks only if the season is unfinished, and a move that would go was a person's" {
  var sitting = solved_as(:crab)
  for _ in 0..2 { play_well(edit sitting) }
  expect asks(sitting, :played, 1)

  // The reply was the page's, and the best attack begins with this very raid.
  expect not asks(sitting, :played, 2) and not asks(sitting, :attack, 8)

  // After that raid, all these moves are the line's.
  retry_from(edit sitting, :attack, 8)
  expect asks(sitting, :played, 1) and not asks(sitting, :played, 3)
  play_well(edit sitting)
  expect asks(sitting, :played, 3)

  play_to_the_end(edit sitting)
  expect not asks(sitting, :played, 1)
}
