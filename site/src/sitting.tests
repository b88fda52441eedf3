fn survey_of(level: Level, water: Water) -> Frozen<Survey> {
  Frozen.of(Survey(level.cave(), level.season(water)))
}

fn solved_as(mode: Mode) -> Sitting {
  var sitting = Sitting(:nursery, mode, :warm)
  sitting.learn(survey_of(:nursery, sitting.water))
  sitting
}

test "a survey that comes late, for another cave or season, is ignored" {
  var sitting = Sitting(:nursery, :crab, :cold)
  sitting.learn(each(survey_of(:nursery, :warm), survey_of(:hollow, :cold)))
  expect sitting.solved is none
}

test "a new setup keeps the survey only if the cave and the water are the same" {
  (level, mode, is_kept) = each(
    (Level.nursery, Mode.both, true),
    (Level.nursery, Mode.crab, false),
    (Level.hollow, Mode.octopus, false),
  )
  var sitting = solved_as(:octopus)
  sitting.choose(level, mode, :warm)
  expect (sitting.solved is not none) == is_kept
}

test "a tap outside the cave does nothing" {
  var sitting = solved_as(:both)
  sitting.tap(15)
  expect sitting.record.moves.is_empty()
}

fn moves_after_both_try(edit sitting: Sitting) -> Int {
  sitting.tap(3)
  sitting.take_turn(0)
  sitting.record.moves.size
}

test "neither side can move while a review is open" {
  var sitting = solved_as(each(Mode.both, Mode.watch))
  sitting.open_review()
  expect moves_after_both_try(edit sitting) == 0
  sitting.close_review()
  expect moves_after_both_try(edit sitting) == 1
}
