part of chart

// Searching a true chart of the dawn is as good as playing the season out.
proof fn dawn_decides(
  cave: Cave,
  season: Season,
  night: Night,
  formation: Ledges,
  raid: Ledge,
  dawn: [Night],
  last: Night,
) {
  require is_true_at_dawn(cave, season, night, dawn)
  require cave.is_formation(formation, season.arms_on(night)) and 1 <= last <= season.nights

  claim can_answer_to(cave, formation, raid, dawn, last)
    == can_answer(cave, season, night, formation, raid, last)

  prove every reply: Reply {
    if answers(cave, formation, raid, reply) {
      (score(dawn, landing(formation, no_ledges, reply)) >= last)
        == can_go_on(cave, season, night, landing(formation, no_ledges, reply), last)
    }
  } by {
    shuffle_keeps_count(cave, formation, no_ledges, reply)
    prove cave.is_formation(landing(formation, no_ledges, reply), season.arms_on(night))
  }
}
