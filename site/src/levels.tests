import ./rules/helpers { start_of }
import ./rules/survey { Survey }
import ./scene/layout { place, scene_height, scene_width }

test "the mother can hold each warm season, and the crab can win each cold one on its last night" {
  set_time_limit(120s)
  level = each(Level.all)
  for water in Water.all {
    start = start_of(level, water)
    solved = Survey(start.cave, start.season)
    expect solved.horizon(start) == level.nights
    expect solved.is_safe(start) == (water == :warm)
  }
}

fn safe_counts(level: Level) -> List<Int> {
  solved = Survey(level.cave(), start_of(level, :warm).season)
  List.filled_by(level.nights, i => solved.safe_formations(i + 1).size)
}

// The counts come from a separate brute-force program, which lists every reply of every formation.
test "each night has the right number of safe formations" {
  set_time_limit(120s)
  expect safe_counts(:nursery) == [40, 40, 80, 80, 81, 81, 37, 37, 6, 20]
  expect safe_counts(:hollow) == [317, 317, 332, 332, 180, 174, 40, 57, 18]
  expect safe_counts(:cathedral) == [1898, 1898, 1898, 1894, 478, 478, 478, 386, 60, 113, 228]
}

test "every ledge has a place of its own, well inside the drawing" {
  level = each(Level.all)
  all = level.cave().ledges.list()
  expect places(level).size == all.size
  for a in all {
    here = place(level.design(), a)
    expect 80.0 <= here.x <= scene_width - 80.0 and 80.0 <= here.y <= scene_height - 80.0
    expect all.all(b => a == b or here.distance_to(place(level.design(), b)) > 130.0)
  }
}

test "none of the six has any opening that lasts in cold water" {
  set_time_limit(120s)
  level = each(Level.all)
  expect not Survey(level.cave(), start_of(level, :cold).season).has_safe_opening()
}
