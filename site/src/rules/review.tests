import ../levels { Water }
import ./helpers { recorded, start_of }

fn reviewed(water: Water, moves: Str) -> Review {
  record = recorded(start_of(:nursery, water), moves)
  Review(Survey(record.now().cave, record.now().season), record)
}

test "a defense that stayed safe has no turning point" {
  found = reviewed(:warm, "!G, FG")
  expect found.first_break is none and found.lines.size == 1
}

test "the turning point is her mistake, and not the raid that took the egg" {
  found = reviewed(:warm, "!G, FG EF CE, !D")
  expect found.turning_point() == 2 and found.missed_chance is none
  expect found.lines.map(line => line.key_step) == [2, 3, 2]
  expect found.line(:attack).record.now().phase == :robbed(3)
  expect found.line(:rescue).record.now().phase == :hatched
}

test "the first mistake counts, even if the crab missed it and she made another" {
  found = reviewed(:warm, "!G, FG EF CE, !C, EC, -C")
  expect found.turning_point() == 2 and found.missed_chance == 3
}

test "the first slip's deadline and safe move are the ones that the lines play out" {
  found = reviewed(
    :warm,
    each(
      "!G, FG EF CE",
      "!G, FG, !F, GF, -C",
      "!G, FG EF, !D, CD AC, -B, !A, CA DC, !B, CB AC, -B",
    ),
  )
  some(:slip(slip)) = found.first_break else panic("she slipped")
  expect slip.deadline == found.line(:attack).record.now().night
  expect slip.safe_move == found.line(:rescue).record.moves[slip.step - 1]
}

test "a cold season is breakable from the opening, and has no safe way" {
  found = reviewed(:cold, "!G, FG")
  expect found.first_break == :opening
  expect found.lines.map(line => line.kind) == [:played, :attack]
  expect found.line(:attack).record.now().phase is :robbed(_)
}

test "a game with no moves can be reviewed" {
  water = each(Water.all)
  start = start_of(:nursery, water)
  found = Review(Survey(start.cave, start.season), History(start))
  steps: List<Int> = if water == :warm { [0] } else { [0, 1] }
  expect found.lines.map(line => line.key_step) == steps and found.missed_chance is none
}
