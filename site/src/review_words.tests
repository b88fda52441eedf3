import ./levels { Water }
import ./rules/helpers { recorded, start_of }
import ./rules/survey { Survey }

fn summary_of(water: Water, moves: Str) -> Text {
  record = recorded(start_of(:nursery, water), moves)
  summary(Review(Survey(record.now().cave, record.now().season), record))
}

// She leaves D out of reach, and the crab raids C instead.
const first_slip_moves = "!G, FG EF CE, !C"
const first_slip_words = "By sliding C→E, E→F, F→G, she left D out of reach. She'd have stayed safe by sliding F→G. The crab let its chance go on night 2, by raiding C."

test "a last slip that left no gap has its own deadline, and is named only once the egg is lost" {
  moves = "{first_slip_moves}, EC, -B, !B, CB AC, !A, CA BC, -A, !B, CB"
  expect summary_of(:warm, moves) == first_slip_words
  expect summary_of(:warm, "{moves}, !A")
    == "{first_slip_words} What decided it came later: on night 4, by resting the arm on A, she kept every egg in reach, but let the crab force one by night 6. She'd have stayed safe by resting the arm on F."
}

test "of three slips, the summary names the first and the last" {
  expect summary_of(:warm, "{first_slip_moves}, EC FE GF, -B, !G, FG EF CE, !C, EC FE GF, -C, !D")
    == "{first_slip_words} What decided it came later: on night 4, by resting the arm on C, she left B and D out of reach. She'd have stayed safe by resting the arm on A."
}

test "in cold water, the summary names the slip by which she gave the crab's chance back" {
  eight_nights = ["A", "B", "H", "J"].map(tired => "!G, FG, !F, GF, -{tired}").join(", ")
  expect summary_of(:cold, "{eight_nights}, !G, FG CD, !A")
    == "In cold water, no defense lasts against the right raids. The crab let its chance go on night 9, by raiding G. What decided it came later: on night 9, by sliding C→D, F→G, she left A and B out of reach. She'd have stayed safe by sliding F→G."
}

test "in cold water, a slip isn't blamed if she was never safe" {
  expect summary_of(:cold, "!G, FG EF CE, !D")
    == "In cold water, no defense lasts against the right raids."
}
