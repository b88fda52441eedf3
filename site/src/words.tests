import ./rules/cave { Cave }
import ./rules/helpers { played, start_of }
import ./rules/ledges { ledges_named }
import ./rules/season { Season }

test in_words {
  :raid(no_ledges)           => "No raid forces an egg. Hope that she slips."
  :raid(ledges_named("DG"))  => "A raid on D or G leads to an egg."
  :rest(no_ledges)           => "No arm can safely be spared."
  :rest(ledges_named("AEP")) => "It's safe to rest the arm on A, E or P."
  :unanswered                => "Answer the raid, to see whether it holds."
  :gives_way(7)              => "Holding here lets the crab force an egg by night 7."
}

test "a list names its ledges and no others" (set: Ledges) {
  expect ledges_named(listed(set, "or").replace(" or ", "").replace(", ", "")) == set
}

test "the outlook counts the rests down to none" {
  var position = start_of(:nursery, :warm)
  solved = Survey(position.cave, position.season)
  for tired in ["A", "B", "H"] { position = played(position, "!G, FG, !F, GF, -{tired}") }
  expect outlook(solved, position).ends_with("even with 1 rest still to come.")
  expect outlook(solved, played(position, "!G, FG, !D, CD EC, -J"))
    == "She can answer every raid that's left, and no more rests are due."
}

test "her last arm isn't told to shuffle the others" {
  var position = Game(
    Cave("AB AC AD AE AF AG AH AI"),
    Season { nights: 9, rest_every: 1 },
    ledges_named("ABCDEFGH"),
  )
  position = played(position, "!I, AI BA, -I")
  for from in "CDEFGH".chars { position = played(position, "!I, AI {from}A, -I") }
  expect gap_warning(position, ledges_named("B"))
    == "That leaves C, D, E, F, G, H and I out of reach, and her last arm must rest next."
}

test "the warning says what's in reach, whether a rest is next, and whether other arms can move" {
  (arms, rest_every, expected) = each(
    ("A", 1, "Every egg is within reach, and her last arm must rest next."),
    ("A", 2, "Every egg is within reach."),
    ("B", 2, "That leaves C, D, E, F, G, H and I out of reach."),
    (
      "AB",
      1,
      "Every egg is within reach, but an arm must rest next. Shuffle the others, or hold here.",
    ),
    ("AB", 2, "Every egg is within reach. Shuffle other arms one link, or hold here."),
    ("BCDEFGH", 1, "That leaves I out of reach. Other arms may still shuffle one link."),
    ("BCDEFGH", 2, "That leaves I out of reach. Other arms may still shuffle one link."),
  )
  season = Season { nights: 9, rest_every }
  position = Game(Cave("AB AC AD AE AF AG AH AI"), season, ledges_named("ABCDEFGH"))
  expect gap_warning(position, ledges_named(arms)) == expected
}
