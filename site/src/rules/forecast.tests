import ../levels { Level }
import ./helpers { start_of }
import ./ledges { ledges_named }

const nursery = "AC BC CD CE EF FG GI HI IJ"
const cathedral = "AN BC CD DE DF EF FG GH HI IJ JK JL KM LM LN MN NO NP"
const star = "AB AC AD AE AF AG AH AI"
const rings = "AC CE EG GI IK KM MO AO BD DF FH HJ JL LN NP BP AB CD EF GH IJ KL MN OP"

fn warm(links: Str, opening: Str, rest_every: Stint) -> Int {
  Forecast(Cave(links), rest_every).warm_nights(ledges_named(opening))
}

test "the warm season depends on the links, the opening and the rests" {
  set_time_limit(120s)
  expect warm(nursery, "ABCEFHIJ", 1) == 6 and warm(nursery, "ABCEFHIJ", 2) == 10
  expect warm(nursery, "ABCEFHIJ", 3) == 14 and warm(nursery, "ABCEFHIJ", 4) == 18
  expect warm(nursery, "ABCDEFGH", 2) == 0
  expect warm("{nursery} AJ", "ABCEFHIJ", 2) == 11 and warm("{nursery} AJ", "ABCEFHIJ", 3) == 16
  expect warm(cathedral, "ACFIKLOP", 4) == 1
  expect warm(star, "ABCDEFGH", 1) == 8 and warm(star, "ABCDEFGH", 4) == 29
  expect warm(rings, "ACEGIKMO", 1) == 5 and warm(rings, "ACEGIKMO", 4) == 20
}

test "each of the six caves is forecast the season that it has" {
  set_time_limit(120s)
  level = each(Level.all)
  opening = start_of(level, :warm).formation
  expect Forecast(level.cave(), level.rest_every).warm_nights(opening) == level.nights
}

fn best(links: Str, occupied: Str, rest_every: Stint) -> (Text, Int) {
  forecast = Forecast(Cave(links), rest_every)
  opening = forecast.best_opening(ledges_named(occupied))
  (opening.letters(), forecast.warm_nights(opening))
}

test "the best opening lasts longest, then moves fewest arms, and then comes first" {
  set_time_limit(120s)
  expect best("AC CD CE EF FG GI HI IJ", "ACEFHIJ", 2) == ("A C D E F H I J", 10)
  expect best(nursery, "ABCDEFGH", 2) == ("A B C D E F G I", 10)
  expect best(nursery, "ABCEFHIJ", 2) == ("A B C E F H I J", 10)
  expect best(cathedral, "ACFIKLOP", 4) == ("A B C F I K L N", 11)
  expect best(star, "", 1) == ("A B C D E F G H", 8)
}
