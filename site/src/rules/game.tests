import ./helpers { played }

// A corridor from A to J, with the arms on its first eight ledges.
fn corridor(nights: Night = 3) -> Game {
  Game(
    Cave("AB BC CD DE EF FG GH HI IJ"),
    Season { nights, rest_every: 2 },
    ledges.ledges_named("ABCDEFGH"),
  )
}

test "a raid takes an egg only where no arm is next to it" {
  expect played(corridor(), "!J").phase == :robbed(9)
  expect played(corridor(), "!I").phase == :raided(8)
}

test "a reply moves the arms that it names, and the next night begins" {
  game = played(corridor(), "!I, HI GH")
  expect game.arms == [0, 1, 2, 3, 4, 5, 7, 8]
  expect game.night == 2 and game.phase == :prowling
}

test "a rest comes on schedule, and the resting arm no longer guards" {
  game = played(corridor(), "!I, HI, !J, IJ")
  expect game.phase == :tiring
  expect played(game, "!I") fails IllegalMove {}
  expect played(game, "-I") fails IllegalMove {}
  expect played(game, "-J").arms[7] is none
  expect played(game, "-J, !J").phase == :robbed(9)
}

test "the eggs hatch when the last raid is answered, even if a rest would be due" {
  expect played(corridor(), "!I, HI, !J, IJ, -A, !A, BA").phase == :hatched
  expect played(corridor(nights: 2), "!I, HI, !J, IJ").phase == :hatched
}

test "moves out of turn, out of the cave or against the rules are refused" {
  moves =
    each("!A", "!K", "HI", "-A", "!I, !J", "!I, GI", "!I, HI FG", "!I, AB BA", "!J, HI", "!J, !I")
  expect played(corridor(), moves) fails IllegalMove {}
}
