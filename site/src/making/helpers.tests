import ../rules/cave { Cave }
import ../rules/forecast { Stint }
import ../rules/ledges { ledge_named, ledges_named, max_ledges }
import ../levels { Level }
import ./design { Design, Spot, nowhere }

// Links or unlinks each of the pairs, as in "AJ EF".
pub fn relinked(start: Design, pairs: Str) -> Design {
  var changed = copy start
  for pair in pairs.words() {
    changed.cave.toggle_link(ledge_named(pair[0]), ledge_named(pair[1]))
  }

  changed
}

// The Nursery, with a link from A to I and a rest every night. Its warm season is 6 nights.
pub fn loop_cave() -> Design {
  Design { ..relinked(Level.nursery.design(), "AI"), name: "Loop", rest_every: 1 }
}

// The Nursery, with a link from A to J. Its warm season is 11 nights.
pub fn lasso(name: Str = "Lasso") -> Design {
  Design { ..relinked(Level.nursery.design(), "AJ"), name }
}

// The Cathedral, with an opening that lasts only one night.
pub fn poor_cathedral() -> Design {
  Design { ..Level.cathedral.design(), opening: ledges_named("ACFIKLOP") }
}

fn drawn(name: Str, links: Str, opening: Str, rest_every: Stint, places: [(Int, Int)]) -> Design {
  var spots = [nowhere; max_ledges]
  for ledge, (x, y) in places { spots[ledge] = Spot(x, y) }
  Design { name, cave: Cave(links), spots, opening: ledges_named(opening), rest_every }
}

pub fn star(rest_every: Stint) -> Design {
  drawn("Star", "AB AC AD AE AF AG AH AI", "ABCDEFGH", rest_every, [
    (700, 380), (700, 120), (860, 200), (880, 380), (860, 560), (700, 640), (520, 620), (400, 540),
    (520, 130),
  ])
}

pub fn two_rings() -> Design {
  drawn(
    "Rings",
    "AC CE EG GI IK KM MO AO BD DF FH HJ JL LN NP BP AB CD EF GH IJ KL MN OP",
    "ACEGIKMO",
    4,
    [
      (570, 210), (640, 90), (700, 310), (860, 250), (700, 450), (860, 510), (570, 550), (640, 670),
      (390, 550), (320, 670), (260, 450), (100, 510), (260, 310), (100, 250), (390, 210), (320, 90),
    ],
  )
}

// An arm lies along each of its eight spokes. Its warm season is 20 nights.
pub fn outer() -> Design {
  Design { ..two_rings(), name: "Outer", opening: ledges_named("BDFHJLNP") }
}
