import ../levels { Level }
import ./helpers { played, slides }

// The arms are on A, B, C, E, F, H, I and J, and the crab is at G, between F and I.
fn raided() -> Game { played(Level.nursery.start(:warm), "!G") }

fn tapped(names: Str) -> Draft {
  var draft = Draft()
  for name in names.bytes { draft.tap(raided(), ledges.ledge_named(name)) }
  draft
}

test "an arm and a ledge can be tapped in either order" {
  expect tapped("FG") == Draft(reply: slides("FG")) and tapped("GF") == tapped("FG")
  expect tapped("G").invited(raided()).letters() == "F I"
  expect tapped("C").invited(raided()).letters() == "D"
}

test "a ledge with one free arm beside it needs one tap" {
  expect tapped("FGFE").reply == slides("FG EF CE")
  expect tapped("FGFE").is_ready(raided()) and not tapped("D").is_ready(raided())
}

test "an arm that has moved can go back, but no further" {
  expect tapped("FGGF") == Draft()
  expect tapped("FGFEDEC").reply == slides("FG EF")
  expect tapped("FGGD").gesture == :too_far(5)
  expect tapped("IGHIH").gesture == :nobody_near(7)
}

test "a second tap lets go of an arm" { expect tapped("FF") == Draft() }
