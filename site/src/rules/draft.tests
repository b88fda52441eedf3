import ../levels { Level }
import ./helpers { played, slides, start_of }
import ./reply { movers }
import ./shuffles { shuffles }

// The arms are on A, B, C, E, F, H, I and J, and the crab is at G, between F and I.
fn raided() -> Game { played(start_of(:nursery, :warm), "!G") }

fn tapped(names: Str) -> Draft {
  var draft = Draft(raided())
  for name in names.bytes { draft.tap(ledges.ledge_named(name)) }
  draft
}

test "an arm and a ledge can be tapped in either order" {
  expect tapped("FG") == Draft.from_reply(raided(), slides("FG")) and tapped("GF") == tapped("FG")
  expect tapped("G").invited().letters() == "F I"
  expect tapped("C").invited().letters() == "D G"
}

test "a ledge with one free arm beside it needs one tap" {
  expect tapped("FGFE").reply == slides("FG EF CE")
  expect tapped("FGFE").is_ready() and not tapped("D").is_ready()
}

test "an arm that has moved can go back, but no further" {
  expect tapped("FGGF") == Draft(raided())
  expect tapped("FGFEDEC").reply == slides("FG EF")
  expect tapped("FGGD").gesture == :no_row(5, 3)
  expect tapped("FDIGGF").gesture == :too_far(8)
  expect tapped("IGHIH").gesture == :nobody_near(7)
}

test "a row moves up to a far ledge, and can be taken back from its front" {
  expect tapped("AG") == Draft.from_reply(raided(), slides("AC CE EF FG"))
  expect tapped("AGGA") == Draft(raided())
  expect tapped("JGHJ").reply == slides("HI IG")
}

test "rows and single slides mix" {
  expect tapped("ADHG").reply == slides("AC CD HI IG")
  expect tapped("CDJG").reply == slides("CD JI IG")
    and tapped("FGAF").reply == slides("AC CE EF FG")
}

test "no row takes an arm a second link" {
  expect tapped("ADBG").gesture == :held_up(1, 0) and tapped("ADCG").gesture == :too_far(0)
  expect tapped("ADBG").reply == slides("AC CD") and tapped("ADB").invited().letters() == "A"
}

test "an arm that has moved still goes alone to another ledge beside the one that it began on" {
  expect tapped("FGEFCDDE").reply == slides("FG EF CE")
  expect tapped("FGEFADDE").reply == slides("FG EF AC CE")
}

test "a second tap lets go of an arm" { expect tapped("FF") == Draft(raided()) }

// The solver counts on every legal reply, so "a safe reply exists" would mislead if one were out of
// a person's reach.
test "taps and drags can each make every formation that a reply can leave" {
  game = start_of(each(Level.all), :warm)
  for shuffle in shuffles(game) {
    var by_taps = Draft(game)
    var by_drags = Draft(game)
    var waiting = movers(game.formation, shuffle.reply)
    while waiting.find_where(arm => not waiting.has(shuffle.reply[arm])) is some(i) {
      from = waiting.remove(i)
      by_taps.tap(from)
      by_taps.tap(shuffle.reply[from])
      by_drags.drag(from, shuffle.reply[from])
    }

    expect by_taps == by_drags and after(game.formation, by_taps.reply) == shuffle.landing
  }
}
