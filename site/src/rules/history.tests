import ./helpers { move_named, played, recorded, start_of }

test "a game that's cut short goes on from where it was cut" {
  start = start_of(:nursery, :warm)
  var record = recorded(start, "!G, FG, !F, GF").up_to(2)
  expect record.now() == played(start, "!G, FG")
  record.add(move_named("!D"))
  expect record == recorded(start, "!G, FG, !D")
  expect record.up_to(0) == History(start) and record.up_to(3) == record
}
