import ../levels { Level }

test "the crab waits in its corner, unless a ledge is there" {
  expect Level.all.all(level => crab_lair(level.design()) == Point(70, 70))
  var cornered = Level.nursery.design()
  cornered.spots[9] = Spot(80, 80)
  expect crab_lair(cornered) == Point(190, 70)
}

test "the crab comes from the far side of a ledge, or steps round a link and a ledge that are there" {
  var tight = Level.nursery.design()
  tight.spots[3] = Spot(760, 390)
  tight.spots[2] = Spot(660, 390)
  expect crab_place(tight, :raided(3)).svg() == "826 390"
  tight.spots[1] = Spot(860, 390)
  tight.cave.toggle_link(1, 3)
  expect crab_place(tight, :raided(3)).svg() == "793 447.2"
}

test "in the six, the crab always has room, and the egg that it takes stays in the drawing" {
  design = each(Level.all).design()
  for ledge in design.cave.ledges.list() {
    expect overlap(design, crab_place(design, :raided(ledge)), crab_radius, ledge) == 0.0
    expect crab_place(design, :robbed(ledge)).y >= egg_height + egg_radius
  }
}
