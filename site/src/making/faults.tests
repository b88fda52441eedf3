import ../levels { Level }
import ../rules/ledges { ledge_named, ledges_named }
import ../scene/point { Point }
import ./helpers { relinked, two_rings }

const nursery = Level.nursery.design()

fn moved(name: u8, x: Int, y: Int) -> Design {
  var changed = nursery
  changed.spots[ledge_named(name)] = Spot(x, y)
  changed
}

test "a copy of any of the six can be saved" { expect faults(each(Level.all).design()) == [] }

test "a name has 1 to 30 characters, however many bytes they take" {
  for name in ["x", "ë".repeat(30), "🐙".repeat(30), " x "] {
    expect faults(Design { ..nursery, name }) == []
  }

  for name in ["", "  ", "\u{a0}", "x".repeat(31)] {
    expect faults(Design { ..nursery, name }) == [:bad_name]
  }
}

test "a removed ledge takes its arm and its links, and the next one has its letter" {
  var changed = nursery
  changed.remove_ledge(1)
  expect changed.cave == Cave("AC CD CE EF FG GI HI IJ") and faults(changed) == [:wrong_arms(7)]
  changed.opening = ledges_named("ACDEFHIJ")
  expect faults(changed) == [] and changed.add_ledge(Spot(800, 155)) == 1
  expect faults(changed) == [:cut_off(ledges_named("B")), :out_of_reach(ledges_named("B"))]
  for ledge in [0, 1] { changed.remove_ledge(ledge) }
  expect faults(changed) == [:too_few_ledges(8), :wrong_arms(7)]
}

test "the ledges that are cut off are those outside the largest part" {
  expect faults(relinked(nursery, "FG")) == [:cut_off(ledges_named("GHIJ"))]
  expect faults(relinked(nursery, "CE")) == [:cut_off(ledges_named("ABCD"))]
  expect faults(relinked(nursery, "AC IJ")) == [:cut_off(ledges_named("AJ"))]
}

test "there can be 16 ledges and 24 links, and no more" {
  var rings = two_rings()
  expect faults(rings) == [] and rings.add_ledge(Spot(80, 80)) is none
  expect faults(relinked(rings, "AD")) == [:too_many_links(25)]
}

test "a ledge may touch the board's edge, the mother or another ledge, but not cross it" {
  (a, ab) = (ledges_named("A"), ledges_named("AB"))
  expect faults(moved('A', 605, 80)) == [] and faults(moved('A', 605, 79)) == [:off_the_board(a)]
  expect faults(moved('A', 880, 300)) == [] and faults(moved('A', 881, 300)) == [:off_the_board(a)]
  expect faults(moved('A', 480, 230)) == []
  expect faults(moved('A', 480, 231)) == [:over_the_mother(a)]
  expect faults(moved('A', 700, 155)) == [] and faults(moved('A', 701, 155)) == [:overlapping(ab)]
  expect faults(relinked(nursery, "BE")) == [:link_through(1, 4, ledges_named("C"))]
}

test "a link goes through a ledge if some point of it is inside" (
  spot: Spot,
  from: Spot,
  to: Spot,
) {
  if are_overlapping(spot, from) or are_overlapping(spot, to) { return }
  [middle, start, end] = [spot, from, to].map(it => Point(F64(it.x), F64(it.y))) else return
  var nearest = 2000.0
  for step in 0..=1000 {
    nearest = min(nearest, middle.distance_to(start.toward(end, F64(step) / 1000.0)))
  }

  if (nearest - 50.0).abs() > 0.1 { expect is_on_the_way(spot, from, to) == (nearest < 50.0) }
}
