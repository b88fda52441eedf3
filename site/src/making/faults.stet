// What a design has to be before it can be saved, and what's wrong with one that isn't.
import unicode
import ../rules/cave { Cave }
import ../rules/ledges { Ledge, Ledges, max_ledges, no_ledges }
import ../rules/season { arm_count }
import ./design {
  Design, Spot, drawing_height, drawing_width, ledge_radius, mother_middle, mother_radius, rim,
}

pub const longest_name = 30
pub const min_ledges = 9
pub const max_links = 24

pub type Fault =
  | too_few_ledges(count: Int)
  | too_many_links(count: Int)
  | cut_off(Ledges)
  | wrong_arms(count: Int)
  | out_of_reach(Ledges)
  | off_the_board(Ledges)
  | over_the_mother(Ledges)
  | overlapping(Ledges)
  | link_through(from: Ledge, to: Ledge, crossed: Ledges)
  | bad_name

// The ledges that are at fault.
pub fn Fault.ledges(self) -> Ledges {
  match self {
    :cut_off(named) | :out_of_reach(named) | :off_the_board(named) => named
    :over_the_mother(named) | :overlapping(named) | :link_through(_, _, named) => named
    :too_few_ledges(_) | :too_many_links(_) | :wrong_arms(_) | :bad_name => no_ledges
  }
}

pub spec fn can_be_saved(design: Design) -> Bool {
  is_good_cave(design.cave)
    and is_good_opening(design.cave, design.opening)
    and are_ledges_clear(design)
    and are_links_clear(design)
    and is_good_name(design.name)
}

pub fn faults(design: Design) -> List<Fault> {
  claim result.is_empty() == can_be_saved(design)

  var found = season_faults(design) + ledge_faults(design) + link_faults(design)
  if not is_good_name(design.name) { found.push(:bad_name) }
  found
}

fn is_good_name(name: Str) -> Bool {
  not unicode.trim(name).is_empty() and name.char_count() <= longest_name
}

// A design has a season once these are mended, wherever its ledges are and whatever it's called.
pub fn season_faults(design: Design) -> List<Fault> {
  claim result.is_empty()
    == (is_good_cave(design.cave) and is_good_opening(design.cave, design.opening))

  var found = cave_faults(design.cave)
  if not design.cave.is_formation(design.opening, arm_count) {
    found.push(:wrong_arms(design.opening.size()))
  }

  gaps = design.cave.gaps(design.opening)
  if gaps != no_ledges { found.push(:out_of_reach(gaps)) }
  found
}

pub spec fn is_good_opening(cave: Cave, opening: Ledges) -> Bool {
  cave.is_formation(opening, arm_count) and cave.gaps(opening) == no_ledges
}

// However the ledges are split in two, some link joins the two sides.
pub spec fn is_good_cave(cave: Cave) -> Bool {
  cave.ledges.size() >= min_ledges and cave.link_count() <= max_links and every side: Ledges {
    if cave.is_sealed(side) {
      cave.ledges.without(side) == no_ledges or cave.ledges.without(side) == cave.ledges
    }
  }
}

pub fn cave_faults(cave: Cave) -> List<Fault> {
  claim result.is_empty() == is_good_cave(cave)

  var found = List<Fault>()
  if cave.ledges.size() < min_ledges { found.push(:too_few_ledges(cave.ledges.size())) }
  if cave.link_count() > max_links { found.push(:too_many_links(cave.link_count())) }
  if cave.ledges.list().max_by(ledge => cave.part_with(ledge).size()) is some(in_largest) {
    cut_off = cave.ledges.without(cave.part_with(in_largest))
    prove every side: Ledges {
      if cut_off == no_ledges and cave.is_sealed(side) and not side.has(in_largest) {
        cave.ledges.without(side) == cave.ledges
      }
    } by {
      prove cave.is_sealed(cave.ledges.without(side))
    }

    if cut_off != no_ledges { found.push(:cut_off(cut_off)) }
  }

  found
}

spec fn are_ledges_clear(design: Design) -> Bool {
  (cave, spots) = (design.cave, design.spots)
  every a in 0..max_ledges {
    if cave.ledges.has(a) {
      is_on_the_board(spots[a]) and not is_over_the_mother(spots[a]) and every b in 0..max_ledges {
        if cave.ledges.has(b) and a != b { not are_overlapping(spots[a], spots[b]) }
      }
    }
  }
}

fn ledge_faults(design: Design) -> List<Fault> {
  claim result.is_empty() == are_ledges_clear(design)

  (all, spots) = (design.cave.ledges, design.spots)
  var found = List<Fault>()
  outside = all.filter(a => not is_on_the_board(spots[a]))
  if outside != no_ledges { found.push(:off_the_board(outside)) }
  central = all.filter(a => is_over_the_mother(spots[a]))
  if central != no_ledges { found.push(:over_the_mother(central)) }
  crowded = all.filter(a => all.minus(a).list().any(b => are_overlapping(spots[a], spots[b])))
  if crowded != no_ledges { found.push(:overlapping(crowded)) }
  found
}

spec fn are_links_clear(design: Design) -> Bool {
  every a in 0..max_ledges {
    every b in a + 1..max_ledges {
      if design.cave.is_linked(a, b) { crossed_by(design, a, b) == no_ledges }
    }
  }
}

fn link_faults(design: Design) -> List<Fault> {
  claim result.is_empty() == are_links_clear(design)

  var found = List<Fault>()
  links = design.cave.pairs()
  for done, (a, b) in links {
    invariant found.is_empty()
      == every link in links[..done] { crossed_by(design, link.0, link.1) == no_ledges }

    crossed = crossed_by(design, a, b)
    if crossed != no_ledges { found.push(:link_through(a, b, crossed)) }
  }

  found
}

// The other ledges that a link between these two goes through.
fn crossed_by(design: Design, a: Ledge, b: Ledge) -> Ledges {
  claim every third in 0..max_ledges {
    result.has(third)
      == (design.cave.ledges.has(third)
        and third != a
        and third != b
        and is_on_the_way(design.spots[third], design.spots[a], design.spots[b]))
  }

  design.cave.ledges
    .minus(a)
    .minus(b)
    .filter(third => is_on_the_way(design.spots[third], design.spots[a], design.spots[b]))
}

pub fn is_on_the_board(spot: Spot) -> Bool {
  margin = rim + ledge_radius
  margin <= spot.x <= drawing_width - margin and margin <= spot.y <= drawing_height - margin
}

pub fn is_over_the_mother(spot: Spot) -> Bool {
  is_within(mother_radius + ledge_radius, spot, mother_middle)
}

fn are_overlapping(a: Spot, b: Spot) -> Bool { is_within(2 * ledge_radius, a, b) }

fn is_within(distance: Int, a: Spot, b: Spot) -> Bool {
  a.squared_distance_to(b) < distance * distance
}

// Whether the line from `from` to `to` goes through a ledge that's between its ends. A ledge that's
// on one of the ends is over another ledge, which is a fault of its own.
pub fn is_on_the_way(spot: Spot, from: Spot, to: Spot) -> Bool {
  length = from.squared_distance_to(to)
  along = (spot.x - from.x) * (to.x - from.x) + (spot.y - from.y) * (to.y - from.y)
  across = (spot.x - from.x) * (to.y - from.y) - (spot.y - from.y) * (to.x - from.x)
  0 < along < length and across * across < ledge_radius * ledge_radius * length
}
