import ./ledges { Ledge, Ledges, ledge_named, max_ledges, no_ledges }

// The ledges that hold eggs, and the links between them.
pub type Cave { pub readonly ledges: Ledges, links: [Ledges; max_ledges] }

// Builds a cave from its links, as in "AB BC BD".
pub fn Cave.new(pairs: Str) -> Cave {
  var cave = Cave { ledges: no_ledges, links: [no_ledges; max_ledges] }
  for pair in pairs.words() {
    (a, b) = (ledge_named(pair[0]), ledge_named(pair[1]))
    cave.ledges = cave.ledges.plus(a).plus(b)
    cave.links[a] = cave.links[a].plus(b)
    cave.links[b] = cave.links[b].plus(a)
  }

  cave
}

// Whether an arm can get from one ledge to another in one reply. It may always stay where it is.
pub fn Cave.is_in_reach(self, from: Ledge, to: Ledge) -> Bool {
  @ledges.has(to) and (from == to or @links[from].has(to))
}

// The ledges that are one link away, with the ledge itself.
pub fn Cave.reach(self, from: Ledge) -> Ledges {
  claim every to in 0..max_ledges { result.has(to) == @is_in_reach(from, to) }

  @ledges.without(@ledges.without(@links[from].plus(from)))
}

// The ledges with no arm on them, which are the ones that the crab may raid.
pub fn Cave.bare(self, formation: Ledges) -> Ledges { @ledges.without(formation) }

// The ledges that no arm is on or next to.
pub fn Cave.gaps(self, formation: Ledges) -> Ledges {
  claim every ledge in 0..max_ledges {
    result.has(ledge)
      == (@ledges.has(ledge)
        and not any arm in 0..max_ledges { formation.has(arm) and @is_in_reach(arm, ledge) })
  }

  var gaps = @ledges
  for arm in 0..max_ledges {
    invariant every ledge in 0..max_ledges {
      gaps.has(ledge)
        == (@ledges.has(ledge)
          and not any near in 0..arm { formation.has(near) and @is_in_reach(near, ledge) })
    }

    if formation.has(arm) { gaps = gaps.without(@reach(arm)) }
  }

  gaps
}

// Every way to put so many arms in the cave.
pub fn Cave.formations(self, arms: Int) -> List<Ledges> {
  claim every formation: Ledges { result.has(formation) == @is_formation(formation, arms) }

  var found = List<Ledges>()
  for index in 0..=@ledges.index() {
    formation = Ledges(u16(index))
    if @is_formation(formation, arms) { found.push(formation) }
  }

  found
}

pub fn Cave.is_formation(self, formation: Ledges, arms: Int) -> Bool {
  claim result
    == (formation.size() == arms and every ledge in 0..max_ledges {
      if formation.has(ledge) { @ledges.has(ledge) }
    })

  claim if result { formation.index() <= @ledges.index() }

  formation.size() == arms and formation.without(@ledges) == no_ledges
}

// Each link once.
pub fn Cave.pairs(self) -> List<(Ledge, Ledge)> {
  @ledges.list().flat_map(a => @links[a].list().filter(b => a < b).map(b => (a, b)))
}

test "links go both ways, and a gap is two links from every arm" {
  cave = Cave("AB CB BD DE")
  expect cave.pairs() == [(0, 1), (1, 2), (1, 3), (3, 4)]
  expect cave.reach(1).letters() == "A B C D"
  expect cave.bare(ledges.ledges_named("AD")).letters() == "B C E"
  expect cave.gaps(ledges.ledges_named("AD")).letters() == "C"
}
