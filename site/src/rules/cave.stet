import ./ledges { Ledge, Ledges, ledge_named, max_ledges, no_ledges }

// The ledges that hold eggs, and the links between them.
pub type Cave { pub readonly ledges: Ledges, links: [Ledges; max_ledges] }
  // A link goes both ways, and joins two of the cave's own ledges.
  claim every a in 0..max_ledges {
    every b in 0..max_ledges {
      if @links[a].has(b) { @links[b].has(a) and @ledges.has(a) }
    }
  }

// Whether a word such as "AB" names these two ledges, in either order.
spec fn joins(pair: [u8], a: Ledge, b: Ledge) -> Bool {
  pair.size >= 2
    and (pair[0] == a + 'A' and pair[1] == b + 'A' or pair[0] == b + 'A' and pair[1] == a + 'A')
}

// Builds a cave from its links, as in "AB BC BD".
pub fn Cave.new(pairs: Str) -> Cave {
  // It has the links that are listed and no others, and just the ledges at their ends.
  claim every a in 0..max_ledges {
    every b in 0..max_ledges {
      result.links[a].has(b) == any pair in pairs.words() { joins(pair, a, b) }
    }
  }

  claim every a in 0..max_ledges {
    result.ledges.has(a) == any b in 0..max_ledges { result.links[a].has(b) }
  }

  var ends = no_ledges, links = [no_ledges; max_ledges]
  words = pairs.words().list()
  for done, pair in words {
    invariant every from in 0..max_ledges {
      every to in 0..max_ledges {
        links[from].has(to) == any earlier in 0..done { joins(words[earlier], from, to) }
      }
    }

    (a, b) = (ledge_named(pair[0]), ledge_named(pair[1]))
    ends = ends.plus(a).plus(b)
    links[a] = links[a].plus(b)
    links[b] = links[b].plus(a)
  }

  Cave { ledges: ends, links }
}

pub fn Cave.is_linked(self, a: Ledge, b: Ledge) -> Bool { @links[a].has(b) }

pub fn Cave.add_ledge(edit self, ledge: Ledge) { @ledges = @ledges.plus(ledge) }

// Its links go with it, and no others.
pub fn Cave.remove_ledge(edit self, ledge: Ledge) {
  claim @ledges == (old @ledges).minus(ledge)
  claim every a in 0..max_ledges {
    every b in 0..max_ledges {
      @is_linked(a, b) == ((old self).is_linked(a, b) and a != ledge and b != ledge)
    }
  }

  var links = [no_ledges; max_ledges]
  for other in 0..max_ledges {
    if other != ledge { links[other] = @links[other].minus(ledge) }
  }

  self = Cave { ledges: @ledges.minus(ledge), links }
}

// Links two of the cave's ledges, or unlinks them if they're linked.
pub fn Cave.toggle_link(edit self, from: Ledge, to: Ledge) {
  require from != to and @ledges.has(from) and @ledges.has(to)
  claim @ledges == old @ledges
  claim every a in 0..max_ledges {
    every b in 0..max_ledges {
      (@is_linked(a, b) != (old self).is_linked(a, b))
        == (a == from and b == to or a == to and b == from)
    }
  }

  @links[from] = @links[from].toggled(to)
  @links[to] = @links[to].toggled(from)
}

// Whether an arm can get from one ledge to another in one reply. It may always stay where it is.
pub fn Cave.is_in_reach(self, from: Ledge, to: Ledge) -> Bool {
  @ledges.has(to) and (from == to or @links[from].has(to))
}

// An arm can go along a link that's drawn, in either direction, and can't go anywhere else.
pub proof fn arms_follow_the_drawn_links(cave: Cave, from: Ledge, to: Ledge) {
  require cave.ledges.has(from)

  claim cave.is_in_reach(from, to)
    == (from == to or cave.pairs().has((min(from, to), max(from, to))))
  claim if cave.is_in_reach(from, to) { cave.is_in_reach(to, from) }
}

// The ledges that are one link away, with the ledge itself.
pub fn Cave.reach(self, from: Ledge) -> Ledges {
  claim every to in 0..max_ledges { result.has(to) == @is_in_reach(from, to) }

  @ledges.without(@ledges.without(@links[from].plus(from)))
}

// The ledges with no arm on them, which are the ones that the crab may raid.
pub fn Cave.bare(self, formation: Ledges) -> Ledges {
  claim every ledge in 0..max_ledges {
    result.has(ledge) == (@ledges.has(ledge) and not formation.has(ledge))
  }

  @ledges.without(formation)
}

// The ledges that no arm is on or next to.
pub fn Cave.gaps(self, formation: Ledges) -> Ledges {
  claim every ledge in 0..max_ledges {
    result.has(ledge)
      == (@ledges.has(ledge)
        and not any arm in 0..max_ledges { formation.has(arm) and @is_in_reach(arm, ledge) })
  }

  var gaps = @ledges
  for arm in 0..max_ledges {
    invariant every ledge in 0..max_ledges {
      gaps.has(ledge)
        == (@ledges.has(ledge)
          and not any near in 0..arm { formation.has(near) and @is_in_reach(near, ledge) })
    }

    if formation.has(arm) { gaps = gaps.without(@reach(arm)) }
  }

  gaps
}

// Every way to put so many arms in the cave.
pub fn Cave.formations(self, arms: Int) -> List<Ledges> {
  claim every formation: Ledges { result.has(formation) == @is_formation(formation, arms) }

  var found = List<Ledges>()
  for index in 0..=@ledges.index() {
    formation = Ledges(u16(index))
    if @is_formation(formation, arms) { found.push(formation) }
  }

  found
}

pub fn Cave.is_formation(self, formation: Ledges, arms: Int) -> Bool {
  claim result
    == (formation.size() == arms and every ledge in 0..max_ledges {
      if formation.has(ledge) { @ledges.has(ledge) }
    })

  claim if result { formation.index() <= @ledges.index() }

  formation.size() == arms and formation.without(@ledges) == no_ledges
}

// Each link once.
pub fn Cave.pairs(self) -> List<(Ledge, Ledge)> {
  claim every a in 0..max_ledges {
    every b in 0..max_ledges { result.has((a, b)) == (a < b and @links[a].has(b)) }
  }

  var found = List<(Ledge, Ledge)>()
  for a in 0..max_ledges {
    for b in a + 1..max_ledges {
      invariant every from in 0..max_ledges {
        every to in 0..max_ledges {
          found.has((from, to))
            == ((from < a or from == a and to < b) and from < to and @links[from].has(to))
        }
      }

      if @links[a].has(b) { found.push((a, b)) }
    }
  }

  found
}

pub fn Cave.link_count(self) -> Int { @links.sum(linked => linked.size()) / 2 }

// Whether no link leads out of these ledges.
pub spec fn Cave.is_sealed(self, side: Ledges) -> Bool {
  every a in 0..max_ledges {
    every b in 0..max_ledges {
      if side.has(a) and @is_linked(a, b) { side.has(b) }
    }
  }
}

// A ledge, and all that are joined to it by any number of links.
pub fn Cave.part_with(self, ledge: Ledge) -> Ledges {
  claim result.has(ledge) and @is_sealed(result)
  claim every side: Ledges {
    if side.has(ledge) and @is_sealed(side) { result.without(side) == no_ledges }
  }

  var found = no_ledges.plus(ledge), explored = no_ledges
  while found.without(explored).first() is some(next) {
    invariant found.has(ledge) and every a in 0..max_ledges {
      if explored.has(a) { @links[a].without(found) == no_ledges }
    }

    invariant every side: Ledges {
      if side.has(ledge) and @is_sealed(side) { found.without(side) == no_ledges }
    }

    found = Ledges(u16(found) | u16(@links[next]))
    explored = explored.plus(next)
  }

  found
}

test "links go both ways, and a gap is two links from every arm" {
  cave = Cave("AB CB BD DE")
  expect cave.pairs() == [(0, 1), (1, 2), (1, 3), (3, 4)]
  expect cave.reach(1).letters() == "A B C D"
  expect cave.bare(ledges.ledges_named("AD")).letters() == "B C E"
  expect cave.gaps(ledges.ledges_named("AD")).letters() == "C"
}
