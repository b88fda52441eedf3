// Ledges, and sets of them. A set is one 16-bit word, so that the solver can use a formation as an
// index into its tables.

pub const max_ledges = 16

pub type Ledge = Int where 0 <= it < max_ledges
pub type Ledges = distinct u16

pub const no_ledges = Ledges(0)

// Players know the ledges as A, B, C and so on.
pub fn letter(ledge: Ledge) -> Text { "{Char(u8(ledge) + 'A')}" }

pub fn ledge_named(name: u8) -> Ledge { Int(name - 'A') }

// Reads letters such as "ACF".
pub fn ledges_named(names: Str) -> Ledges {
  var found = no_ledges
  for name in names.bytes { found = found.plus(ledge_named(name)) }
  found
}

pub fn Ledges.has(self, ledge: Ledge) -> Bool { ((u16(self) >> ledge) & 1) == 1 }

pub proof fn same_ledges_are_equal(a: Ledges, b: Ledges) {
  require every ledge in 0..16 { a.has(ledge) == b.has(ledge) }

  claim a == b
}

pub fn Ledges.size(self) -> Int { u16(self).count_ones() }

pub fn Ledges.index(self) -> Int { Int(u16(self)) }

pub fn Ledges.plus(self, ledge: Ledge) -> Ledges {
  claim every other in 0..max_ledges { result.has(other) == (@has(other) or other == ledge) }
  claim if not @has(ledge) { result.size() == @size() + 1 }

  Ledges(u16(self) | (u16(1) << ledge))
}

pub fn Ledges.minus(self, ledge: Ledge) -> Ledges {
  claim every other in 0..max_ledges { result.has(other) == (@has(other) and other != ledge) }
  claim if @has(ledge) { result.size() == @size() - 1 }

  Ledges(u16(self) & ~(u16(1) << ledge))
}

pub fn Ledges.toggled(self, ledge: Ledge) -> Ledges {
  if @has(ledge) { @minus(ledge) } else { @plus(ledge) }
}

pub fn Ledges.without(self, others: Ledges) -> Ledges {
  claim every ledge in 0..max_ledges {
    result.has(ledge) == (@has(ledge) and not others.has(ledge))
  }

  claim result.size() >= @size() - others.size()

  Ledges(u16(self) & ~u16(others))
}

pub fn Ledges.first(self) -> Ledge? {
  claim match result {
    some(ledge) => @has(ledge)
    none => @size() == 0 and every ledge in 0..max_ledges { not @has(ledge) }
  }

  if self == no_ledges { none } else { u16(self).trailing_zeros() }
}

pub fn Ledges.list(self) -> List<Ledge> {
  claim every ledge in 0..max_ledges { result.has(ledge) == @has(ledge) }

  var found = List<Ledge>()
  for ledge in 0..max_ledges {
    if @has(ledge) { found.push(ledge) }
  }

  found
}

pub fn Ledges.filter(self, keeps: pure fn(Ledge) -> Bool) -> Ledges {
  claim every ledge in 0..max_ledges { result.has(ledge) == (@has(ledge) and keeps(ledge)) }

  var kept = no_ledges
  for ledge in 0..max_ledges {
    invariant every done in 0..max_ledges {
      kept.has(done) == (done < ledge and @has(done) and keeps(done))
    }

    if @has(ledge) and keeps(ledge) { kept = kept.plus(ledge) }
  }

  kept
}

pub fn Ledges.letters(self) -> Text { @list().map(letter).join(" ") }

expect ledges_named("PCA").letters() == "A C P"
expect ledges_named("ACP").minus(2).plus(1).list() == [0, 1, 15]
expect ledges_named("ACP").without(ledges_named("AB")).first() == 2
expect no_ledges.first() is none
