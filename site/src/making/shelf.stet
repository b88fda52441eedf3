// The caves that someone has saved, each with its own pearls.
import json { Json }
import sha256
import ./code { code_of, design_in }
import ./design { Design }
import ./faults { can_be_saved }

// The design is kept as its code, so that one that can't be read doesn't spoil the others. A pearl
// is the name of the side that won it.
pub data Entry { code: Text, pearls: List<Text> = [] }
pub Entry is Json

// The entries are in the order that they were first saved, and an id is never used again.
pub type Shelf { pub readonly entries: Map<Int, Entry>, used_ids: Set<Int> }
  claim every id, _ in @entries { @used_ids.has(id) }

pub fn Shelf.new() -> Shelf { Shelf { entries: Map(), used_ids: Set() } }

// Puts back a cave that was stored, or with none, just the id of one that was deleted.
pub fn Shelf.restore(edit self, id: Int, entry: Entry?) {
  @used_ids.add(id)
  if entry is some(stored) { @entries[id] = stored }
}

pub fn Shelf.design(self, id: Int) -> Design? {
  claim if result is some(design) { can_be_saved(design) }

  design_in((try @entries.get(id)).code)
}

// Whether a cave is still here, with the links, the opening and the rests of this design.
pub fn Shelf.plays_like(self, id: Int, design: Design) -> Bool {
  @design(id) is some(saved)
    and saved.cave == design.cave
    and saved.opening == design.opening
    and saved.rest_every == design.rest_every
}

pub fn Shelf.would_lose_pearls(self, id: Int, design: Design) -> Bool {
  @entries.get(id) is some(entry) and not entry.pearls.is_empty() and not @plays_like(id, design)
}

// Whether every cave but one is just as it was, with its pearls.
spec fn Shelf.differs_only_in(self, earlier: Shelf, id: Int) -> Bool {
  every other: Int {
    other == id or @entries.get(other) == earlier.entries.get(other)
  }
}

// Saves over the cave that has this id, or else adds one. Returns its id.
pub fn Shelf.save(edit self, id: Int?, design: Design) -> Int {
  proved require can_be_saved(design)
  claim @differs_only_in(old self, result)
  claim if id is some(edited) and (old @entries).has(edited) {
    result == edited
  } else {
    not (old @entries).has(result) and not (old @used_ids).has(result)
  }

  // It keeps its pearls unless its links, its opening or its rests have changed.
  claim @entries.get(result) is some(entry)
    and entry.code == code_of(design)
    and if (old self).plays_like(result, design) {
      (old @entries).get(result) is some(earlier) and entry.pearls == earlier.pearls
    } else {
      entry.pearls.is_empty()
    }

  if id is some(edited) and @entries.has(edited) {
    keeps_pearls = @plays_like(edited, design)
    edit entry = @entries.get(edited) else panic("it's there")
    entry.code = code_of(design)
    if not keeps_pearls { entry.pearls.clear() }
    return edited
  }

  code = code_of(design)
  var added = first_id_for(code)
  while @used_ids.has(added) { added += 1 }
  @restore(added, Entry { code })
  added
}

// Two tabs may each add a cave before they've heard of the other's. Since the id comes from the
// code, they pick the same one for the same cave, and different ones for different caves.
fn first_id_for(code: Str) -> Int {
  var id = 0
  for byte in sha256.sha256(code)[..6] { id = id * 256 + byte }
  id
}

// Adds a cave that someone has shared, unless an identical one is here. Returns its id.
pub fn Shelf.receive(edit self, design: Design) -> Int {
  proved require can_be_saved(design)
  claim @entries.get(result) is some(entry) and entry.code == code_of(design)
  claim if any _, entry in old @entries { entry.code == code_of(design) } {
    identical(self, old self)
  } else {
    @differs_only_in(old self, result)
      and not (old @entries).has(result)
      and @entries.get(result) is some(entry)
      and entry.pearls.is_empty()
  }

  code = code_of(design)
  for id, entry in @entries {
    if entry.code == code { return id }
  }

  @save(none, design)
}

pub fn Shelf.remove(edit self, id: Int) {
  claim not @entries.has(id) and @differs_only_in(old self, id)

  @entries.retain((other, _) => other != id)
}

// A game wins nothing if another tab has changed or deleted its cave meanwhile.
pub fn Shelf.award(edit self, id: Int, played: Design, side: Str) {
  claim @differs_only_in(old self, id)
  claim if (old self).plays_like(id, played) {
    @entries.get(id) is some(entry)
      and (old @entries).get(id) is some(earlier)
      and entry.code == earlier.code
      and entry.pearls.has(side)
      and earlier.pearls.is_prefix_of(entry.pearls)
  } else {
    identical(self, old self)
  }

  if @plays_like(id, played)
      and edit @entries.get(id) is some(entry)
      and not entry.pearls.has(side) {
    entry.pearls.push(side)
  }
}

pub fn Shelf.has_pearl(self, id: Int, side: Str) -> Bool {
  @entries.get(id) is some(entry) and entry.pearls.has(side)
}
