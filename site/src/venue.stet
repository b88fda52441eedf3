// Where a game is played. One of the six and a made cave each come down to a design and a warm
// season.
import ./levels { Level, Water }
import ./making/design { Design }
import ./making/playable { Playable }
import ./rules/game { Game }
import ./rules/safety { can_hatch }
import ./rules/season { Night, Season }

// A cave's place in the list, which it has even before its season has been worked out.
pub type CaveId = level(Level) | saved(Int)

pub type Venue = level(Level) | made(id: Int, cave: Playable)

pub fn Venue.id(self) -> CaveId {
  match self {
    :level(level) => :level(level)
    :made(id, _) => :saved(id)
  }
}

pub fn Venue.design(self) -> Design {
  match self {
    :level(level) => level.design()
    :made(_, cave) => cave.design
  }
}

fn Venue.warm_nights(self) -> Night {
  match self {
    :level(level) => level.nights
    :made(_, cave) => cave.nights
  }
}

pub fn Venue.season(self, water: Water) -> Season {
  Season { nights: @warm_nights() + water.extra_nights, rest_every: @design().rest_every }
}

pub fn Venue.start(self, water: Water) -> Game {
  // However a made cave arrived, she can hold its warm season and the crab can win its cold one.
  claim if self is :made(_, _) { can_hatch(result) == (water == :warm) }

  design = @design()
  Game(design.cave, @season(water), design.opening)
}

pub fn Venue.next(self) -> Level? {
  if self is :level(level) { level.next() } else { none }
}
