// Where a game is played: in one of the six caves, or in a saved one.
import ./levels { Level, Water }
import ./making/design { Design }
import ./making/playable { Playable }
import ./rules/game { Game }
import ./rules/safety { can_hatch }
import ./rules/season { Season }

pub type Venue = level(Level) | made(id: Int, cave: Playable)

pub fn Venue.design(self) -> Design {
  match self {
    :level(level) => level.design()
    :made(_, cave) => cave.design
  }
}

pub fn Venue.season(self, water: Water) -> Season {
  match self {
    :level(level) => level.season(water)
    :made(_, cave) => Season {
      nights: cave.nights + water.extra_nights,
      rest_every: cave.design.rest_every,
    }
  }
}

pub fn Venue.start(self, water: Water) -> Game {
  // However a made cave arrived, she can hold its warm season and the crab can win its cold one.
  claim if self is :made(_, _) { can_hatch(result) == (water == :warm) }

  match self {
    :level(level) => level.start(water)
    :made(_, cave) => Game(cave.design.cave, @season(water), cave.design.opening)
  }
}

pub fn Venue.saved_id(self) -> Int? {
  if self is :made(id, _) { id } else { none }
}

pub fn Venue.next(self) -> Level? {
  if self is :level(level) { level.next() } else { none }
}
