// The caves that can be played. They were picked from a few thousand random ones, for having a
// season that the mother can only just hold, and few ways for the crab to win a longer one.
import ./rules/cave { Cave }
import ./rules/game { Game }
import ./rules/ledges { ledges_named }
import ./rules/season { Night, Season }

pub table Level | title: Str      | nights: Night | rest_every: Night | opening: Str {
  nursery       | "The Nursery"   | 10            | 2                 | "ABCEFHIJ"
  hollow        | "Limpet Hollow" | 9             | 2                 | "ACDEGHJL"
  stair         | "Urchin Stair"  | 12            | 3                 | "BDEFHJLM"
  dark          | "The Long Dark" | 13            | 4                 | "ACEGHIKM"
  gullet        | "Eel's Gullet"  | 10            | 3                 | "ACEGIKLN"
  cathedral     | "The Cathedral" | 11            | 4                 | "BDFHJLNP"
}

table links(level: Level) -> Str {
  :nursery   => "AC BC CD CE EF FG GI HI IJ"
  :hollow    => "AC BC CD CE EF FG GH GJ HI HJ IK JK KL"
  :stair     => "AB BC BD BM DE EF FG GH HI HJ IK JK KL"
  :dark      => "AC AM BC CD CE DE EG FG HI HK IJ JK KL KM LM MN"
  :gullet    => "AB AN BC CD CE DE EF EG FG GH GI HI IJ JK KL KN MN NO"
  :cathedral => "AN BC CD DE DF EF FG GH HI IJ JK JL KM LM LN MN NO NP"
}

// The mother can hold a warm season. In cold water the eggs need one more night, and that's enough
// for the crab.
pub table Water | label: Str | extra_nights: Int {
  warm          | "Warm"     | 0
  cold          | "Cold"     | 1
}

pub fn Level.cave(self) -> Cave { Cave(links(self)) }

pub fn Level.season(self, water: Water) -> Season {
  Season { nights: @nights + water.extra_nights, rest_every: @rest_every }
}

pub fn Level.start(self, water: Water) -> Game {
  Game(@cave(), @season(water), ledges_named(@opening))
}

pub fn Level.next(self) -> Level? { Level.all.get(Int(self) + 1) }
