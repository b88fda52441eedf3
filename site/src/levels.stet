// The caves that can be played. They were picked from a few thousand random ones, for having a
// season that the mother can only just hold, and few ways for the crab to win a longer one.
import ./making/design { Design, Spot, nowhere }
import ./rules/cave { Cave }
import ./rules/forecast { Stint }
import ./rules/ledges { ledges_named, max_ledges }
import ./rules/season { Night }

pub table Level | title: Str      | nights: Night | rest_every: Stint | opening: Str {
  nursery       | "The Nursery"   | 10            | 2                 | "ABCEFHIJ"
  hollow        | "Limpet Hollow" | 9             | 2                 | "ACDEGHJL"
  stair         | "Urchin Stair"  | 12            | 3                 | "BDEFHJLM"
  dark          | "The Long Dark" | 13            | 4                 | "ACEGHIKM"
  gullet        | "Eel's Gullet"  | 10            | 3                 | "ACEGIKLN"
  cathedral     | "The Cathedral" | 11            | 4                 | "BDFHJLNP"
}

table links(level: Level) -> Str {
  :nursery   => "AC BC CD CE EF FG GI HI IJ"
  :hollow    => "AC BC CD CE EF FG GH GJ HI HJ IK JK KL"
  :stair     => "AB BC BD BM DE EF FG GH HI HJ IK JK KL"
  :dark      => "AC AM BC CD CE DE EG FG HI HK IJ JK KL KM LM MN"
  :gullet    => "AB AN BC CD CE DE EF EG FG GH GI HI IJ JK KL KN MN NO"
  :cathedral => "AN BC CD DE DF EF FG GH HI IJ JK JL KM LM LN MN NO NP"
}

// The ledges go clockwise round the mother, and are spaced so that an arm on its way to one doesn't
// cross another.
fn places(level: Level) -> List<(Int, Int)> {
  match level {
    :nursery => [
      (605, 100), (800, 155), (700, 360), (840, 515), (580, 555), (445, 675), (320, 505),
      (110, 405), (280, 310), (265, 110),
    ]
    :hollow => [
      (600, 100), (780, 150), (705, 330), (845, 460), (655, 515), (605, 660), (430, 555),
      (230, 630), (105, 480), (245, 340), (165, 185), (400, 190),
    ]
    :stair => [
      (560, 85), (630, 240), (860, 315), (715, 410), (820, 580), (675, 645), (455, 565), (275, 660),
      (105, 530), (265, 405), (115, 280), (240, 110), (445, 185),
    ]
    :dark => [
      (505, 185), (765, 135), (685, 295), (850, 345), (680, 460), (755, 635), (610, 670),
      (425, 565), (230, 635), (110, 540), (240, 390), (90, 275), (340, 230), (400, 85),
    ]
    :gullet => [
      (565, 195), (775, 135), (680, 310), (860, 385), (695, 460), (780, 615), (565, 555),
      (465, 660), (355, 555), (145, 575), (250, 435), (100, 340), (150, 175), (360, 205), (460, 85),
    ]
    :cathedral => [
      (500, 185), (645, 105), (780, 170), (705, 335), (845, 430), (690, 485), (745, 640),
      (525, 555), (440, 675), (275, 655), (150, 580), (245, 430), (105, 360), (295, 285),
      (235, 120), (385, 95),
    ]
  }
}

// The mother can hold a warm season. In cold water the eggs need one more night, and that's enough
// for the crab.
pub table Water | label: Str | extra_nights: Int {
  warm          | "Warm"     | 0
  cold          | "Cold"     | 1
}

pub fn Level.cave(self) -> Cave { Cave(links(self)) }

pub fn Level.design(self) -> Design {
  var spots = [nowhere; max_ledges]
  for ledge, (x, y) in places(self) { spots[ledge] = Spot(x, y) }
  Design {
    name: @title,
    cave: @cave(),
    spots,
    opening: ledges_named(@opening),
    rest_every: @rest_every,
  }
}

pub fn Level.next(self) -> Level? { Level.all.get(Int(self) + 1) }
