// Where things are in the drawing. The ledges go clockwise round the mother, and are spaced so that
// an arm on its way to one doesn't cross another.
import ../levels { Level }
import ../rules/ledges { Ledge }
import ./point { Point }

pub const scene_width = 960.0
pub const scene_height = 760.0
pub const den = Point(480, 390)

pub fn place(level: Level, ledge: Ledge) -> Point {
  (x, y) = places(level)[ledge]
  Point(x, y)
}

fn places(level: Level) -> List<(F64, F64)> {
  match level {
    :nursery => [
      (605, 100), (800, 155), (700, 360), (840, 515), (580, 555), (445, 675), (320, 505),
      (110, 405), (280, 310), (265, 110),
    ]
    :hollow => [
      (600, 100), (780, 150), (705, 330), (845, 460), (655, 515), (605, 660), (430, 555),
      (230, 630), (105, 480), (245, 340), (165, 185), (400, 190),
    ]
    :stair => [
      (560, 85), (630, 240), (860, 315), (715, 410), (820, 580), (675, 645), (455, 565), (275, 660),
      (105, 530), (265, 405), (115, 280), (240, 110), (445, 185),
    ]
    :dark => [
      (505, 185), (765, 135), (685, 295), (850, 345), (680, 460), (755, 635), (610, 670),
      (425, 565), (230, 635), (110, 540), (240, 390), (90, 275), (340, 230), (400, 85),
    ]
    :gullet => [
      (565, 195), (775, 135), (680, 310), (860, 385), (695, 460), (780, 615), (565, 555),
      (465, 660), (355, 555), (145, 575), (250, 435), (100, 340), (150, 175), (360, 205), (460, 85),
    ]
    :cathedral => [
      (500, 185), (645, 105), (780, 170), (705, 335), (845, 430), (690, 485), (745, 640),
      (525, 555), (440, 675), (275, 655), (150, 580), (245, 430), (105, 360), (295, 285),
      (235, 120), (385, 95),
    ]
  }
}

test "every ledge has a place of its own, well inside the drawing" {
  level = each(Level.all)
  all = level.cave().ledges.list()
  expect places(level).size == all.size
  for a in all {
    here = place(level, a)
    expect 80.0 <= here.x <= scene_width - 80.0 and 80.0 <= here.y <= scene_height - 80.0
    expect all.all(b => a == b or here.distance_to(place(level, b)) > 130.0)
  }
}
