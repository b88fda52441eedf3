import ../levels { Level }
import ../making/design { Spot }

test "an arm that's dropped between two close ledges goes to the nearer" {
  var close = Level.nursery.design()
  close.spots[0] = Spot(700, 155)
  expect ledge_near(close, Point(745, 155)) == 0 and ledge_near(close, Point(755, 155)) == 1
}
