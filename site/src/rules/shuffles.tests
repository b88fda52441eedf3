import ../levels { Level }
import ./helpers { start_of }
import ./reply { movers }

// A slow model, which tries every step of every arm and notes the fewest slides to each formation.
fn try_all(cave: Cave, arms: [Ledge], held: Ledges, slides: Int, edit fewest: Map<Text, Int>) {
  arm = arms.first() else {
    fewest[held.letters()] = min(fewest.get(held.letters()) else slides, slides)
    return
  }

  for to in cave.reach(arm).without(held).list() {
    try_all(
      cave,
      arms[1..],
      held.plus(to),
      if to == arm { slides } else { slides + 1 },
      edit fewest,
    )
  }
}

test "each formation is listed once, by its fewest slides, with the calmest first" {
  game = start_of(each(Level.all), :warm)
  var fewest = Map<Text, Int>()
  try_all(game.cave, game.formation.list(), no_ledges, 0, edit fewest)
  found = shuffles(game)
  expect found.size == fewest.size
  expect Map.of(found, it => (it.landing.letters(), it.slides)) == fewest
  expect found.map(it => Int(movers(game.formation, it.reply).size)) == fewest.values().sorted()
}
