// Draws a position. It keeps no state, and knows nothing of whose turn it is.
import ../levels { Level }
import ../rules/game { Arms, Game, Phase, moved }
import ../rules/ledges { Ledge, Ledges, no_ledges }
import ../rules/reply { Reply, after, movers }
import ./creatures { Crab, Egg, Mood, Mother }
import ./layout { den, place, scene_height, scene_width }
import ./perch { Perch, cover_of }
import ./point { Point }
import ./rock { Rock }
import ./tentacle { coiled_round, curled_up }

const crab_lair = Point(70, 70)

table mood(phase: Phase) -> Mood {
  :raided(_) => :alarmed
  :robbed(_) => :sad
  :hatched   => :proud
  else       => :calm
}

// The ledges to draw attention to.
pub data Marks { invited: Ledges = no_ledges, starred: Ledges = no_ledges, chosen: Ledge? = none }

// The arms are drawn where `slides` would take them, with an arrow for each that moves.
pub view Board(level: Level, game: Game, slides: Reply, marks: Marks = Marks {}, on.tap: Ledge) {
  live crab = crab_place(level, game)
  live held = after(game.formation, slides)

  <div class="board">
    <Rock level={level} key={level.name}/>
    <svg
      class="pieces"
      viewBox="0 0 {scene_width} {scene_height}"
      role="group"
      aria-label="The cave"
    >
      <Tentacles level={level} arms={moved(game.arms, slides)}/>
      <g transform="translate({den.svg()})">
        <Mother mood={mood(game.phase)} gaze={den.angle_to(@crab)}/>
      </g>
      for arm in movers(game.formation, slides) {
        <Arrow from={place(level, arm)} to={place(level, slides[arm])}/>
      }
      for ledge in game.cave.ledges.list() {
        <Perch
          ledge={ledge}
          phase={game.phase}
          cover={cover_of(game.cave, @held, ledge)}
          is_invited={marks.invited.has(ledge)}
          is_starred={marks.starred.has(ledge)}
          is_chosen={marks.chosen == ledge}
          transform="translate({place(level, ledge).svg()})"
          on.tap={on.tap(ledge)}
        />
      }
      <g class="raider" transform="translate({@crab.svg()})">
        if game.phase is :robbed(_) { <g transform="translate(0 -42) scale(0.9)"><Egg/></g> }
        <Crab/>
      </g>
    </svg>
  </div>
}

// The crab creeps up on a ledge from the side that's away from the mother.
fn crab_place(level: Level, game: Game) -> Point {
  match game.phase {
    :raided(ledge) => place(level, ledge).ahead(den.angle_to(place(level, ledge)), 66)
    :robbed(ledge) => place(level, ledge)
    else => crab_lair
  }
}

view Tentacles(level: Level, arms: Arms) {
  for i, arm in arms key i {
    shape = arm.map(ledge => coiled_round(place(level, ledge))) else curled_up(i)
    <g class="arm" class.resting={arm is none}>
      <path class="flesh" d={shape.outline}/>
      <path class="suckers" d={shape.suckers}/>
    </g>
  }
}

view Arrow(from: Point, to: Point) {
  live tip = (from.distance_to(to) - 54.0).round()

  <path
    class="arrow"
    d="M50 0H{@tip}m-13-11l13 11l-13 11"
    transform="translate({from.svg()}) rotate({from.angle_to(to).to_degrees().round()})"
  />
}
