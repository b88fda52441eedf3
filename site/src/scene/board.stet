// Draws a position. It keeps no state, and knows nothing of whose turn it is.
import ../levels { Level }
import ../rules/game { Arms, Game, Phase }
import ../rules/ledges { Ledge, letter }
import ./creatures { Crab, Egg, Hatchling, Mood, Mother }
import ./layout { den, place, scene_height, scene_width }
import ./point { Point }
import ./rock { Rock }
import ./tentacle { coiled_round, curled_up }

const crab_lair = Point(70, 70)

table mood(phase: Phase) -> Mood {
  :raided(_) => :alarmed
  :robbed(_) => :sad
  :hatched   => :proud
  else       => :calm
}

pub view Board(level: Level, game: Game) {
  live crab = game.raided_ledge().map(ledge => place(level, ledge).ahead(-1.57, 44)) else crab_lair

  <div class="board">
    <Rock level={level} key={level.name}/>
    <svg
      class="pieces"
      viewBox="0 0 {scene_width} {scene_height}"
      role="group"
      aria-label="The cave"
    >
      <Tentacles level={level} arms={game.arms}/>
      <g transform="translate({den.svg()})">
        <Mother mood={mood(game.phase)} gaze={den.angle_to(@crab)}/>
      </g>
      for ledge in game.cave.ledges.list() {
        <Perch game={game} ledge={ledge} center={place(level, ledge)}/>
      }
      <g class="raider" transform="translate({@crab.svg()})"><Crab/></g>
    </svg>
  </div>
}

view Tentacles(level: Level, arms: Arms) {
  for i, arm in arms key i {
    shape = arm.map(ledge => coiled_round(place(level, ledge))) else curled_up(i)
    <g class="arm" class.resting={arm is none}>
      <path class="flesh" d={shape.outline}/>
      <path class="suckers" d={shape.suckers}/>
    </g>
  }
}

view Perch(game: Game, ledge: Ledge, center: Point) {
  <g
    id="ledge-{letter(ledge)}"
    class="ledge"
    class.held={game.formation.has(ledge)}
    transform="translate({center.svg()})"
  >
    <circle class="shelf" r="33"/>
    if game.phase == :hatched {
      <Hatchling/>
    } else {
      <Egg/>
      <text y="10">{letter(ledge)}</text>
    }
  </g>
}
