// Draws a position. It reports taps and drags, and knows nothing of whose turn it is.
import ../making/design { Design }
import ../rules/game { Game, Phase, moved }
import ../rules/ledges { Ledge, Ledges, max_ledges, no_ledges }
import ../rules/reply { Reply, after, movers }
import ./crab_place { crab_place, egg_height }
import ./creatures { Crab, Egg, Mood, Mother }
import ./grip { Grip, dragging }
import ./layout { arms_root, drop_range, place, scene_height, scene_width }
import ./links { Links }
import ./perch { Device, Perch, cover_of }
import ./point { Point }
import ./rock { Rock }
import ./tentacle { Tentacles }

table mood(phase: Phase) -> Mood {
  :raided(_) => :alarmed
  :robbed(_) => :sad
  :hatched   => :proud
  else       => :calm
}

// The ledges to draw attention to.
pub data Marks {
  invited: Ledges = no_ledges,
  starred: Ledges = no_ledges,
  chosen: Ledge? = none,
  // For each ledge, those that are invited while its arm is being dragged.
  drops: List<Ledges> = List.filled(max_ledges, no_ledges),
}

// The arms are drawn where `slides` would take them, with an arrow for each that moves.
pub view Board(
  design: Design,
  game: Game,
  slides: Reply,
  marks: Marks,
  can_drag: Bool = false,
  on.tap: (Ledge, Device),
  on.slide: (Ledge, Ledge),
) {
  live hand =
    dragging(design, drop_range, on.drop: if value.onto is some(to) { on.slide((value.from, to)) })
  live crab = crab_place(design, game.phase)
  live held = after(game.formation, slides)

  // A gap does no harm once there's no raid left to come.
  live exposed = if game.night == game.season.nights and game.phase is :raided(_) | :hatched {
    no_ledges
  } else {
    game.cave.gaps(@held)
  }

  live shown = if can_drag and @hand.grip is some(Grip { from, tip: some(_), .. }) {
    Marks { ..marks, invited: marks.drops[from], chosen: from }
  } else {
    marks
  }

  <div class="board">
    <Rock design={design}/>
    <svg
      class="pieces"
      viewBox="0 0 {scene_width} {scene_height}"
      role="group"
      aria-label="The cave"
      class.draggable={can_drag}
      on.pointermove={@hand.pull(event)}
      on.pointerup={@hand.let_go(event)}
      on.pointercancel={@hand.cancel()}
    >
      <Tentacles design={design} arms={moved(game.arms, slides)} grip={@hand.grip}/>
      <g transform="translate({arms_root.svg()})">
        <Mother mood={mood(game.phase)} gaze={arms_root.angle_to(@crab)}/>
      </g>
      <g class="raider" transform="translate({@crab.svg()})">
        if game.phase is :robbed(_) {
          <g transform="translate(0 {-egg_height}) scale(0.9)"><Egg/></g>
        }
        <Crab/>
      </g>

      // No creature comes after this, so none can hide a link or a letter.
      <Links design={design}/>
      for arm in movers(game.formation, slides) {
        <Arrow from={place(design, arm)} to={place(design, slides[arm])}/>
      }
      for ledge in game.cave.ledges.list() {
        <Perch
          ledge={ledge}
          phase={game.phase}
          cover={cover_of(ledge, @held, @exposed)}
          is_invited={@shown.invited.has(ledge)}
          is_starred={@shown.starred.has(ledge)}
          is_chosen={@shown.chosen == ledge}
          transform="translate({place(design, ledge).svg()})"
          hand={@hand}
          can_grab={can_drag and @held.has(ledge)}
          on.tap={on.tap((ledge, value))}
        />
      }
    </svg>
  </div>
}

view Arrow(from: Point, to: Point) {
  live tip = (from.distance_to(to) - 54.0).round()

  <path
    class="arrow"
    d="M50 0H{@tip}m-13-11l13 11l-13 11"
    transform="translate({from.svg()}) rotate({from.angle_to(to).to_degrees().round()})"
  />
}
