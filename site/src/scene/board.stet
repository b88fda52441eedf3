// Draws a position. It reports taps and drags, and knows nothing of whose turn it is.
import ../making/design { Design }
import ../rules/game { Arms, Game, Phase, moved }
import ../rules/ledges { Ledge, Ledges, max_ledges, no_ledges }
import ../rules/reply { Reply, after, movers }
import ./crab_place { crab_place, egg_height }
import ./creatures { Crab, Egg, Mood, Mother }
import ./grip { Grip }
import ./layout { den, place, scene_height, scene_width }
import ./links { Links }
import ./perch { Device, Perch, cover_of }
import ./point { Point }
import ./rock { Rock }
import ./tentacle { coiled_round, curled_up }

const ledge_radius = 60.0

table mood(phase: Phase) -> Mood {
  :raided(_) => :alarmed
  :robbed(_) => :sad
  :hatched   => :proud
  else       => :calm
}

// The ledges to draw attention to.
pub data Marks {
  invited: Ledges = no_ledges,
  starred: Ledges = no_ledges,
  chosen: Ledge? = none,
  // For each ledge, those that are invited while its arm is being dragged.
  drops: List<Ledges> = List.filled(max_ledges, no_ledges),
}

// The arms are drawn where `slides` would take them, with an arrow for each that moves.
pub view Board(
  design: Design,
  game: Game,
  slides: Reply,
  marks: Marks,
  can_drag: Bool = false,
  on.tap: (Ledge, Device),
  on.slide: (Ledge, Ledge),
) {
  var grip: Grip? = none

  // A browser ends a drag with a click, which mustn't count as a tap.
  var has_dropped = false
  live crab = crab_place(design, game.phase)
  live held = after(game.formation, slides)
  live shown = if can_drag and @grip is some(Grip { from, tip: some(_), .. }) {
    Marks { ..marks, invited: marks.drops[from], chosen: from }
  } else {
    marks
  }

  fn grab(ledge: Ledge, event: PointerEvent) {
    @has_dropped = false
    if can_drag and event.button == 0 and @held.has(ledge) { @grip = Grip(ledge, event) }
  }

  fn pull(event: PointerEvent) {
    held_by = @grip else return
    @grip = held_by.pulled(event, place(design, held_by.from), ledge_radius)
  }

  fn let_go(event: PointerEvent) {
    if @grip?.pointer != event.id { return }
    Grip { from, tip: some(tip), .. } = @grip.take() else return
    @has_dropped = true
    if ledge_near(design, tip) is some(to) { on.slide((from, to)) }
  }

  <div class="board">
    <Rock design={design}/>
    <svg
      class="pieces"
      viewBox="0 0 {scene_width} {scene_height}"
      role="group"
      aria-label="The cave"
      class.draggable={can_drag}
      on.pointermove={pull(event)}
      on.pointerup={let_go(event)}
      on.pointercancel={@grip = none}
    >
      <Tentacles design={design} arms={moved(game.arms, slides)} grip={@grip}/>
      <g transform="translate({den.svg()})">
        <Mother mood={mood(game.phase)} gaze={den.angle_to(@crab)}/>
      </g>
      <g class="raider" transform="translate({@crab.svg()})">
        if game.phase is :robbed(_) {
          <g transform="translate(0 {-egg_height}) scale(0.9)"><Egg/></g>
        }
        <Crab/>
      </g>

      // No creature comes after this, so none can hide a link or a letter.
      <Links design={design}/>
      for arm in movers(game.formation, slides) {
        <Arrow from={place(design, arm)} to={place(design, slides[arm])}/>
      }
      for ledge in game.cave.ledges.list() {
        <Perch
          ledge={ledge}
          phase={game.phase}
          cover={cover_of(game, @held, ledge)}
          is_invited={@shown.invited.has(ledge)}
          is_starred={@shown.starred.has(ledge)}
          is_chosen={@shown.chosen == ledge}
          transform="translate({place(design, ledge).svg()})"
          on.pointerdown={grab(ledge, event)}
          on.pointermove={}
          on.click={if not replace(edit @has_dropped, false) { on.tap((ledge, :pointer)) }}
          on.keydown.enter={if not event.repeat { on.tap((ledge, :keyboard)) }}
          on.keydown.space.prevent={if not event.repeat { on.tap((ledge, :keyboard)) }}
        />
      }
    </svg>
  </div>
}

// In a made cave, a point may be in range of two ledges.
pub fn ledge_near(design: Design, point: Point) -> Ledge? {
  design.cave.ledges.list()
    .filter(ledge => point.distance_to(place(design, ledge)) <= ledge_radius)
    .min_by(ledge => point.distance_to(place(design, ledge)))
}

pub view Tentacles(design: Design, arms: Arms, grip: Grip?) {
  for i, arm in arms key i {
    pulled_to = if grip is some(held) and arm == held.from { held.tip } else { none }
    shape = arm.map(ledge => coiled_round(pulled_to else place(design, ledge))) else curled_up(i)
    <g class="arm" class.resting={arm is none} class.pulled={pulled_to is not none}>
      <path class="flesh" d={shape.outline}/>
      <path class="suckers" d={shape.suckers}/>
    </g>
  }
}

view Arrow(from: Point, to: Point) {
  live tip = (from.distance_to(to) - 54.0).round()

  <path
    class="arrow"
    d="M50 0H{@tip}m-13-11l13 11l-13 11"
    transform="translate({from.svg()}) rotate({from.angle_to(to).to_degrees().round()})"
  />
}
