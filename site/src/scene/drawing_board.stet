// Draws the cave that's being made. It reports taps and drags, and changes nothing itself.
import ../making/design { Design, Spot, drawing_height, drawing_width }
import ../making/easel { Easel }
import ../making/faults { faults, ledge_size, mother, mother_size, rim }
import ../rules/game { Arms }
import ../rules/ledges { Ledge, Ledges, no_ledges }
import ../rules/season { arm_count }
import ./board { Tentacles, ledge_near }
import ./creatures { Mother }
import ./grip { Grip, in_scene }
import ./layout { den, place }
import ./links { Links }
import ./perch { Cover, Perch }
import ./point { Point, path_through }
import ./rock { Rock }

// A pointer can leave the drawing, but a ledge stops at its edge, where it can be picked up again.
fn spot_at(point: Point) -> Spot {
  Spot(
    point.x.round().to_int_clamped(0, drawing_width),
    point.y.round().to_int_clamped(0, drawing_height),
  )
}

fn arms_on(opening: Ledges) -> Arms {
  var arms: Arms = [none; arm_count]
  for i, ledge in opening.list() { arms[i] = ledge }
  arms
}

fn cover_in(design: Design, ledge: Ledge) -> Cover {
  if design.opening.has(ledge) { return :held }
  if design.cave.gaps(design.opening).has(ledge) { :exposed } else { :bare }
}

pub view DrawingBoard(
  easel: Easel,
  on.tap: Ledge,
  on.tap_rock: Spot,
  on.drag: (Ledge, Spot, Ledge?),
) {
  var grip: Grip? = none

  // A browser ends a drag with a click, which mustn't count as a tap.
  var has_dropped = false

  // A ledge follows the pointer, but the rock is slow to draw, and waits until it's dropped.
  live shown: Design = {
    var moved = copy easel.design
    if easel.tool == :ledges and @grip is some(Grip { from, tip: some(tip), .. }) {
      moved.spots[from] = spot_at(tip)
    }

    moved
  }

  live found = faults(@shown)
  live faulty_links =
    @found.filter_map(fault => if fault is :link_through(a, b, _) { some((a, b)) } else { none })

  fn grab(ledge: Ledge, event: PointerEvent) {
    if event.button == 0 and easel.tool != :eraser { @grip = Grip(ledge, event) }
  }

  fn pull(event: PointerEvent) {
    held = @grip else return
    slack = if easel.tool == :ledges { 0.0 } else { F64(ledge_size) }
    @grip = held.pulled(event, place(easel.design, held.from), slack)
  }

  fn let_go(event: PointerEvent) {
    if @grip?.pointer != event.id { return }
    Grip { from, tip: some(tip), .. } = @grip.take() else return
    @has_dropped = true
    on.drag((from, spot_at(tip), ledge_near(easel.design, tip)))
  }

  <div class="easel">
    <Rock design={easel.design}/>
    <svg
      class="canvas tool-{easel.tool.name}"
      viewBox="0 0 {drawing_width} {drawing_height}"
      role="group"
      aria-label="The drawing"
      on.pointerdown={@has_dropped = false}
      on.pointermove={pull(event)}
      on.pointerup={let_go(event)}
      on.pointercancel={@grip = none}
    >
      <rect
        class="floor"
        role="presentation"
        width={drawing_width}
        height={drawing_height}
        on.click={if not @has_dropped { on.tap_rock(spot_at(in_scene(event))) }}
      />
      <g class="scenery">
        <rect
          class="bounds"
          x={rim}
          y={rim}
          width={drawing_width - 2 * rim}
          height={drawing_height - 2 * rim}
          rx={ledge_size}
        />
        <circle class="bounds" cx={mother.x} cy={mother.y} r={mother_size}/>
        <Tentacles
          design={@shown}
          arms={arms_on(@shown.opening)}
          grip={if easel.tool == :links { none } else { @grip }}
        />
        <g transform="translate({den.svg()})"><Mother/></g>
        <Links design={@shown} faulty={@faulty_links}/>
        if easel.tool == :links and @grip is some(Grip { from, tip: some(tip), .. }) {
          <path class="loose" d={path_through([place(@shown, from), tip])}/>
        }
      </g>
      for ledge in @shown.cave.ledges.list() {
        <g
          transform="translate({place(@shown, ledge).svg()})"
          class.at-fault={@found.any(fault => fault.ledges().has(ledge))}
        >
          <Perch
            name="spot"
            ledge={ledge}
            phase={:prowling}
            cover={cover_in(@shown, ledge)}
            is_invited={easel.tool == :links and easel.chosen is some(other) and other != ledge}
            is_starred={false}
            is_chosen={easel.chosen == ledge}
            on.pointerdown={grab(ledge, event)}
            on.pointermove={}
            on.click={if not replace(edit @has_dropped, false) { on.tap(ledge) }}
            on.keydown.enter={if not event.repeat { on.tap(ledge) }}
            on.keydown.space.prevent={if not event.repeat { on.tap(ledge) }}
          />
          <circle class="warning-ring" r={ledge_size}/>
        </g>
      }
    </svg>
  </div>
}
