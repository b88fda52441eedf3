// Draws the cave that's being made. It reports taps and drags, and changes nothing itself.
import ../making/design {
  Design, Spot, drawing_height, drawing_width, ledge_radius, mother_middle, mother_radius, rim,
}
import ../making/easel { Easel }
import ../making/faults { faults }
import ../rules/game { Arms }
import ../rules/ledges { Ledge, Ledges }
import ../rules/season { arm_count }
import ./creatures { Mother }
import ./grip { Grip, dragging, in_scene }
import ./layout { arms_root, place }
import ./links { Links }
import ./perch { Perch, cover_of }
import ./point { Point, path_through }
import ./rock { Rock }
import ./tentacle { Tentacles }

// A pointer can leave the drawing, but a ledge stops at its edge, where it can be picked up again.
fn spot_at(point: Point) -> Spot {
  Spot(
    point.x.round().to_int_clamped(0, drawing_width),
    point.y.round().to_int_clamped(0, drawing_height),
  )
}

fn arms_on(opening: Ledges) -> Arms {
  var arms: Arms = [none; arm_count]
  for i, ledge in opening.list() { arms[i] = ledge }
  arms
}

pub view DrawingBoard(
  easel: Easel,
  on.tap: Ledge,
  on.tap_rock: Spot,
  on.drag: (Ledge, Spot, Ledge?),
) {
  live hand = dragging(
    easel.design,
    if easel.tool == :ledges { 0.0 } else { F64(ledge_radius) },
    on.drop: on.drag((value.from, spot_at(value.at), value.onto)),
  )

  // A ledge follows the pointer, but the rock is slow to draw, and waits until it's dropped.
  live shown: Design = {
    var moved = copy easel.design
    if easel.tool == :ledges and @hand.grip is some(Grip { from, tip: some(tip), .. }) {
      moved.spots[from] = spot_at(tip)
    }

    moved
  }

  live exposed = @shown.cave.gaps(@shown.opening)
  live found = faults(@shown)
  live faulty_links =
    @found.filter_map(fault => if fault is :link_through(a, b, _) { some((a, b)) } else { none })

  <div class="easel">
    <Rock design={easel.design}/>
    <svg
      class="canvas tool-{easel.tool.name}"
      viewBox="0 0 {drawing_width} {drawing_height}"
      role="group"
      aria-label="The drawing"
      on.pointerdown={@hand.press()}
      on.pointermove={@hand.pull(event)}
      on.pointerup={@hand.let_go(event)}
      on.pointercancel={@hand.cancel()}
    >
      <rect
        class="floor"
        role="presentation"
        width={drawing_width}
        height={drawing_height}
        on.click={if @hand.click() { on.tap_rock(spot_at(in_scene(event))) }}
      />
      <g class="scenery">
        <rect
          class="bounds"
          x={rim}
          y={rim}
          width={drawing_width - 2 * rim}
          height={drawing_height - 2 * rim}
          rx={ledge_radius}
        />
        <circle class="bounds" cx={mother_middle.x} cy={mother_middle.y} r={mother_radius}/>
        <Tentacles
          design={@shown}
          arms={arms_on(@shown.opening)}
          grip={if easel.tool == :links { none } else { @hand.grip }}
        />
        <g transform="translate({arms_root.svg()})"><Mother/></g>
        <Links design={@shown} faulty={@faulty_links}/>
        if easel.tool == :links and @hand.grip is some(Grip { from, tip: some(tip), .. }) {
          <path class="loose" d={path_through([place(@shown, from), tip])}/>
        }
      </g>
      for ledge in @shown.cave.ledges.list() {
        <g
          transform="translate({place(@shown, ledge).svg()})"
          class.at-fault={@found.any(fault => fault.ledges().has(ledge))}
        >
          <Perch
            name="spot"
            ledge={ledge}
            phase={:prowling}
            cover={cover_of(ledge, @shown.opening, @exposed)}
            is_invited={easel.tool == :links and easel.chosen is some(other) and other != ledge}
            is_starred={false}
            is_chosen={easel.chosen == ledge}
            hand={@hand}
            can_grab={easel.tool != :eraser}
            on.tap={on.tap(ledge)}
          />
          <circle class="warning-ring" r={ledge_radius}/>
        </g>
      }
    </svg>
  </div>
}
