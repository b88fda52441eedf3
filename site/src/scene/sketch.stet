import ../making/design { Design }
import ../rules/ledges { Ledges }
import ./layout { place }
import ./point { path_through }

// A small map of a cave, with a formation on it.
pub view Sketch(design: Design, formation: Ledges, ...svg) {
  live links =
    design.cave.pairs().map(((a, b)) => path_through([place(design, a), place(design, b)]))

  <svg class="sketch" viewBox="40 35 880 690" ...>
    <path d={@links.join("")}/>
    for ledge in design.cave.ledges.list() {
      center = place(design, ledge)
      is_held = formation.has(ledge)
      <circle class.held={is_held} cx={center.x} cy={center.y} r={if is_held { 44 } else { 20 }}/>
    }
  </svg>
}
