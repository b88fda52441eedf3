// The cave itself, which doesn't change during a game. It's a drawing of its own, behind the
// pieces, so that its filters aren't run again whenever an arm moves.
import random
import ../making/design { Design, mother_middle }
import ./layout { place, scene_height, scene_width }
import ./point { Point, path_through }

fn specks() -> List<Point> {
  var rng = random.new(8)
  List.filled_by(70, _ => Point(rng.float() * scene_width, rng.float() * scene_height))
}

pub view Rock(design: Design) {
  <svg class="rock" viewBox="0 0 {scene_width} {scene_height}" aria-hidden="true">
    <filter id="rough">
      <feTurbulence type="fractalNoise" baseFrequency="0.022" numOctaves="3"/>
      <feDisplacementMap in="SourceGraphic" scale="34" xChannelSelector="R" yChannelSelector="G"/>
      <feGaussianBlur stdDeviation="0.6"/>
    </filter>
    <g filter="url(#rough)">
      <g class="far"><Hollows design={design} width={104}/></g>
      <g class="wall"><Hollows design={design} width={68}/></g>
      <g class="water"><Hollows design={design} width={38}/></g>
    </g>
    for i, speck in specks() key i {
      <circle class="speck" cx={speck.x} cy={speck.y} r={1 + i % 2}/>
    }
  </svg>
}

view Hollows(design: Design, width: Int) {
  <circle class="den" cx={mother_middle.x} cy={mother_middle.y} r={75 + width}/>
  for (a, b) in design.cave.pairs() key "{a}-{b}" {
    <path
      stroke="currentColor"
      stroke-width={width}
      d={path_through([place(design, a), place(design, b)])}
    />
  }
  for ledge in design.cave.ledges.list() {
    <circle cx={place(design, ledge).x} cy={place(design, ledge).y} r={44 + width / 3}/>
  }
}
