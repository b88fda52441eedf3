// The cave itself, which doesn't change during a game. It's a drawing of its own, behind the
// pieces, so that its filters aren't run again whenever an arm moves.
import random
import ../levels { Level }
import ../rules/ledges { letter }
import ./layout { den, place, scene_height, scene_width }
import ./point { Point, path_through }

fn specks() -> List<Point> {
  var rng = random.new(8)
  List.filled_by(70, _ => Point(rng.float() * scene_width, rng.float() * scene_height))
}

pub view Rock(level: Level) {
  <svg class="rock" viewBox="0 0 {scene_width} {scene_height}" aria-hidden="true">
    <filter id="rough">
      <feTurbulence type="fractalNoise" baseFrequency="0.022" numOctaves="3"/>
      <feDisplacementMap in="SourceGraphic" scale="34" xChannelSelector="R" yChannelSelector="G"/>
      <feGaussianBlur stdDeviation="0.6"/>
    </filter>
    <g filter="url(#rough)">
      <g class="far"><Hollows level={level} width={104}/></g>
      <g class="wall"><Hollows level={level} width={68}/></g>
      <g class="water"><Hollows level={level} width={38}/></g>
    </g>
    for i, speck in specks() key i {
      <circle class="speck" cx={speck.x} cy={speck.y} r={1 + i % 2}/>
    }
    for (a, b) in level.cave().pairs() key "{a}-{b}" {
      <path
        class="tunnel"
        data-link="{letter(a)}{letter(b)}"
        d={path_through([place(level, a), place(level, b)])}
      />
    }
  </svg>
}

view Hollows(level: Level, width: Int) {
  <circle class="den" cx={den.x} cy={den.y - 15.0} r={75 + width}/>
  for (a, b) in level.cave().pairs() key "{a}-{b}" {
    <path
      stroke="currentColor"
      stroke-width={width}
      d={path_through([place(level, a), place(level, b)])}
    />
  }
  for ledge in level.cave().ledges.list() {
    <circle cx={place(level, ledge).x} cy={place(level, ledge).y} r={44 + width / 3}/>
  }
}
