// The mother's arms. Every arm has the same number of points, so that the browser can animate one
// from ledge to ledge.
import math { pi, tau }
import ../making/design { Design }
import ../rules/game { Arms }
import ../rules/season { arm_count }
import ./grip { Grip }
import ./layout { arms_root, place }
import ./point { Point, path_through }

const reach_steps = 32
const coil_steps = 36
const root_width = 15.0
const tip_width = 1.5

data Tentacle { outline: Text, suckers: Text }

// The arm that's in the `grip` follows the pointer.
pub view Tentacles(design: Design, arms: Arms, grip: Grip?) {
  for i, arm in arms key i {
    pulled_to = if grip is some(held) and arm == held.from { held.tip } else { none }
    shape = arm.map(ledge => coiled_round(pulled_to else place(design, ledge))) else curled_up(i)
    <g class="arm" class.resting={arm is none} class.pulled={pulled_to is not none}>
      <path class="flesh" d={shape.outline}/>
      <path class="suckers" d={shape.suckers}/>
    </g>
  }
}

fn coiled_round(ledge: Point) -> Tentacle { tentacle(ledge, 41, 0.1) }

// A resting arm is curled up tight, in its own place beside the body.
fn curled_up(arm: Int) -> Tentacle {
  angle = pi * (F64(arm) / F64(arm_count - 1) * 1.2 - 0.1)
  tentacle(arms_root.ahead(angle, 78), 17, 0.55)
}

fn tentacle(center: Point, radius: F64, tightening: F64) -> Tentacle {
  points = spine(center, radius, tightening)
  outline = edge(points, pi / 2.0) + edge(points, -pi / 2.0).reversed()
  Tentacle {
    outline: path_through(outline) + "Z",
    suckers: path_through(points[..points.size - 8].reversed()),
  }
}

// The arm snakes out to one side of the center, and then winds once round it.
fn spine(center: Point, radius: F64, tightening: F64) -> List<Point> {
  side = arms_root.angle_to(center) - pi / 2.0 - 0.7
  wrist = center.ahead(side, radius)
  length = arms_root.distance_to(wrist)
  shoulder = arms_root.ahead(arms_root.angle_to(center) - 0.25, length * 0.45)
  elbow = wrist.ahead(side - pi / 2.0, length * 0.45)

  reach = List.filled_by(
    reach_steps,
    step => curve(arms_root, shoulder, elbow, wrist, F64(step) / F64(reach_steps)),
  )
  coil = List.filled_by(coil_steps, step => {
    share = F64(step) / F64(coil_steps)
    center.ahead(side + tau * share * (0.9 + tightening * 0.6), radius * (1.0 - tightening * share))
  })

  reach + coil
}

// A point on a cubic Bézier curve.
fn curve(a: Point, b: Point, c: Point, d: Point, share: F64) -> Point {
  middle = b.toward(c, share)
  a.toward(b, share).toward(middle, share).toward(middle.toward(c.toward(d, share), share), share)
}

// One side of the arm, which tapers toward the tip.
fn edge(points: [Point], turn: F64) -> List<Point> {
  last = points.size - 1
  List.filled_by(points.size, i => {
    heading = points[max(i - 1, 0)].angle_to(points[min(i + 1, last)])
    points[i].ahead(heading + turn, root_width + (tip_width - root_width) * F64(i) / F64(last))
  })
}
