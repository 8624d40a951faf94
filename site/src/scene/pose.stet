// Works out where the rider's limbs go. Points are measured from the bottom of the wheel.
import math { pi }
import ../rules/motion { pan_radius }
import ../rules/rider { Rider }
import ../rules/vector { Vector }

pub const wheel_radius = 33.0
pub const hub = Vector { y: -wheel_radius }

// The rider is drawn sitting this far back, in radians, when they're in balance.
const sit_back = 0.1

const crank_length = 15.0

pub data Limb { root: Vector, joint: Vector, end: Vector }

// `tilt` turns the body about the hub, and `roll` turns the wheel.
pub data Pose {
  tilt: F64,
  roll: F64,
  near_leg: Limb,
  far_leg: Limb,
  pan_arm: Limb,
  free_arm: Limb,
  pan_socket: Vector,
}

pub fn Pose.new(rider: Rider, pan: Vector) -> Pose {
  tilt = rider.lean - sit_back
  roll = rider.x / wheel_radius
  hip = hub + turned(Vector { x: -4.0, y: -82.0 }, tilt)
  shoulder = hub + turned(Vector { y: -134.0 }, tilt)
  pan_socket = pan + Vector { x: -pan_radius - 10.0, y: -8.0 }
  to_pan = pan_socket - shoulder
  hand = shoulder + to_pan * min(0.5, 68.0 / max(to_pan.length(), 1.0))

  // The free arm flies up as the lean grows.
  flail = turned(Vector { x: -62.0 }, tilt - 0.25 + 2.0 * rider.lean.abs())

  Pose {
    tilt,
    roll,
    near_leg: limb(hip, hub + turned(Vector { x: crank_length }, roll), 52.0, -1.0),
    far_leg: limb(hip, hub + turned(Vector { x: crank_length }, roll + pi), 52.0, -1.0),
    pan_arm: limb(shoulder, hand, 36.0, 1.0),
    free_arm: limb(shoulder, shoulder + flail, 34.0, -1.0),
    pan_socket,
  }
}

fn turned(point: Vector, radians: F64) -> Vector {
  (sin, cos) = (radians.sin(), radians.cos())
  Vector { x: point.x * cos - point.y * sin, y: point.x * sin + point.y * cos }
}

// Two bones of one length, whose joint sticks out to the side that `bend` gives by its sign.
fn limb(root: Vector, end: Vector, bone: F64, bend: F64) -> Limb {
  span = end - root
  length = max(span.length(), 0.001)
  rise = max(bone * bone - length * length / 4.0, 0.0).sqrt()
  sideways = Vector { x: -span.y, y: span.x } * (bend * rise / length)
  Limb { root, joint: root + span / 2.0 + sideways, end }
}

// The pan's handle is a pair of lazy tongs. This is one of their two zigzags, chosen by `side`.
pub fn tongs(from: Vector, to: Vector, side: F64) -> List<Vector> {
  links = 8
  var points: List<Vector> = [from]
  for i in 0..links {
    start = from + (to - from) * (F64(i) / F64(links))
    end = from + (to - from) * (F64(i + 1) / F64(links))
    points.push(limb(start, end, 17.0, if i % 2 == 0 { side } else { -side }).joint)
  }

  points.push(to)
  points
}
