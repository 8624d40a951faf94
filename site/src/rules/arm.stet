// The arm that holds out the pan. The pan is heavy, so it trails a little behind the player's aim.
import ./tick { tick_seconds }
import ./vector { Vector }

// The box in which the pan's middle can be held, measured from the bottom of the wheel.
pub const nearest = Vector { x: 105.0, y: -230.0 }
pub const farthest = Vector { x: 345.0, y: 50.0 }

// Where the pan is until the player moves it. That's a little out of balance, so they have to.
pub const resting = Vector { x: 205.0, y: -70.0 }

// The pan is on a spring of this frequency, in radians a second, which never overshoots.
const quickness = 12.0

pub data Arm { reach: Vector = resting, velocity: Vector = Vector {} }

pub fn within_reach(aim: Vector) -> Vector {
  Vector { x: aim.x.clamp(nearest.x, farthest.x), y: aim.y.clamp(nearest.y, farthest.y) }
}

pub fn Arm.follow(edit self, aim: Vector) {
  pull = (within_reach(aim) - @reach) * (quickness * quickness) - @velocity * (2.0 * quickness)
  @velocity += pull * tick_seconds
  @reach += @velocity * tick_seconds
}
