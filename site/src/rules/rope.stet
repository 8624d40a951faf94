// The rope, which sags under the rider, and springs back after a push.
import ./tick { tick_seconds, ticks_per_second }

// The rope is a damped spring, whose frequency is in radians a second.
const frequency = 13.0
const damping = 0.22
const push_force = 4800.0

// A push lasts for half of one swing. The next has to wait, so that pushes can't build up.
const push_ticks = 29
const rest_ticks = ticks_per_second * 9 / 10

// The rope rises through its resting place at about this speed, after a full push.
const full_rebound = 368.0

// A weaker rebound than this doesn't lift food off the pan.
const weakest_toss = 0.5

const deepest_sag = 34.0

// The rope is too taut to move at a platform, and is fully slack this far out.
const taut_length = 120.0

// `dip` is how far the rope is below its resting place, where it's slack.
pub type Rope {
  pub readonly length: F64,
  pub readonly dip: F64 = 0.0,
  speed: F64 = 0.0,
  push_strength: F64 = 0.0,
  ticks_since_push: Int = rest_ticks,
}

pub fn Rope.new(length: F64) -> Rope { Rope { length } }

// Pushes the rope down, unless it's still ringing from the last push. A full push has strength 1.
pub fn Rope.push(edit self, strength: F64) {
  if @ticks_since_push < rest_ticks { return }
  @push_strength = strength
  @ticks_since_push = 0
}

// Moves for one tick, with the rider at x. If that throws the food up, this returns how hard, where
// 1 is a full bounce.
pub fn Rope.swing(edit self, x: F64) -> F64? {
  push = if @ticks_since_push < push_ticks { @push_strength * push_force } else { 0.0 }
  @ticks_since_push = min(@ticks_since_push + 1, rest_ticks)

  was_below = @dip > 0.0
  @speed += (push - frequency * frequency * @dip - 2.0 * damping * frequency * @speed)
    * tick_seconds
  @dip += @speed * tick_seconds

  strength = -@speed * @slack(x) / full_rebound
  if was_below and @dip <= 0.0 and strength >= weakest_toss { strength } else { none }
}

// The rope's height at x, when it's still.
pub fn Rope.sag(self, x: F64) -> F64 {
  along = (x / @length).clamp(0.0, 1.0)
  deepest_sag * 4.0 * along * (1.0 - along)
}

// The rope's height at x, with the rider at `wheel_x`. The dip fades away from the wheel.
pub fn Rope.height(self, x: F64, wheel_x: F64) -> F64 {
  @sag(x) + @dip * @slack(x) * (-(x - wheel_x).abs() / 260.0).exp()
}

fn Rope.slack(self, x: F64) -> F64 { (min(x, @length - x) / taut_length).clamp(0.0, 1.0) }
