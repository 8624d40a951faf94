// The rope, which sags under the rider, and springs back after a push.
import ./tick { tick_seconds, ticks_per_second }

// The rope is a damped spring, whose frequency is in radians a second.
const frequency = 13.0
const damping = 0.22
const push_force = 4800.0

// A push lasts for half of one swing. The next has to wait, so that pushes can't build up.
const push_ticks = 29
const rest_ticks = ticks_per_second * 9 / 10

// The rope rises through its resting place at about this speed, after a full push.
const full_rebound = 368.0

// A weaker rebound than this doesn't lift food off the pan.
const weakest_toss = 0.5

const deepest_sag = 34.0

// The rope is too taut to move at a platform, and is fully slack this far out.
const taut_length = 120.0

// `dip` is how far it's below its resting place.
data Spring {
  dip: F64 = 0.0,
  speed: F64 = 0.0,
  push_strength: F64 = 0.0,
  ticks_since_push: Int = rest_ticks,
}

fn Spring.is_ringing(self) -> Bool { @ticks_since_push < rest_ticks }

fn Spring.push(edit self, strength: F64) {
  if @is_ringing() { return }
  @push_strength = strength
  @ticks_since_push = 0
}

fn Spring.swing(edit self) {
  push = if @ticks_since_push < push_ticks { @push_strength * push_force } else { 0.0 }
  @ticks_since_push = min(@ticks_since_push + 1, rest_ticks)
  @speed += (push - frequency * frequency * @dip - 2.0 * damping * frequency * @speed)
    * tick_seconds
  @dip += @speed * tick_seconds
}

// The rope moves by the sum of two springs. Only `bounce` throws food. Gentle knots go to `tremor`,
// where they can't delay a bounce or take from it.
pub type Rope { pub readonly length: F64, bounce: Spring = Spring {}, tremor: Spring = Spring {} }

pub fn Rope.new(length: F64) -> Rope { Rope { length } }

// How far the rope is below its resting place, where it's slack.
pub fn Rope.dip(self) -> F64 { @bounce.dip + @tremor.dip }

// Pushes the rope down, unless it's still ringing from the last push. A full push has strength 1.
pub fn Rope.push(edit self, strength: F64) { @bounce.push(strength) }

// Rolls over a knot at x. That only counts as a push if it's hard enough to throw the food.
pub fn Rope.bump(edit self, strength: F64, x: F64) {
  if @bounce.is_ringing() { return }
  if @would_throw(strength, x) { @push(strength) } else { @tremor.push(strength) }
}

// What's left of the last bounce adds to a push or takes from it, so this tries it on a copy.
fn Rope.would_throw(self, strength: F64, x: F64) -> Bool {
  var trial = copy self
  trial.push(strength)
  for _ in 0..rest_ticks {
    if trial.swing(x) is not none { return true }
  }

  false
}

// Moves for one tick, with the rider at x. If that throws the food up, this returns how hard, where
// 1 is a full bounce.
pub fn Rope.swing(edit self, x: F64) -> F64? {
  was_below = @bounce.dip > 0.0
  @bounce.swing()
  @tremor.swing()

  strength = -@bounce.speed * @slack(x) / full_rebound
  if was_below and @bounce.dip <= 0.0 and strength >= weakest_toss { strength } else { none }
}

// The rope's height at x, when it's still.
pub fn Rope.sag(self, x: F64) -> F64 {
  along = (x / @length).clamp(0.0, 1.0)
  deepest_sag * 4.0 * along * (1.0 - along)
}

// The rope's height at x, with the rider at `wheel_x`. The dip fades away from the wheel.
pub fn Rope.height(self, x: F64, wheel_x: F64) -> F64 {
  @sag(x) + @dip() * @slack(x) * (-(x - wheel_x).abs() / 260.0).exp()
}

fn Rope.slack(self, x: F64) -> F64 { (min(x, @length - x) / taut_length).clamp(0.0, 1.0) }
