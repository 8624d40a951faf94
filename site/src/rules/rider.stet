// The rider: a top-heavy cook on a unicycle, who sits back against the weight of the pan.
import ./tick { tick_seconds }

pub const top_speed = 150.0

// The rider falls on leaning this many radians either way.
pub const tipping_lean = 0.8

// A lean of this many radians is worth a warning.
pub const worrying_lean = 0.35

const pan_grams = 2000

// Sitting back cancels this many grams times units of reach: a pan with one pancake, held 215 out.
const counterweight = 2250.0 * 215.0

// These say how strongly the pan, the pedals and the rider's own stiffness act on the lean.
const pan_leverage = 2.7
const pedal_kick = 0.0022
const damping = 2.6

// The wheel closes the gap to the speed that's asked for at this rate, each second.
const wheel_response = 3.5

pub table Pedal | speed: F64 {
  back          | -0.7 * top_speed
  rest          | 0.0
  forward       | top_speed
}

// All that acts on the rider's balance, apart from the pedals.
// - `reach` is how far ahead of the wheel the pan is held, and `food_grams` is what's in it.
// - `tippiness` is how fast a lean feeds on itself.
// - `wind` pushes forward when it's positive.
pub data Forces { reach: F64, food_grams: Int, tippiness: F64, wind: F64 = 0.0 }

// A positive lean is forward.
pub data Rider { x: F64, speed: F64 = 0.0, lean: F64 = 0.0, lean_speed: F64 = 0.0 }

pub fn Rider.has_tipped(self) -> Bool { @lean.abs() >= tipping_lean }

// The rider after one more tick on the wire. Speeding up tips them back, and braking tips them
// forward.
pub fn Rider.on_wire(self, pedal: Pedal, forces: Forces) -> Rider {
  rolled = @rolled(pedal)
  moment = F64(pan_grams + forces.food_grams) * forces.reach
  pull = forces.tippiness * @lean + pan_leverage * (moment / counterweight - 1.0) + forces.wind
  kick = pedal_kick * (rolled.speed - @speed)
  lean_speed = @lean_speed + (pull - damping * @lean_speed) * tick_seconds - kick
  Rider { ..rolled, lean: @lean + lean_speed * tick_seconds, lean_speed }
}

// The rider after one more tick on a platform, where nobody can fall.
pub fn Rider.on_platform(self, pedal: Pedal) -> Rider {
  Rider { ..@rolled(pedal), lean: @lean * (1.0 - 6.0 * tick_seconds), lean_speed: 0.0 }
}

fn Rider.rolled(self, pedal: Pedal) -> Rider {
  speed = @speed + (pedal.speed - @speed) * wheel_response * tick_seconds
  Rider { ..self, x: @x + speed * tick_seconds, speed }
}

// Where to hold the pan to come gently upright. It's a little past the reach that would only stop
// the lean from growing.
pub fn Rider.steadying_reach(self, forces: Forces) -> F64 {
  pull = (forces.tippiness + 0.9) * @lean + 0.4 * @lean_speed + forces.wind
  counterweight * (1.0 - pull / pan_leverage) / F64(pan_grams + forces.food_grams)
}

// The rider after one more tick of falling, head over heels.
pub fn Rider.tumbled(self) -> Rider {
  Rider { ..self, lean: @lean + 2.5 * @lean.sign() * tick_seconds, speed: 0.0 }
}
