// The understudy plays by the same controls as a person. It performs behind the menu, and shows
// the tests that each act can be won.
import ./crossing { Crossing, Input }
import ./food { Food, strip_count }
import ./rider { Pedal }
import ./torch { Torch, coordinate, heat_at }
import ./vector { Vector }
import ./verdict { mean_doneness }

// A side is done once no torch would do it this much good.
const least_benefit = 2500

// The heights at which the pan is held, to cook and not to.
const low = 35.0
const high = -200.0

// The understudy stops pedaling this near to where it wants to be.
const near_enough = 14.0

// The places under the pan where the understudy thinks of putting a torch.
const spots = [-75, -50, -25, 0, 25, 50, 75]

// How much good a torch would do, this far from the middle of the pan. Heat helps a strip that's
// underdone, and harms one that's done.
fn benefit(trip: Crossing, torch_x: Int) -> Int {
  flame = [Torch { x: torch_x, y: 0, power: 100 }]
  var total = 0
  for item in trip.foods {
    :in_pan(slide) = item.place else continue
    for strip in 0..strip_count {
      need = item.wanted_doneness(item.side_down) - item.doneness(item.side_down, strip)
      total += (need - 8) * heat_at(flame, Vector { x: slide.offset + item.strip_offset(strip) })
    }
  }

  total
}

fn needs_a_flip(item: Food) -> Bool {
  up = item.side_down.other()
  item.wanted_doneness(up) - mean_doneness(item, up) > 40
}

pub fn choose(trip: Crossing) -> Input {
  steady = trip.rider.steadying_reach(trip.forces())
  if trip.foods.any(item => item.is_in_air()) { return chase(trip, steady) }

  best = spots.max_by(spot => benefit(trip, spot)) else panic("there are spots")
  if benefit(trip, best) > least_benefit { return cook(trip, best, steady) }

  aim = Vector { x: steady, y: high }
  if trip.foods.any(item => item.is_in_pan() and needs_a_flip(item)) {
    return Input { aim, bounces: trip.rider.speed.abs() < 10.0 and trip.rider.lean.abs() < 0.15 }
  }

  Input { pedal: toward(trip, 1000.0), aim }
}

// Keeps the pan under the middle of what's in the air.
fn chase(trip: Crossing, steady: F64) -> Input {
  ahead = trip.foods.filter_map(item => match item.place {
    :in_air(flight) =>
      flight.position.x + 0.3 * (flight.velocity.x - trip.rider.speed) - trip.rider.x
    else => none
  })

  middle = ahead.sum() / F64(ahead.size)
  Input { aim: Vector { x: steady.clamp(middle - 15.0, middle + 15.0), y: trip.arm.reach.y } }
}

// Brings this spot of the pan over the nearest torch, and dips the pan whenever that helps.
fn cook(trip: Crossing, spot: Int, steady: F64) -> Input {
  pan_x = coordinate(trip.pan().x)
  post = trip.course.posts.min_by(post => (coordinate(post.x) - pan_x).abs()) else panic("no torch")
  torch_x = post.torch_at(trip.ticks).x - pan_x
  helps = F64((torch_x - spot).abs()) <= near_enough + 1.0
    or benefit(trip, torch_x) > benefit(trip, spot) / 2
  aim = Vector { x: steady, y: if helps { low } else { high } }
  Input { pedal: toward(trip, post.x - F64(pan_x + spot)), aim }
}

// Pedals to close a gap, and slows down for knots.
fn toward(trip: Crossing, gap: F64) -> Pedal {
  is_near_knot = trip.course.knots.any(knot => (knot - trip.rider.x).abs() < 110.0)
  if is_near_knot and trip.rider.speed.abs() > 25.0 { return :rest }

  left = gap - 0.6 * trip.rider.speed
  if left > near_enough { :forward } else if left < -near_enough { :back } else { :rest }
}
