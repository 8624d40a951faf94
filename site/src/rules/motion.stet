// How food slides about the pan, leaves it, flies and lands.
import ./food { Flight, Food, Slide }
import ./tick { tick_seconds }
import ./vector { Vector }

// The pan's floor reaches this far to each side of its middle.
pub const pan_radius = 86.0

// Food that falls this far below the wire is gone.
pub const drop_depth = 380.0

// Gravity is gentle, to give the player time to get the pan underneath.
const gravity = 860.0

// A full bounce throws food up, and a little forward, so the pan has to go after it.
const toss_velocity = Vector { x: 70.0, y: -500.0 }
const rise_seconds = -toss_velocity.y / gravity

// Food that the pan pushes up leaves it at least this fast. It gains no more from a faster pan,
// which could bat it out of the picture.
const nudge_speed = 120.0

// Food that hits the rim faster than this jumps over it.
const rim_jump_speed = 520.0

// The pan as the food meets it during one tick: where its middle was, and where it is now.
pub data Pan { from: Vector, to: Vector, acceleration: F64 = 0.0 }

fn Pan.speed(self) -> F64 { (@to.x - @from.x) / tick_seconds }

// What moving can't do to food: cook it, change its dish or its wish, serve it or bring it back.
pub spec fn has_only_moved(before: Food, after: Food) -> Bool {
  after.dish == before.dish
    and after.wish == before.wish
    and after.first == before.first
    and after.second == before.second
    and after.is_served() == before.is_served()
    and (after.is_dropped() or not before.is_dropped())
}

// Whether food that flies from one point to the other meets the pan: it starts above the floor,
// would end below it, and is inside the rim. This is kept apart from `fly`, which it checks.
spec fn meets(from: Vector, to: Vector, pan_was: Vector, pan: Vector) -> Bool {
  from.y <= pan_was.y and pan.y < to.y and (to.x - pan.x).abs() <= pan_radius
}

// Whether food meets the pan during the next tick, and isn't rising.
pub spec fn comes_down_on(flight: Flight, wind: F64, pan_was: Vector, pan: Vector) -> Bool {
  meets(flight.position, flown(flight, wind).position, pan_was, pan)
    and not (flight.velocity.y < 0.0)
}

// Food that's caught is in the pan, unless it has been served, or thrown again from its floor, in
// the same tick.
spec fn has_landed(food: Food, pan: Vector) -> Bool {
  match food.place {
    :in_pan(_) | :served => true
    :in_air(flight) => flight.position.y == pan.y
    :dropped => false
  }
}

// Food that's pushed is on the pan's floor and still rising, at its own speed or at just 120.
// Nothing else about its flight changes.
spec fn is_pushed_up(food: Food, unhindered: Flight, pan: Vector) -> Bool {
  :in_air(flight) = food.place else return false
  position = Vector { x: unhindered.position.x, y: pan.y }
  velocity = Vector { x: unhindered.velocity.x, y: flight.velocity.y }
  identical(flight, Flight { ..unhindered, position, velocity })
    and (velocity.y == -120.0 or velocity.y == unhindered.velocity.y)
    and velocity.y < 0.0
}

// What one tick does to food that was in the air, while the pan moves from `pan_was` to `pan`. It's
// caught if it comes down on the pan, on the side that its throw settled, and pushed on up if the
// pan meets it while it's rising. Otherwise it flies on, unless it has fallen too far.
pub spec fn has_flown_by_rule(
  before: Food,
  after: Food,
  pan_was: Vector,
  pan: Vector,
  wind: F64,
) -> Bool {
  :in_air(flight) = before.place else return true
  next = flown(flight, wind)
  if comes_down_on(flight, wind, pan_was, pan) {
    has_landed(after, pan) and (after.side_down != before.side_down) == flight.turns_over
  } else if meets(flight.position, next.position, pan_was, pan) {
    is_pushed_up(after, next, pan) and after.side_down == before.side_down
  } else if next.position.y > drop_depth {
    after.is_dropped() and after.side_down == before.side_down
  } else {
    identical(after.place, :in_air(next)) and after.side_down == before.side_down
  }
}

// Moves food for one tick.
pub fn advance(edit food: Food, pan: Pan, wind: F64) {
  claim has_only_moved(old food, food)

  // Food only turns over by landing in the pan, and is only dropped from the air.
  claim if food.side_down != old food.side_down { old food.is_in_air() and food.is_in_pan() }
  claim if old food.is_in_pan() { not food.is_dropped() }

  // Food is caught when it comes down on the pan, and at no other time.
  claim has_flown_by_rule(old food, food, pan.from, pan.to, wind)
  claim if old food.place is :in_air(flight) {
    food.is_in_pan() == comes_down_on(flight, wind, pan.from, pan.to)
  }

  // Nothing but a throw sets food turning over, and nothing that happens in the air stops it.
  claim if food.is_in_air() { food.is_turning_over() == old food.is_turning_over() }

  match food.place {
    :in_pan(slide) => slide_along(edit food, slid(slide, food.dish.grip, pan), pan)
    :in_air(flight) => fly(edit food, flight, flown(flight, wind), pan)
    :served | :dropped => return
  }
}

// Throws food that's in the pan, with a strength of 1 for a full bounce.
pub fn toss(edit food: Food, pan: Pan, strength: F64) {
  claim has_only_moved(old food, food) and not food.is_in_pan()

  // Other food is left alone, and what's thrown starts from the pan's floor.
  claim if not old food.is_in_pan() { identical(food, old food) }
  claim if old food.is_in_pan() and not pan.to.y.is_nan() { has_landed(food, pan.to) }

  // The dish and the strength alone say whether it turns over. An egg never does, and all else does
  // after a full bounce, which is as weak as 0.85 on a rope that's still ringing.
  claim if old food.is_in_pan() {
    food.is_turning_over() == (food.dish.flip is some(least) and strength >= least)
  }

  claim if old food.is_in_pan() and food.dish == :egg { not food.is_turning_over() }
  claim if old food.is_in_pan() and food.dish != :egg and strength >= 0.85 {
    food.is_turning_over()
  }

  :in_pan(slide) = food.place else return
  position = pan.to + Vector { x: slide.offset }
  velocity = toss_velocity * strength + Vector { x: pan.speed() + slide.speed }
  turns_over = food.dish.flip is some(least) and strength >= least

  // It has finished turning by the top of its flight, which is the soonest that it can be caught.
  spin = 1.0 / (strength * rise_seconds)
  food.move_to(:in_air(Flight { position, velocity, turns_over, spin }))
}

// The pan is a shallow bowl that moves out from under the food, and friction drags the food along.
fn slid(slide: Slide, grip: F64, pan: Pan) -> Slide {
  free_speed = slide.speed - (pan.acceleration + 4.0 * slide.offset) * tick_seconds
  friction = (grip + 3.0 * free_speed.abs()) * tick_seconds
  speed = free_speed - free_speed.clamp(-friction, friction)
  Slide { offset: slide.offset + speed * tick_seconds, speed }
}

fn slide_along(edit food: Food, slide: Slide, pan: Pan) {
  proved require food.is_in_pan()

  offset = inside_rim(food, slide.offset)
  if offset == slide.offset {
    food.move_to(:in_pan(slide))
  } else if slide.speed.abs() < rim_jump_speed {
    food.move_to(:in_pan(Slide { offset, speed: -0.2 * slide.speed }))
  } else {
    velocity = Vector { x: pan.speed() + 0.6 * slide.speed, y: -260.0 }
    food.move_to(:in_air(Flight { position: pan.to + Vector { x: offset }, velocity }))
  }
}

fn inside_rim(food: Food, offset: F64) -> F64 {
  room = pan_radius - food.dish.width / 2.0
  offset.clamp(-room, room)
}

// A flight one tick later, if nothing is in the way.
pub fn flown(flight: Flight, wind: F64) -> Flight {
  velocity = flight.velocity + Vector { x: 220.0 * wind, y: gravity } * tick_seconds
  position = flight.position + velocity * tick_seconds
  Flight { ..flight, position, velocity, spun: min(flight.spun + flight.spin * tick_seconds, 1.0) }
}

fn fly(edit food: Food, from: Flight, to: Flight, pan: Pan) {
  proved require food.is_in_air()

  offset = to.position.x - pan.to.x
  passes_floor = from.position.y <= pan.from.y and to.position.y > pan.to.y
  meets_pan = passes_floor and offset.abs() <= pan_radius
  if meets_pan and from.velocity.y < 0.0 {
    position = Vector { ..to.position, y: pan.to.y }
    velocity = Vector { ..to.velocity, y: min(to.velocity.y, -nudge_speed) }
    food.move_to(:in_air(Flight { ..to, position, velocity }))
  } else if meets_pan {
    if to.turns_over { food.turn_over() }
    speed = 0.25 * (to.velocity.x - pan.speed())
    food.move_to(:in_pan(Slide { offset: inside_rim(food, offset), speed }))
  } else if to.position.y > drop_depth {
    food.move_to(:dropped)
  } else {
    food.move_to(:in_air(to))
  }
}

// Eases a piece of food away from any that it overlaps in the pan. `foods` is all of them, with
// this one at `index`.
pub fn make_room(edit food: Food, index: Int, foods: [Food]) {
  claim has_only_moved(old food, food)

  :in_pan(slide) = food.place else return
  var Slide { offset, speed } = slide
  for other_index, other in foods {
    :in_pan(neighbor) = other.place else continue
    overlap = (food.dish.width + other.dish.width) / 2.0 - (slide.offset - neighbor.offset).abs()
    if other_index == index or overlap <= 0.0 { continue }

    away = if (slide.offset, index) < (neighbor.offset, other_index) { -1.0 } else { 1.0 }
    offset += away * overlap * 0.3
    if away * (neighbor.speed - slide.speed) > 0.0 { speed += (neighbor.speed - slide.speed) / 2.0 }
  }

  food.move_to(:in_pan(Slide { offset: inside_rim(food, offset), speed }))
}
