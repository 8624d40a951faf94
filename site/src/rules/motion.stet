// How food slides about the pan, leaves it, flies and lands.
import ./food { Flight, Food, Slide }
import ./tick { tick_seconds }
import ./vector { Vector }

// The pan's floor reaches this far to each side of its middle.
pub const pan_radius = 86.0

// Food that falls this far below the wire is gone.
pub const drop_depth = 380.0

// Gravity is gentle, to give the player time to get the pan underneath.
const gravity = 860.0

// A full bounce throws food up, and a little forward, so the pan has to go after it.
const toss_velocity = Vector { x: 70.0, y: -500.0 }
const toss_seconds = -2.0 * toss_velocity.y / gravity

// Food that hits the rim faster than this jumps over it.
const rim_jump_speed = 520.0

// The pan as the food meets it during one tick: where its middle was, and where it is now.
pub data Pan { from: Vector, to: Vector, acceleration: F64 = 0.0 }

fn Pan.speed(self) -> F64 { (@to.x - @from.x) / tick_seconds }

// What moving can't do to food: cook it, turn it into another dish, serve it or bring it back.
pub spec fn has_only_moved(before: Food, after: Food) -> Bool {
  after.dish == before.dish
    and after.first == before.first
    and after.second == before.second
    and after.is_served() == before.is_served()
    and (after.is_dropped() or not before.is_dropped())
}

// Whether food that flies from one point to the other comes down on the pan: it starts above the
// floor, ends below it, and is inside the rim. This is kept apart from `fly`, which it checks.
pub spec fn comes_down_on(from: Vector, to: Vector, pan_was: Vector, pan: Vector) -> Bool {
  from.y <= pan_was.y and pan.y < to.y and (to.x - pan.x).abs() <= pan_radius
}

// Food that's caught is in the pan, unless it has been served, or thrown again from its floor, in
// the same tick.
spec fn has_landed(food: Food, pan: Vector) -> Bool {
  match food.place {
    :in_pan(_) | :served => true
    :in_air(flight) => flight.position.y == pan.y
    :dropped => false
  }
}

// What one tick does to food that was in the air, while the pan moves from `pan_was` to `pan`. It's
// caught if it comes down on the pan, on the side that's then lower. Otherwise it flies on, unless
// it has fallen too far.
pub spec fn has_flown_by_rule(
  before: Food,
  after: Food,
  pan_was: Vector,
  pan: Vector,
  wind: F64,
) -> Bool {
  :in_air(flight) = before.place else return true
  next = flown(flight, wind)
  if comes_down_on(flight.position, next.position, pan_was, pan) {
    has_landed(after, pan) and (after.side_down != before.side_down) == next.is_upside_down()
  } else if next.position.y > drop_depth {
    after.is_dropped() and after.side_down == before.side_down
  } else {
    identical(after.place, :in_air(next)) and after.side_down == before.side_down
  }
}

// Moves food for one tick.
pub fn advance(edit food: Food, pan: Pan, wind: F64) {
  claim has_only_moved(old food, food)

  // Food only turns over by landing in the pan, and is only dropped from the air.
  claim if food.side_down != old food.side_down { old food.is_in_air() and food.is_in_pan() }
  claim if old food.is_in_pan() { not food.is_dropped() }

  // Food is caught when it comes down on the pan, and at no other time.
  claim has_flown_by_rule(old food, food, pan.from, pan.to, wind)
  claim if old food.place is :in_air(flight) {
    food.is_in_pan()
      == comes_down_on(flight.position, flown(flight, wind).position, pan.from, pan.to)
  }

  match food.place {
    :in_pan(slide) => slide_along(edit food, slid(slide, food.dish.grip, pan), pan)
    :in_air(flight) => fly(edit food, flight, flown(flight, wind), pan)
    :served | :dropped => return
  }
}

// Throws food that's in the pan, with a strength of 1 for a full bounce.
pub fn toss(edit food: Food, pan: Pan, strength: F64) {
  claim has_only_moved(old food, food) and not food.is_in_pan()

  // Other food is left alone, and what's thrown starts from the pan's floor.
  claim if not old food.is_in_pan() { identical(food, old food) }
  claim if old food.is_in_pan() and not pan.to.y.is_nan() { has_landed(food, pan.to) }

  :in_pan(slide) = food.place else return
  position = pan.to + Vector { x: slide.offset }
  velocity = toss_velocity * strength + Vector { x: pan.speed() + slide.speed }
  spin = strength * food.dish.spin / toss_seconds
  food.move_to(:in_air(Flight { position, velocity, spin }))
}

// The pan is a shallow bowl that moves out from under the food, and friction drags the food along.
fn slid(slide: Slide, grip: F64, pan: Pan) -> Slide {
  free_speed = slide.speed - (pan.acceleration + 4.0 * slide.offset) * tick_seconds
  friction = (grip + 3.0 * free_speed.abs()) * tick_seconds
  speed = free_speed - free_speed.clamp(-friction, friction)
  Slide { offset: slide.offset + speed * tick_seconds, speed }
}

fn slide_along(edit food: Food, slide: Slide, pan: Pan) {
  proved require food.is_in_pan()

  offset = inside_rim(food, slide.offset)
  if offset == slide.offset {
    food.move_to(:in_pan(slide))
  } else if slide.speed.abs() < rim_jump_speed {
    food.move_to(:in_pan(Slide { offset, speed: -0.2 * slide.speed }))
  } else {
    velocity = Vector { x: pan.speed() + 0.6 * slide.speed, y: -260.0 }
    food.move_to(:in_air(Flight { position: pan.to + Vector { x: offset }, velocity }))
  }
}

fn inside_rim(food: Food, offset: F64) -> F64 {
  room = pan_radius - food.dish.width / 2.0
  offset.clamp(-room, room)
}

// A flight one tick later, if nothing is in the way.
pub fn flown(flight: Flight, wind: F64) -> Flight {
  velocity = flight.velocity + Vector { x: 220.0 * wind, y: gravity } * tick_seconds
  position = flight.position + velocity * tick_seconds
  Flight { ..flight, position, velocity, turn: flight.turn + flight.spin * tick_seconds }
}

fn fly(edit food: Food, from: Flight, to: Flight, pan: Pan) {
  proved require food.is_in_air()

  offset = to.position.x - pan.to.x
  meets_pan = from.position.y <= pan.from.y and to.position.y > pan.to.y
  if meets_pan and offset.abs() <= pan_radius {
    if to.is_upside_down() { food.turn_over() }
    speed = 0.25 * (to.velocity.x - pan.speed())
    food.move_to(:in_pan(Slide { offset: inside_rim(food, offset), speed }))
  } else if to.position.y > drop_depth {
    food.move_to(:dropped)
  } else {
    food.move_to(:in_air(to))
  }
}

// Eases a piece of food away from any that it overlaps in the pan. `foods` is all of them, with
// this one at `index`.
pub fn make_room(edit food: Food, index: Int, foods: [Food]) {
  claim has_only_moved(old food, food)

  :in_pan(slide) = food.place else return
  var Slide { offset, speed } = slide
  for other_index, other in foods {
    :in_pan(neighbor) = other.place else continue
    overlap = (food.dish.width + other.dish.width) / 2.0 - (slide.offset - neighbor.offset).abs()
    if other_index == index or overlap <= 0.0 { continue }

    away = if (slide.offset, index) < (neighbor.offset, other_index) { -1.0 } else { 1.0 }
    offset += away * overlap * 0.3
    if away * (neighbor.speed - slide.speed) > 0.0 { speed += (neighbor.speed - slide.speed) / 2.0 }
  }

  food.move_to(:in_pan(Slide { offset: inside_rim(food, offset), speed }))
}
