import ./arm { Arm }
import ./dish { Dish }

fn still_at(x: F64, y: F64 = 0.0) -> Pan { Pan { from: Vector { x, y }, to: Vector { x, y } } }

// Tosses a dish from the origin, and holds the pan in one place until the food has come down.
fn tossed(dish: Dish, strength: F64, pan: Pan, wind: F64 = 0.0) -> Food {
  var food = Food(dish, 0.0)
  toss(edit food, still_at(0.0), strength)
  while food.is_in_air() { advance(edit food, pan, wind) }
  food
}

test "a full bounce flips everything but an egg, if the pan gets underneath" {
  dish = each(Dish.all)
  food = tossed(dish, 1.0, still_at(80.0))
  expect food.is_in_pan()
  expect (food.side_down == :second) == (dish != :egg)
}

test "an egg isn't flipped even by the hardest bounce, from the highest pan to the lowest" {
  // One bounce after another throws with a strength of up to 1.07. The arm can come down by 280,
  // and the rope by another 60.
  egg = tossed(:egg, 1.1, still_at(130.0, y: 340.0))
  expect egg.is_in_pan() and egg.side_down == :first
}

test "a weak bounce doesn't flip a pancake" {
  food = tossed(:pancake, 0.55, still_at(0.0))
  expect food.is_in_pan() and food.side_down == :first
}

test "the strength of a throw says which side lands, however far the food falls" {
  (dish, least) = each((Dish.pancake, 0.71), (Dish.bacon, 0.67), (Dish.toast, 0.73))
  pan = still_at(50.0, y: each(-50.0, 0.0, 340.0))
  foods = [least - 0.01, least].map(strength => tossed(dish, strength, pan))
  expect foods.all(food => food.is_in_pan())
  expect foods.map(food => food.side_down) == [:first, :second]
}

test "by the top of its flight, food lies flat, the way up that it will land" {
  var food = Food(each(Dish.all), 0.0)
  toss(edit food, still_at(0.0), each(0.5, 0.75, 1.1))
  while flight_of(food).velocity.y < 0.0 { advance(edit food, still_at(0.0), 0.0) }
  expect flight_of(food).turn().is_near(if flight_of(food).turns_over { 1.0 } else { 0.0 }, 0.01)
}

fn flight_of(food: Food) -> Flight {
  :in_air(flight) = food.place else panic("the food isn't in the air")
  flight
}

test "a pan that overtakes rising food pushes it up, unless the food is outside the rim" {
  (x, height) = each((86.0, -10.0), (86.1, -0.44))
  var food = Food(:pancake, 0.0)
  food.move_to(:in_air(Flight { position: Vector { x }, velocity: Vector { y: -60.0 } }))
  advance(edit food, Pan { from: Vector {}, to: Vector { y: -10.0 } }, 0.0)
  expect flight_of(food).position.y.is_near(height, 0.01) and flight_of(food).velocity.y < 0.0
}

test "food that the pan misses is dropped" {
  expect tossed(:pancake, 1.0, still_at(each(-20.0, 180.0))).is_dropped()
}

test "a pan that's held above the food can't catch it" {
  expect tossed(:pancake, 1.0, still_at(80.0, y: -200.0)).is_dropped()
}

// A pancake that starts here and falls by just over 2, during one tick.
fn fallen_from(x: F64, y: F64, pan: Pan) -> Food {
  var food = Food(:pancake, 0.0)
  food.move_to(:in_air(Flight { position: Vector { x, y }, velocity: Vector { y: 240.0 } }))
  advance(edit food, pan, 0.0)
  food
}

test "food is caught in the tick that it reaches the pan's floor, and not before or after" {
  caught = [-40.0, -2.1, -2.0, 0.0, 0.1].map(y => fallen_from(0.0, y, still_at(0.0)).is_in_pan())
  expect caught == [false, false, true, true, false]
}

test "food is caught out to the rim, and no further" {
  caught = [-86.1, -86.0, 86.0, 86.1].map(x => fallen_from(x, -1.0, still_at(0.0)).is_in_pan())
  expect caught == [false, true, true, false]
}

test "a pan can rise to meet the food, but can't be brought down on it" {
  (below, above) = (Vector { y: 10.0 }, Vector { y: -10.0 })
  expect fallen_from(0.0, 0.0, Pan { from: below, to: above }).is_in_pan()
  expect fallen_from(0.0, 0.0, Pan { from: above, to: below }).is_in_air()
}

test "food lies where it lands, or as near as the rim allows" {
  offsets = [80.0, 130.0, 180.0].map(x => offset_of(fallen_from(x, -1.0, still_at(100.0))))
  expect offsets == [-20.0, 30.0, 54.0]
}

test "the wind carries food that's in the air" {
  expect tossed(:pancake, 1.0, still_at(180.0), wind: 0.4).is_in_pan()
}

// Swings the pan by this far, and returns the pancake once it has left the pan or a quarter of a
// second has passed.
fn swung(distance: F64, offset: F64 = 0.0) -> Food {
  var food = Food(:pancake, offset), arm = Arm { reach: Vector { x: 105.0 } }
  for _ in 0..30 {
    before = copy arm
    arm.follow(Vector { x: 105.0 + distance })
    acceleration = (arm.velocity.x - before.velocity.x) / tick_seconds
    if food.is_in_pan() {
      advance(edit food, Pan { from: before.reach, to: arm.reach, acceleration }, 0.0)
    }
  }

  food
}

fn offset_of(food: Food) -> F64 {
  :in_pan(slide) = food.place else panic("the food has left the pan")
  slide.offset
}

test "a small move of the pan carries the pancake, a large one slides it, and a wild one spills it" {
  expect offset_of(swung(2.0)) == 0.0
  expect offset_of(swung(80.0)) < -15.0
  expect swung(240.0).is_in_air()
}

test "foods that land in one spot move apart, and stay inside the rim" {
  spot = each(-50.0, 0.0, 50.0)
  var foods: List<Food> = [Food(:pancake, spot), Food(:egg, spot)]
  for _ in 0..60 {
    before = copy foods
    for i in 0..2 { make_room(edit foods[i], i, before) }
  }

  expect offset_of(foods[1]) - offset_of(foods[0]) > 54.0
  expect offset_of(foods[0]) >= -54.0 and offset_of(foods[1]) <= 63.0
}
