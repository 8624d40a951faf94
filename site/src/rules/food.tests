// This torch is level with the pan, and under the pancake's rightmost strip.
const torches = [Torch { x: 28, y: 0, power: 100 }]
const flight = Flight { position: Vector {}, velocity: Vector {} }
const raw: Browning = [0; strip_count]

test "the side against the pan browns most where the torch is" {
  var pancake = Food(:pancake, 0.0)
  pancake.cook(Vector {}, torches)
  expect pancake.first == [18, 37, 54, 68, 79, 88, 94, 98, 100]
  expect pancake.second == raw
}

test "food that has slid away from the torch gets less of its heat" {
  var pancake = Food(:pancake, -42.0)
  pancake.cook(Vector {}, torches)
  expect pancake.first == [0, 0, 0, 0, 0, 0, 18, 37, 54]
}

test "after a flip, the other side browns, and from the other end" {
  var pancake = Food(:pancake, 0.0)
  pancake.move_to(:in_air(flight))
  pancake.turn_over()
  pancake.move_to(:in_pan(Slide {}))
  pancake.cook(Vector {}, torches)
  expect pancake.first == raw
  expect pancake.second == [100, 98, 94, 88, 79, 68, 54, 37, 18]
}

test "food that's out of the pan doesn't brown, and weighs nothing" {
  place = each(Place.in_air(flight), Place.served, Place.dropped)
  var pancake = Food(:pancake, 0.0)
  pancake.move_to(place)
  pancake.cook(Vector {}, torches)
  expect pancake.first == raw and pancake.second == raw
  expect grams_in_pan([pancake, Food(:egg, 0.0), Food(:bacon, 0.0)]) == 270
}

test "doneness goes by how much heat the dish needs" {
  var toast = Food(:toast, 28.0)
  for _ in 0..75 { toast.cook(Vector {}, torches) }
  expect toast.doneness(:first, 4) == 50 and toast.doneness(:second, 4) == 0
}

test "food that's turning over is upside down from halfway, and food that wobbles never is" {
  shares = [0.0, 0.49, 0.51, 1.0]
  expect shares.map(spun => Flight { ..flight, turns_over: true, spun }.is_upside_down())
    == [false, false, true, true]
  expect not shares.any(spun => Flight { ..flight, spun }.is_upside_down())
}

// Food in the middle of the pan, with the doneness of each strip from left to right as it lies.
pub fn browned(
  dish: Dish,
  under: [Int],
  top: [Int] = raw,
  side_down: Side = :first,
  wish: Wish = :golden,
) -> Food {
  var food = Food { dish, wish, place: :in_pan(Slide {}), side_down }
  for strip in 0..strip_count {
    (first, second) = if side_down == :first {
      (under[strip], top[strip])
    } else {
      (top[8 - strip], under[8 - strip])
    }

    food.first[strip] = first * dish.heat_needed / 100
    food.second[strip] = second * dish.heat_needed / 100
  }

  food
}
