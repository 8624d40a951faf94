import ./course { Course, Post }
import ./dish { Item, Wish }
import ./crossing { Input }
import ./vector { Vector }

// What's said after an egg is carried at full speed over this many torches. Each one cooks it
// by about a quarter.
fn after_egg_passes(torches: Int, wish: Wish = :golden) -> Text {
  posts = List.filled_by(torches, i => Post { x: 500.0 + 130.0 * F64(i), depth: 100.0 })
  var trip = Crossing(Course { order: [Item { dish: :egg, wish }], length: 2000.0, posts })
  while not trip.is_over() {
    trip.step(Input {
      pedal: :forward,
      aim: Vector { x: trip.rider.steadying_reach(trip.forces()) },
    })
  }

  remark(trip)
}

test "the guest says what's wrong with the food" {
  expect after_egg_passes(0) == "There's a side of this egg that has never met a flame."
  expect after_egg_passes(2) == "The egg is looking rather pale."
  expect after_egg_passes(4) == "Magnificent. And on one wheel!"
  expect after_egg_passes(6) == "The egg has caught the sun a little."
  expect after_egg_passes(8) == "I could write my name with this egg."
}

test "the guest goes by their own wish" {
  expect after_egg_passes(3, wish: :light) == "Magnificent. And on one wheel!"
  expect after_egg_passes(5, wish: :light) == "The egg has caught the sun a little."
  expect after_egg_passes(3, wish: :well_done) == "The egg is looking rather pale."
  expect after_egg_passes(6, wish: :well_done) == "Magnificent. And on one wheel!"
}
