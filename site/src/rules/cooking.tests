import ./course { Course, Post }
import ./dish { golden }

test "only the item that's over a torch sizzles" {
  // The pan starts at 155, -70, with a pancake 32 to each side of its middle. The torch is level
  // with it, and under the one on the right.
  posts = [Post { x: 187.0, depth: -70.0 }]
  trip = Crossing(Course { order: golden([:pancake, :pancake]), length: 1000.0, posts })
  expect trip.foods.map(item => heat_under(trip, item)) == [0, 100]
  expect trip.foods.map(item => is_sizzling(trip, item)) == [false, true]
}
