import ./act { Act }
import ./course { Course, Post }
import ./crossing { Input, holding }
import ./food { browned }
import ./understudy

// Each hint that's given, in the order that they first appear.
fn hints(act: Act, choose: fn(Crossing) -> Input) -> List<Hint> {
  var trip = Crossing(act.course()), seen = Set<Hint>()
  while not trip.is_over() {
    seen.add(hint(trip))
    trip.step(choose(trip))
  }

  seen.add(hint(trip))
  seen.keys()
}

test "the hints lead through a pancake" {
  given = hints(:first_light, understudy.choose)
  expect given == [:set_off, :find_heat, :sizzling, :flip, :get_under, :serve, :arrived]
}

test "nobody is told to flip an egg" {
  given = hints(:sunny_side, understudy.choose)
  expect given == [:set_off, :find_heat, :sizzling, :serve, :arrived]
}

test "a rider who's tipping is told which way to move the pan" {
  (x, warning) = each((300.0, Hint.pull_in), (130.0, Hint.push_out))
  given = hints(:first_light, _ => Input { pedal: :forward, aim: Vector { x, y: -230.0 } })
  expect given == [:set_off, :find_heat, warning, :lost]
}

test "a rider who passes the last torch with raw food is told so" {
  given = hints(:first_light, trip => Input {
    pedal: :forward,
    aim: Vector { x: trip.rider.steadying_reach(trip.forces()), y: -230.0 },
  })

  expect given == [:set_off, :find_heat, :turn_back, :arrived]
}

test "a pan that's left over a torch is said to be burning" {
  var trip = Crossing(Act.first_light.course())
  while not is_overdone(trip.foods[0]) {
    aim = Vector { x: trip.rider.steadying_reach(trip.forces()), y: 40.0 }
    trip.step(Input { pedal: if trip.rider.x < 220.0 { :forward } else { :rest }, aim })
  }

  expect hint(trip) == :burning
}

test "only the item that's over a torch sizzles" {
  // The pan starts at 155, -70, with a pancake 32 to each side of its middle. The torch is level
  // with it, and under the one on the right.
  posts = [Post { x: 187.0, depth: -70.0 }]
  trip = Crossing(Course { order: [:pancake, :pancake], length: 1000.0, posts })
  expect trip.foods.map(item => heat_under(trip, item)) == [0, 100]
  expect trip.foods.map(item => is_sizzling(trip, item)) == [false, true]
}

const half_raw = [0, 0, 0, 19, 70, 117, 157, 189, 215]

fn told(foods: List<Food>) -> Text { hint(holding(foods)).words }

test "a side that's half raw isn't done, and the hint names its pale end as it lies" {
  pancake = browned(:pancake, half_raw, side_down: each(Side.all))
  expect told([pancake]) == "The pancake's left end is pale. Bring it over the flame."
}

test "a side is done until its palest strip is under 50, and more than 60 short of its darkest" {
  (done, pale) = (
    "That side's done. Bounce to flip it.",
    "The pancake's left end is pale. Bring it over the flame.",
  )
  (under, words) = each(
    ([68, 78, 86, 91, 93, 93, 91, 87, 79], done),
    ([50, 65, 80, 95, 105, 110, 112, 112, 110], done),
    ([49, 65, 80, 95, 105, 110, 112, 112, 110], pale),
    ([49, 65, 80, 95, 105, 109, 109, 109, 109], done),
    ([49, 65, 80, 95, 105, 109, 110, 109, 109], pale),
  )
  expect told([browned(:pancake, under)]) == words
}

test "a pancake whose top has a pale part has to be flipped again" {
  pancake = browned(:pancake, [100; 9], top: half_raw, side_down: each(Side.all))
  expect told([pancake]) == "That side's done. Bounce to flip it."
}
