import ./act { Act }
import ./course { Post }
import ./crossing { Input, holding }
import ./dish { Side, Wish }
import ./food { browned }
import ./torch { Torch }
import ./understudy
import ./vector { Vector }

// Each hint that's given, in the order that they first appear.
fn hints(act: Act, choose: fn(Crossing) -> Input) -> List<Hint> {
  var trip = Crossing(act.course()), seen = Set<Hint>()
  while not trip.is_over() {
    seen.add(hint(trip))
    trip.step(choose(trip))
  }

  seen.add(hint(trip))
  seen.keys()
}

test "the hints lead through a pancake" {
  // The right end reaches the torch first, and gets over 60 ahead of the left.
  given = hints(:first_light, understudy.choose)
  expect given == [
    :set_off, :find_heat, :sizzling, :pale(:pancake, :left_end), :flip, :get_under, :serve,
    :arrived,
  ]
}

test "nobody is told to flip an egg" {
  given = hints(:sunny_side, understudy.choose)
  expect given == [:set_off, :find_heat, :sizzling, :serve, :arrived]
}

test "a rider who's tipping is told which way to move the pan" {
  (x, warning) = each((300.0, Hint.pull_in), (130.0, Hint.push_out))
  given = hints(:first_light, _ => Input { pedal: :forward, aim: Vector { x, y: -230.0 } })
  expect given == [:set_off, :find_heat, warning, :lost]
}

test "a rider who passes the last torch with raw food is told so" {
  given = hints(:first_light, trip => Input {
    pedal: :forward,
    aim: Vector { x: trip.rider.steadying_reach(trip.forces()), y: -230.0 },
  })

  expect given == [:set_off, :find_heat, :turn_back, :arrived]
}

test "a pan that's left over a torch is said to be burning" {
  var trip = Crossing(Act.first_light.course())
  while not is_overdone(trip.foods[0]) {
    aim = Vector { x: trip.rider.steadying_reach(trip.forces()), y: 40.0 }
    trip.step(Input { pedal: if trip.rider.x < 220.0 { :forward } else { :rest }, aim })
  }

  expect hint(trip) == :burning
}

const half_raw = [0, 0, 0, 19, 70, 117, 157, 189, 215]

fn told(foods: List<Food>) -> Text { words(hint(holding(foods))) }

test "a side that's half raw isn't done, and the hint names its pale end as it lies" {
  pancake = browned(:pancake, half_raw, side_down: each(Side.all))
  expect told([pancake]) == "The pancake's left end is pale. Bring it over the flame."
}

test "a side is done until its palest strip is under 50, and more than 60 short of its darkest" {
  (done, pale) = (
    "That side's done. Bounce to flip it.",
    "The pancake's left end is pale. Bring it over the flame.",
  )
  (under, expected) = each(
    ([68, 78, 86, 91, 93, 93, 91, 87, 79], done),
    ([50, 65, 80, 95, 105, 110, 112, 112, 110], done),
    ([49, 65, 80, 95, 105, 110, 112, 112, 110], pale),
    ([49, 65, 80, 95, 105, 109, 109, 109, 109], done),
    ([49, 65, 80, 95, 105, 109, 110, 109, 109], pale),
  )
  expect told([browned(:pancake, under)]) == expected
}

test "a pancake whose top has a pale part has to be flipped again" {
  pancake = browned(:pancake, [100; 9], top: half_raw, side_down: each(Side.all))
  expect told([pancake]) == "That side's done. Bounce to flip it."
}

test "the pale part is the third with the least sum, and a tie goes left and then right" {
  (under, part) = each(
    ([120, 120, 120, 120, 120, 120, 90, 40, 0], Part.right_end),
    ([120, 120, 120, 40, 0, 40, 120, 120, 120], Part.middle),
    ([0, 120, 120, 70, 70, 70, 120, 120, 120], Part.middle),
    ([0, 90, 90, 60, 60, 60, 90, 90, 0], Part.left_end),
    ([0, 0, 0, 0, 0, 0, 0, 0, 61], Part.left_end),
    ([61, 0, 0, 0, 0, 0, 0, 0, 0], Part.right_end),
  )
  toast = browned(:toast, under, side_down: each(Side.all))
  expect hint(holding([toast])) == :pale(:toast, part)
}

test "of the items with a pale underside, the first on the ticket is named" {
  var dropped = browned(:pancake, half_raw)
  dropped.move_to(:dropped)
  first = each(dropped, browned(:pancake, [10; 9], top: half_raw))
  foods: List<Food> = [first, browned(:bacon, half_raw.reversed()), browned(:egg, half_raw)]
  expect told(foods) == "The bacon's right end is pale. Bring it over the flame."
}

test "burning outranks a pale part, which outranks sizzling" {
  (under, advice) = each(
    ([0, 200, 200, 200, 200, 200, 200, 200, 200], Hint.burning),
    (half_raw, Hint.pale(:pancake, :left_end)),
  )
  expect hint(holding([browned(:pancake, under)], posts: [Post { x: 705.0, depth: 100.0 }]))
    == advice
}

test "a torch under one end has the other end named, before a flip and after it" {
  (torch_x, part) = each((50, Part.left_end), (-50, Part.right_end))
  var pancake = browned(:pancake, [0; 9], side_down: each(Side.all))
  for _ in 0..400 {
    pancake.cook(Vector {}, [Torch { x: torch_x, y: 0, power: 100 }])
  }

  expect hint(holding([pancake])) == :pale(:pancake, part)
}

test "the hints go by each item's own wish" {
  (wishes, expected): (List<Wish>, Str) = each(
    ([:well_done], "Sizzling. Cook it until its bar is in the green."),
    ([:golden], "That side's done. Bounce to flip it."),
    ([:light, :well_done], "It's burning! Lift the pan, or move on."),
    ([:well_done, :light], "It's burning! Lift the pan, or move on."),
  )
  pancakes = wishes.map(wish => browned(:pancake, [100; 9], wish: wish))
  expect words(hint(holding(pancakes, posts: [Post { x: 705.0, depth: 100.0 }]))) == expected
}

test "a pancake is ready to serve once both sides are as wished" {
  given = [Wish.light, :golden].map(wish => hint(holding([
    browned(:pancake, [60; 9], top: [60; 9], wish: wish),
  ])))
  expect given == [:serve, :turn_back]
}

test "a pale part doesn't go by the wish" {
  pancake = browned(:pancake, [49, 60, 70, 75, 75, 75, 80, 90, 110], wish: each(Wish.all))
  expect hint(holding([pancake])) == :pale(:pancake, :left_end)
}
