import ./course { Course }
import ./crossing { Input }
import ./dish { Dish, Wish, golden }
import ./food { Flight, Slide, browned }
import ./rider
import ./torch { Torch }
import ./vector { Vector }

// Served food, whose sides have each had this many ticks over a torch at `torch_x`.
fn served(dish: Dish, first: Int, second: Int, torch_x: Int = 0) -> Food {
  var item = Food(dish, 0.0)
  for ticks in [first, second] {
    for _ in 0..ticks {
      item.cook(Vector {}, [Torch { x: torch_x, y: 0, power: 100 }])
    }

    item.move_to(:in_air(Flight { position: Vector {}, velocity: Vector {} }))
    item.turn_over()
    item.move_to(:in_pan(Slide {}))
  }

  item.move_to(:served)
  item
}

test "a pancake that's golden on both sides is perfect" {
  pancake = served(:pancake, 200, 200)
  expect donenesses(pancake, :first) == [87, 97, 104, 108, 111, 108, 104, 97, 87]
  expect food_score(pancake) == 100 and look(pancake, :second) == :as_wished
}

test "a side's look follows its doneness" {
  looks = [0, 100, 200, 260, 400].map(ticks => look(served(:pancake, ticks, 0), :first))
  expect looks == [:raw, :pale, :as_wished, :dark, :burnt]
}

test "a side that's right on average, but cooked from one end, is patchy" {
  pancake = served(:pancake, 255, 0, torch_x: 28)
  expect mean_doneness(pancake, :first) == 99 and look(pancake, :first) == :patchy
  expect side_score(pancake, :first) < 70
}

test "a side with one end scorched and the rest untouched is patchy, and not raw" {
  pancake = served(:pancake, 1000, 0, torch_x: 80)
  expect donenesses(pancake, :first) == [0, 0, 0, 0, 0, 0, 0, 50, 161]
  expect look(pancake, :first) == :patchy
}

test "an egg is wanted with a runny top" {
  expect food_score(served(:egg, 210, 0)) == 100
  expect look(served(:egg, 210, 0), :second) == :runny
  expect look(served(:egg, 210, 210), :second) == :dark
}

test "food with one side ruined earns no star" {
  ruined = each(
    served(:pancake, 200, 0),
    served(:pancake, 500, 200),
    served(:egg, 0, 0),
    served(:egg, 210, 210),
  )
  expect food_score(ruined) == 33 and stars(33) == 0
}

test "stars come at 35, 60 and 80" {
  expect [34, 35, 59, 60, 79, 80, 100].map(score => stars(score)) == [0, 1, 1, 2, 2, 3, 3]
}

// A raw egg, which is worth 33, carried across in a little over this many seconds.
fn raw_egg_after(seconds: Int) -> Verdict {
  var trip = Crossing(Course { order: golden([:egg]), length: 100.0, patience: 10 })
  while not trip.is_over() {
    pedal = if trip.rider.x < 20.0 or trip.seconds() >= seconds {
      rider.Pedal.forward
    } else {
      :rest
    }

    trip.step(Input { pedal, aim: Vector { x: trip.rider.steadying_reach(trip.forces()) } })
  }

  Verdict.of(trip)
}

test "a late breakfast loses a point every two seconds, up to 15" {
  expect [10, 11, 12, 13, 90].map(seconds => raw_egg_after(seconds).score()) == [33, 32, 32, 31, 18]
}

test "a dropped item scores nothing, and still counts in the mean" {
  var trip = Crossing(Course { order: golden([:egg, :egg, :egg]), length: 900.0 })

  // The pan doesn't follow the toss, so it misses the egg that's furthest out.
  while not trip.is_over() {
    is_flying = trip.foods.any(item => item.is_in_air())
    x = if is_flying { 210.0 } else { trip.rider.steadying_reach(trip.forces()) }
    pedal = if trip.rider.x < 100.0 or trip.seconds() > 7 { rider.Pedal.forward } else { :rest }
    trip.step(Input { pedal, aim: Vector { x }, bounces: trip.ticks == 600 })
  }

  expect trip.foods.map(item => item.place) == [:served, :served, :dropped]
  expect Verdict.of(trip).score() == 22
}

// Served food that's cooked evenly.
fn plated(dish: Dish, wish: Wish, first: Int, second: Int) -> Food {
  var item = browned(dish, [first; 9], top: [second; 9], wish: wish)
  item.move_to(:served)
  item
}

test "a pancake is scored and named by its wish" {
  (doneness, wish, score, word) = each(
    (130, Wish.well_done, 100, "Well done"),
    (130, Wish.golden, 75, "Overdone"),
    (130, Wish.light, 33, "Overdone"),
    (75, Wish.light, 100, "Light"),
    (75, Wish.golden, 83, "Pale"),
    (75, Wish.well_done, 33, "Pale"),
  )
  pancake = plated(:pancake, wish, doneness, doneness)
  expect food_score(pancake) == score
  for side in Side.all {
    expect look_words(pancake, side) == word and mean_doneness(pancake, side) == doneness
  }
}

test "a wish's name reaches 15 to each side of it" {
  (wish, low, high) = each((Wish.light, 60, 90), (Wish.golden, 85, 115), (Wish.well_done, 115, 145))
  words = [low - 1, low, high, high + 1].map(
    doneness => Text(look_words(plated(:toast, wish, doneness, 0), :first))
  )
  expect words == ["Pale", wish.title, wish.title, "Overdone"]
}

test "raw, burnt and patchy don't go by the wish" {
  wish = each(Wish.all)
  looks = [25, 26, 164, 165].map(doneness => look(plated(:bacon, wish, doneness, 0), :first))
  expect looks == [:raw, :pale, :dark, :burnt]
  expect look(browned(:bacon, [70, 70, 70, 70, 100, 131, 131, 131, 131], wish: wish), :first)
    == :patchy
}

test "an egg that's wanted well done is still wanted with a runny top" {
  egg = plated(:egg, :well_done, 130, 0)
  expect food_score(egg) == 100
  expect look_words(egg, :first) == "Well done" and look_words(egg, :second) == "Runny"
}
