import ./tick { ticks_per_second }

const level = Forces { reach: 215.0, food_grams: 250, tippiness: 1.2 }

fn after(seconds: Int, forces: Forces, pedal: Pedal = :rest, lean: F64 = 0.0) -> Rider {
  var rider = Rider { x: 0.0, lean }
  for _ in 0..seconds * ticks_per_second { rider = rider.on_wire(pedal, forces) }
  rider
}

test "the pan balances the rider at one reach, and tips them either side of it" {
  expect after(3, level).lean == 0.0
  expect after(1, Forces { ..level, reach: 250.0 }).lean > 0.05
  expect after(1, Forces { ..level, reach: 180.0 }).lean < -0.05
}

test "each gram in the pan moves the balance in, by the law of the lever" {
  // Sitting back holds up 483,750 grams times reach, and the pan itself weighs 2,000.
  food_grams = each(0, 150, 520)
  forces = Forces { ..level, food_grams, reach: 483_750.0 / F64(2000 + food_grams) }
  expect after(3, forces).lean.abs() < 1e-9
  expect after(3, Forces { ..forces, food_grams: food_grams + 1 }).lean > 0.001
}

test "a lean that's left alone ends in a fall" {
  expect not after(2, level, lean: 0.1).has_tipped()
  expect after(7, level, lean: 0.1).has_tipped() and after(7, level, lean: -0.1).has_tipped()
}

test "losing the food's weight tips the rider back, and a tailwind tips them forward" {
  expect after(1, Forces { ..level, food_grams: 0 }).lean < -0.05
  expect after(1, Forces { ..level, wind: 0.3 }).lean > 0.05
}

test "pedaling moves the wheel, and leaves the rider leaning the other way" {
  forward = after(1, level, pedal: :forward)
  expect forward.x > 100.0 and forward.lean < 0.0
  back = after(1, level, pedal: :back)
  expect back.x < -70.0 and back.lean > 0.0
}

test "holding the pan at the steadying reach brings the rider upright" {
  var rider = Rider { x: 0.0, lean: each(-0.5, 0.5) }
  forces = Forces { ..level, food_grams: each(0, 520), wind: each(0.0, 0.3) }
  for _ in 0..10 * ticks_per_second {
    rider = rider.on_wire(:rest, Forces { ..forces, reach: rider.steadying_reach(forces) })
  }

  expect rider.lean.abs() < 0.03
}
