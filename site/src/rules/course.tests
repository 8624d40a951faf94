import ./dish { golden }

const course = Course {
  order: golden([:egg]),
  length: 1000.0,
  posts: [Post { x: 0.0, depth: 120.0, power: 80, sway: 50.0 }, Post { x: 700.0, depth: 90.0 }],
  knots: [300.0],
  gusts: 0.5,
}

test "a torch sways to each side of its post in turn, and one with no sway stays put" {
  // A full swing takes 2π / 1.1 seconds, which is 685 ticks.
  (ticks, x) = each((0, 0), (171, 50), (343, 0), (514, -50), (685, 0))
  torches = course.torches_at(ticks).map(torch => (torch.x, torch.y, torch.power))
  expect torches == [(x, 120, 80), (700, 90, 100)]
}

test "the wind blows both ways, and never harder than the course's gusts" {
  winds = List.filled_by(120, second => course.wind_at(second * 120))
  expect winds.all(wind => wind.abs() <= 0.5)

  // These are 0.5 sin(1.4) sin(1.06), and 0.5 sin(4.9) sin(2.21).
  expect winds[2].is_near(0.430, 0.001) and winds[7].is_near(-0.394, 0.001)
}

test "a knot is met from either side, and only once" {
  expect course.has_knot_between(299.0, 300.0) and not course.has_knot_between(300.0, 301.0)
  expect course.has_knot_between(300.0, 299.0) and not course.has_knot_between(299.0, 298.0)
}
