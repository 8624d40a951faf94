// The five acts on the bill, from before dawn to the middle of the morning.
import ./course { Course, Post }
import ./dish { golden }
import ./guests { Guest }

pub table Act    | title: Str           | guest: Guest   | pitch: Str {
  first_light    | "First Light"        | :lamplighter   | "One pancake, golden on both sides."
  sunny_side     | "Sunny Side Up"      | :night_nurse   | "One egg, with a runny top. Knots toss it if you hurry."
  short_stack    | "Short Stack"        | :chimney_sweep | "Two at once, and the torches sway."
  stiff_breeze   | "A Stiff Breeze"     | :sea_captain   | "Toast is done long before the bacon. Mind the gusts."
  full_breakfast | "The Full Breakfast" | :ringmaster    | "A crowded pan, with knots, sway and wind."
}

pub fn Act.number(self) -> Int { Int(self) + 1 }

pub fn Act.next(self) -> Act? { Act.all.get(Int(self) + 1) }

pub fn Act.course(self) -> Course {
  match self {
    :first_light => first_light
    :sunny_side => sunny_side
    :short_stack => short_stack
    :stiff_breeze => stiff_breeze
    :full_breakfast => full_breakfast
  }
}

const first_light = Course {
  order: golden([:pancake]),
  length: 1600.0,
  posts: [
    Post { x: 480.0, depth: 130.0 },
    Post { x: 760.0, depth: 165.0 },
    Post { x: 1090.0, depth: 110.0 },
    Post { x: 1400.0, depth: 150.0 },
  ],
  tippiness: 0.8,
  patience: 60,
}

const sunny_side = Course {
  order: golden([:egg]),
  length: 1800.0,
  posts: [
    Post { x: 520.0, depth: 215.0, power: 80 },
    Post { x: 980.0, depth: 95.0, power: 160 },
    Post { x: 1480.0, depth: 190.0, power: 90 },
  ],
  knots: [480.0, 950.0, 1420.0],
  tippiness: 1.1,
  patience: 40,
}

const short_stack = Course {
  order: golden([:pancake, :pancake]),
  length: 1900.0,
  posts: [
    Post { x: 500.0, depth: 140.0, power: 120, sway: 45.0 },
    Post { x: 830.0, depth: 200.0, power: 110, sway: 60.0 },
    Post { x: 1230.0, depth: 115.0, power: 130, sway: 55.0 },
    Post { x: 1620.0, depth: 175.0, power: 110, sway: 40.0 },
  ],
  tippiness: 1.3,
  patience: 55,
}

const stiff_breeze = Course {
  order: golden([:toast, :bacon]),
  length: 2000.0,
  posts: [
    Post { x: 470.0, depth: 185.0, power: 110 },
    Post { x: 860.0, depth: 105.0, power: 120 },
    Post { x: 1140.0, depth: 225.0, power: 130 },
    Post { x: 1480.0, depth: 140.0 },
    Post { x: 1810.0, depth: 200.0, power: 120 },
  ],
  tippiness: 1.4,
  gusts: 0.4,
  patience: 60,
}

const full_breakfast = Course {
  order: golden([:pancake, :bacon, :egg]),
  length: 2400.0,
  posts: [
    Post { x: 480.0, depth: 150.0, power: 120 },
    Post { x: 850.0, depth: 210.0, power: 130, sway: 40.0 },
    Post { x: 1260.0, depth: 100.0, power: 150 },
    Post { x: 1680.0, depth: 180.0, power: 120, sway: 35.0 },
    Post { x: 2120.0, depth: 135.0, power: 110 },
  ],
  knots: [430.0, 2130.0],
  tippiness: 1.6,
  gusts: 0.25,
  patience: 75,
}
