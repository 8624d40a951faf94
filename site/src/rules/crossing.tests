import ../camera { Camera }
import ./dish { Wish, golden }
import ./act { Act }
import ./course { Post }
import ./understudy

const plain = Course { order: golden([:pancake]), length: 1000.0 }

// Plays for this long, with the pan wherever it steadies the rider.
fn steer(edit crossing: Crossing, seconds: F64, pedal: Pedal = :rest, height: F64 = -70.0) {
  for _ in 0..(seconds / tick_seconds).to_int_clamped() {
    aim = Vector { x: crossing.rider.steadying_reach(crossing.forces()), y: height }
    crossing.step(Input { pedal, aim })
  }
}

fn standing_on_wire(course: Course) -> Crossing {
  var crossing = Crossing(course)
  steer(edit crossing, 2.0, pedal: :forward)
  steer(edit crossing, 5.0)
  crossing
}

// An upright rider on the wire, with this food in a pan whose middle is at 705, -36.
pub fn holding(foods: List<Food>, posts: List<Post> = []) -> Crossing {
  order = foods.map(item => Item { dish: item.dish, wish: item.wish })
  course = Course { ..plain, order, posts }
  Crossing { course, foods, rope: Rope(course.length), rider: Rider { x: 500.0 }, ticks: 600 }
}

// A crossing that has arrived after this many seconds, with each side this far from its wish.
pub fn arrived(course: Course, first_miss: Int, second_miss: Int, seconds: Int = 10) -> Crossing {
  foods = course.order.map(item => {
    raw = Food(item.dish, 0.0, wish: item.wish)
    under = [raw.wanted_doneness(:first) + first_miss; 9]
    top = [raw.wanted_doneness(:second) + second_miss; 9]
    var cooked = food.browned(item.dish, under, top: top, wish: item.wish)
    cooked.move_to(:served)
    cooked
  })

  (rope, rider) = (Rope(course.length), Rider { x: course.length })
  Crossing { course, foods, rope, rider, ticks: seconds * ticks_per_second, ending: :arrived }
}

fn press_bounce(edit crossing: Crossing) {
  crossing.step(Input { aim: crossing.arm.reach, bounces: true })
}

fn bounce(edit crossing: Crossing) {
  press_bounce(edit crossing)
  steer(edit crossing, 0.5)
}

test "a rider on the near platform can't fall, bounce or back off it, and the clock waits" {
  var crossing = Crossing(plain)
  for _ in 0..1200 {
    crossing.step(Input { pedal: :back, aim: Vector { x: 260.0 }, bounces: true })
  }

  expect crossing.rider == Rider { x: start_x } and crossing.ticks == 0
  expect crossing.foods[0].is_in_pan()
}

test "waving the pan about before setting off spills nothing" {
  var crossing = Crossing(Course { ..plain, order: golden([:pancake, :bacon, :egg]) })
  swing_ticks = each(10, 25, 60)
  for tick in 0..600 {
    crossing.step(Input {
      aim: Vector { x: if tick / swing_ticks % 2 == 0 { 0.0 } else { 900.0 } },
    })

    expect crossing.foods.all(item => item.is_in_pan())
  }
}

test "a steady rider gets across and serves the whole order" {
  var crossing = Crossing(Course { ..plain, order: golden([:pancake, :egg, :bacon]) })
  steer(edit crossing, 10.0, pedal: :forward)
  expect crossing.ending == :arrived and crossing.seconds() == 6
  expect crossing.foods.map(item => item.place) == [:served, :served, :served]
}

test "a rider who holds the pan still falls, and drops the order" {
  var crossing = Crossing(Course { ..plain, length: 3000.0 })
  for _ in 0..20 * ticks_per_second { crossing.step(Input { pedal: :forward }) }
  expect crossing.ending == :fell and crossing.foods[0].is_dropped()
}

test "a pan that's held lower cooks faster" {
  course = Course { ..plain, posts: [Post { x: 600.0, depth: 120.0 }] }
  var low = Crossing(course), high = Crossing(course)
  steer(edit low, 10.0, pedal: :forward, height: 40.0)
  steer(edit high, 10.0, pedal: :forward, height: -100.0)
  expect low.foods[0].first[4] > 2 * high.foods[0].first[4] > 0
}

test "a swaying torch cooks the food only while it's underneath" {
  // The pan waits near 465, and the torch swings right past it and back.
  var crossing =
    standing_on_wire(Course { ..plain, posts: [Post { x: 540.0, depth: 60.0, sway: 200.0 }] })

  var ticks_under = 0, ticks_away = 0
  for _ in 0..6 * ticks_per_second {
    torch_x = 540.0 + 200.0 * (540.0 + 1.1 * F64(crossing.ticks) / 120.0).sin()
    gap = (torch_x - crossing.pan().x).abs()
    before = crossing.foods[0].first[4]
    steer(edit crossing, tick_seconds)
    gain = crossing.foods[0].first[4] - before
    if gap < 55.0 {
      expect gain > 0
      ticks_under += 1
    } else if gap > 65.0 {
      expect gain == 0
      ticks_away += 1
    }
  }

  expect ticks_under > 100 and ticks_away > 100
}

test "a bounce takes the food's weight off the rider, until it's caught on its other side" {
  var crossing = standing_on_wire(plain)
  expect crossing.forces().food_grams == 250
  bounce(edit crossing)
  expect crossing.foods[0].is_in_air() and crossing.forces().food_grams == 0
  steer(edit crossing, 1.5)
  expect crossing.foods[0].side_down == :second and crossing.forces().food_grams == 250
}

// A rider who has come to a stop in the middle of an act's wire, with the pan at this height.
fn standing_midway(act: Act, height: F64) -> Crossing {
  var crossing = Crossing(Course { ..act.course(), knots: [] })
  while crossing.rider.x < crossing.course.length / 2.0 - 40.0 {
    steer(edit crossing, 0.05, pedal: :forward, height: height)
  }

  steer(edit crossing, 3.0, height: height)
  crossing
}

// Plays for this long, with the pan at one height, and under any food that's in the air.
fn chase(edit crossing: Crossing, ticks: Int, height: F64) {
  for _ in 0..ticks {
    x = if crossing.foods.any(item => item.is_in_air()) {
      understudy.choose(crossing).aim.x
    } else {
      crossing.rider.steadying_reach(crossing.forces())
    }

    crossing.step(Input { aim: Vector { x, y: height } })
  }
}

test "a pancake is flipped though the pan is lifted after the bounce" {
  var crossing = standing_midway(:first_light, 40.0)
  press_bounce(edit crossing)
  chase(edit crossing, 24, 40.0)
  chase(edit crossing, 240, 40.0 - 150.0)
  expect crossing.foods[0].is_in_pan() and crossing.foods[0].side_down == :second
}

test "a full breakfast lands the same way up, whether the pan rises or sinks all the way" {
  (from, to) = each((arm.farthest.y, arm.nearest.y), (arm.nearest.y, arm.farthest.y))
  var crossing = standing_midway(:full_breakfast, from)
  press_bounce(edit crossing)
  chase(edit crossing, each(0, 24, 48, 96), from)
  chase(edit crossing, 300, to)
  expect crossing.foods.all(item => item.is_in_pan())
  expect crossing.foods.map(item => item.side_down) == [:second, :second, :first]
}

// What has to hold of an item that was in the air, one tick later.
fn expect_fair_flight(before: Crossing, after: Crossing, index: Int) {
  (was, item) = (before.foods[index], after.foods[index])
  :in_air(from) = was.place else return
  expect item.first == was.first and item.second == was.second
  :in_air(to) = item.place else {
    expect item.is_in_pan() and from.velocity.y >= 0.0
    return
  }

  // No window shows less above the rider than a wide one, and food is drawn up to 24 high.
  top = Camera.for_crossing(after, Vector { x: 1280.0, y: 800.0 }).origin.y
  expect top + 24.0 < to.position.y <= after.pan().y
}

test "a lift of any size, at any moment, leaves a pancake flipped, and uncooked by its flight" {
  var pressed = standing_midway(:first_light, 50.0)
  press_bounce(edit pressed)
  for delay in 0..180 by 3 {
    for lift in [10.0, 80.0, 150.0, 280.0] {
      var crossing = copy pressed
      for tick in 0..270 {
        before = copy crossing
        chase(edit crossing, 1, if tick < delay { 50.0 } else { 50.0 - lift })
        expect_fair_flight(before, crossing, 0)
      }

      expect crossing.foods[0].is_in_pan() and crossing.foods[0].side_down == :second
    }
  }
}

// The player aims the pan at one height for a while.
type Lift { height: Int where -230 <= it <= 50, ticks: Int where 1 <= it <= 60 }
type Lifts = List<Lift> where it.size <= 8

test "however the pan is raised and lowered, a full bounce turns over all but an egg" (
  act: Act,
  start: Lift,
  lifts: Lifts,
) {
  var crossing = standing_midway(act, F64(start.height))
  press_bounce(edit crossing)
  var heights = ([start] + lifts).flat_map(lift => List.filled(lift.ticks, F64(lift.height)))
  heights.grow_by(240, heights[heights.size - 1])
  for tick, height in heights {
    before = copy crossing
    chase(edit crossing, 1, height)
    in_pan = crossing.foods.filter(item => item.is_in_pan())
    expect crossing.forces().food_grams == in_pan.sum(item => item.dish.grams)
    for i in 0..crossing.foods.size { expect_fair_flight(before, crossing, i) }
    if tick > 60 and crossing.foods.all(item => item.is_in_pan()) { break }
  }

  for item in crossing.foods {
    expect item.is_in_pan() and (item.side_down == :second) == (item.dish != :egg)
  }
}

// A rider who has just rolled over a knot, at this speed or a little more.
fn past_a_knot(speed: F64) -> Crossing {
  var crossing = Crossing(Course { ..plain, knots: [300.0] })
  while crossing.rider.x < 300.0 {
    pedal = if crossing.rider.speed < speed { Pedal.forward } else { :rest }
    steer(edit crossing, tick_seconds, pedal: pedal)
  }

  crossing
}

test "a bounce just after a gentle knot flips the pancake" {
  var crossing = past_a_knot(20.0)
  steer(edit crossing, 0.3)
  bounce(edit crossing)
  expect crossing.foods[0].is_in_air()
  chase(edit crossing, 180, -70.0)
  expect crossing.foods[0].is_in_pan() and crossing.foods[0].side_down == :second
}

test "a bounce is ignored for 0.9 seconds after a knot that's taken at full speed" {
  (delay, is_ignored) = each((0.3, true), (0.85, true), (0.95, false))
  var pressed = past_a_knot(top_speed)
  steer(edit pressed, delay)
  var unpressed = copy pressed
  press_bounce(edit pressed)
  unpressed.step(Input { aim: unpressed.arm.reach })
  expect (pressed == unpressed) == is_ignored
}

// How many ticks from now the pancake is thrown, and how fast it rises, if that's within a second.
fn next_throw(take crossing: Crossing, bounces: Bool) -> (Int, F64)? {
  for tick in 0..ticks_per_second {
    crossing.step(Input { aim: crossing.arm.reach, bounces: bounces and tick == 0 })
    if crossing.foods[0].place is :in_air(flight) { return (tick, flight.velocity.y) }
  }

  none
}

type Speed = Int where 5 <= it <= 150
type Delay = Int where 0 <= it <= 100

test "a knot either throws the food, or leaves a bounce just as it would be on a still rope" (
  speed: Speed,
  delay: Delay,
) {
  // The weakest knot that throws is taken at about 75.
  var bumped = past_a_knot(each(F64(speed), 72.0 + F64(speed) / 30.0))
  if next_throw(bumped, false) is not none { return }

  chase(edit bumped, delay, -70.0)
  on_still_rope = next_throw(Crossing { ..bumped, rope: Rope(plain.length) }, true)
  expect on_still_rope is not none and next_throw(bumped, true) == on_still_rope
}

test "the pan dips with the rope during a bounce" {
  var crossing = standing_on_wire(plain)
  before = crossing.pan().y
  for _ in 0..25 {
    crossing.step(Input { aim: crossing.arm.reach, bounces: true })
  }

  expect crossing.rope.dip() > 30.0
    and (crossing.pan().y - before).is_near(crossing.rope.dip(), 0.1)
}

test "riding away from a toss loses the food, which ends the crossing" {
  var crossing = standing_on_wire(plain)
  bounce(edit crossing)
  steer(edit crossing, 3.0, pedal: :back)
  expect crossing.ending == :lost_the_food
}

test "tossed food is blown by the gust of the moment" {
  // From 6.9 to 7.4 on the clock, the wind eases from -0.81 of the course's gusts to -0.66, with a
  // mean of -0.74. A wind of 1 adds 220 a second to the food's speed.
  (gusts, gain) = each((0.0, 0.0), (0.2, -16.3), (0.4, -32.6))
  var crossing = standing_on_wire(Course { ..plain, gusts })
  bounce(edit crossing)
  :in_air(before) = crossing.foods[0].place else panic("the bounce has thrown it")
  steer(edit crossing, 0.5)
  :in_air(after) = crossing.foods[0].place else panic("a full toss lasts over a second")
  expect (after.velocity.x - before.velocity.x).is_near(gain, 1.0)
}

test "a knot tosses the food at full speed, but not at a crawl" {
  var fast = Crossing(Course { ..plain, knots: [300.0] })
  var slow = copy fast
  steer(edit fast, 3.2, pedal: :forward)
  expect fast.foods[0].is_in_air()

  while slow.rider.x < 400.0 {
    steer(edit slow, 0.1, pedal: if slow.rider.speed < 40.0 { :forward } else { :rest })
    expect slow.foods[0].is_in_pan()
  }
}

test "food that's in the air on arrival is served only once it's caught" {
  var crossing = Crossing(plain)
  while crossing.rider.x < 860.0 { steer(edit crossing, 0.05, pedal: :forward) }
  crossing.step(Input { pedal: :forward, aim: crossing.arm.reach, bounces: true })
  while not crossing.has_arrived() { steer(edit crossing, 0.05, pedal: :forward) }
  expect crossing.foods[0].is_in_air() and not crossing.is_over()

  is_chased = each(true, false)
  for _ in 0..360 {
    crossing.step(Input { aim: Vector { x: if is_chased { 330.0 } else { 110.0 } } })
  }

  expect crossing.ending == if is_chased { :arrived } else { :lost_the_food }
}

type Move { pedal: Pedal, x: u8, y: i8, bounces: Bool }

test "however it's played, food stays in the pan's rim, and the order is accounted for" (
  moves: List<Move>,
) {
  var crossing =
    standing_on_wire(Course { ..plain, order: golden([:pancake, :egg, :bacon]), gusts: 0.4 })
  for Move { pedal, x, y, bounces } in moves {
    aim = Vector { x: 100.0 + F64(x), y: F64(y) }
    for _ in 0..30 { crossing.step(Input { pedal, aim, bounces }) }
    expect crossing.rider.lean.is_finite()
    for item in crossing.foods {
      if item.place is :in_pan(slide) {
        expect slide.offset.abs() + item.dish.width / 2.0 <= motion.pan_radius
      }
    }
  }

  crossing.give_up()
  expect crossing.foods.count(item => item.is_served() or item.is_dropped()) == 3
}

// Where an item is in the world, while it's in play.
fn whereabouts(crossing: Crossing, index: Int) -> Vector? {
  match crossing.foods[index].place {
    :in_pan(slide) => crossing.pan() + Vector { x: slide.offset }
    :in_air(flight) => flight.position
    :served | :dropped => none
  }
}

test "however it's played, food never jumps to the pan or from it" (moves: List<Move>) {
  var crossing = standing_on_wire(Course { ..plain, gusts: 0.4 })
  for Move { pedal, x, y, bounces } in moves
      + [Move { pedal: :rest, x: 115, y: 0, bounces: true }] {
    aim = Vector { x: 100.0 + F64(x), y: F64(y) }
    for _ in 0..60 {
      from = whereabouts(crossing, 0) else return
      crossing.step(Input { pedal, aim, bounces })
      to = whereabouts(crossing, 0) else return

      // Nothing moves as fast as 20 in a tick. Food that lands on the rim also slips inside it, by
      // up to half of its width.
      expect (to.y - from.y).abs() < 20.0 and (to.x - from.x).abs() < 20.0 + 32.0
    }
  }
}

test "however it has been played, riding on serves or drops every item, without giving up" (
  act: Act,
  moves: List<Move>,
) {
  var crossing = standing_on_wire(act.course())
  for Move { pedal, x, y, bounces } in moves {
    aim = Vector { x: 100.0 + F64(x), y: F64(y) }
    for _ in 0..30 { crossing.step(Input { pedal, aim, bounces }) }
  }

  // The longest wire takes 16 seconds.
  steer(edit crossing, 25.0, pedal: :forward)
  expect crossing.is_over()
}

test "a wish doesn't change how food cooks or moves" {
  order: List<Item> = [Item { dish: :pancake, wish: each(Wish.all) }]
  var usual = Crossing(Act.first_light.course())
  var wished = Crossing(Course { ..usual.course, order })
  while not usual.is_over() {
    input = understudy.choose(usual)
    usual.step(input)
    wished.step(input)
    (a, b) = (usual.foods[0], wished.foods[0])
    expect (a.place, a.first, a.second) == (b.place, b.first, b.second)
  }
}

test "two pancakes keep their own wishes when they change places" {
  // The light one comes down to the right of the other, where it started on the left.
  var light = Food(:pancake, -32.0, wish: :light)
  light.move_to(:in_air(food.Flight {
    position: Vector { x: 755.0, y: -60.0 },
    velocity: Vector {},
  }))

  var crossing = holding([light, Food(:pancake, -20.0, wish: :well_done)])
  steer(edit crossing, 0.5)
  from_left = crossing.foods.sorted_by(item => match item.place {
    :in_pan(slide) => slide.offset
    else => panic("both are in the pan")
  })

  expect from_left.map(item => item.wanted_doneness(:first)) == [130, 75]
}
