// One trip along the wire, from taking the order to serving it. This puts the other rules together.
import ./arm { Arm }
import ./course { Course }
import ./dish { Item }
import ./food { Food, grams_in_pan, is_cooked_by_rule }
import ./motion { Pan, comes_down_on, has_flown_by_rule, has_only_moved }
import ./rider { Forces, Pedal, Rider, top_speed }
import ./rope { Rope }
import ./tick { tick_seconds, ticks_per_second }
import ./torch { Torch }
import ./vector { Vector }

// The rider starts this far back on the near platform, and can't go further back.
pub const start_x = -50.0

const fall_ticks = ticks_per_second * 3 / 2

// A rider who's slower than this on the far platform has stopped.
const resting_speed = 20.0

// What the player is doing during one tick. `aim` is measured from the bottom of the wheel.
pub data Input { pedal: Pedal = :rest, aim: Vector = arm.resting, bounces: Bool = false }

pub type Ending = arrived | fell | lost_the_food | gave_up

// `ticks` counts from when the rider first leaves the platform until they arrive or fall.
pub type Crossing {
  pub readonly course: Course,
  pub readonly foods: List<Food>,
  pub readonly rope: Rope,
  pub readonly rider: Rider = Rider { x: start_x },
  pub readonly arm: Arm = Arm {},
  pub readonly ticks: Int = 0,
  pub readonly ticks_falling: Int = 0,
  pub readonly ending: Ending? = none,
}
  // There's one piece of food for each item ordered, at all times, and it keeps that item's wish.
  claim @foods.size == @course.order.size
  claim every i in 0..@foods.size {
    @foods[i].dish == @course.order[i].dish and @foods[i].wish == @course.order[i].wish
  }

  // Nothing turns over an egg.
  claim every item in @foods { item.is_upright_if_egg() }

  // However a crossing ends, every item is then served or dropped.
  claim @ending is none or every item in @foods { item.is_served() or item.is_dropped() }

  // Food is only served at the far platform.
  claim @ending == :arrived or every item in @foods { not item.is_served() }
  claim if @ending == :arrived { @rider.x >= @course.length }

  // A crossing is only called a fall if the rider has tipped, and only an arrival if they haven't,
  // and there's something to serve.
  claim if @ending == :fell { @rider.has_tipped() }
  claim if @ending == :arrived {
    not @rider.has_tipped() and any item in @foods { item.is_served() }
  }

pub fn Crossing.new(course: Course) -> Crossing {
  claim identical(result.course, course) and not result.is_over() and result.ticks == 0
  claim every item in result.foods {
    item.is_in_pan() and item.side_down == :first and item.is_raw()
  }

  // The order is laid out side by side, in the middle of the pan.
  var foods = List<Food>(), left = -course.order.sum(item => item.dish.width) / 2.0
  for Item { dish, wish } in course.order {
    foods.push(Food(dish, left + dish.width / 2.0, wish: wish))
    left += dish.width
  }

  Crossing { course, foods, rope: Rope(course.length) }
}

pub fn Crossing.is_over(self) -> Bool { @ending is not none }
pub fn Crossing.is_falling(self) -> Bool { @rider.has_tipped() }
pub fn Crossing.has_arrived(self) -> Bool { @rider.x >= @course.length and not @is_falling() }
pub fn Crossing.is_on_wire(self) -> Bool { 0.0 < @rider.x < @course.length and not @is_falling() }
pub fn Crossing.wind(self) -> F64 { @course.wind_at(@ticks) }

pub fn Crossing.seconds(self) -> Int {
  claim if @ticks >= 0 { 0 <= @ticks - result * ticks_per_second < ticks_per_second }

  @ticks / ticks_per_second
}

// Where the torches have swayed to by now. These are the ones that cook, and the ones that are
// drawn.
pub fn Crossing.torches(self) -> List<Torch> {
  claim result.size == @course.posts.size
  claim every i, post in @course.posts { result[i] == post.torch_at(@ticks) }

  @course.torches_at(@ticks)
}

// The bottom of the wheel.
pub fn Crossing.wheel(self) -> Vector {
  falling = F64(@ticks_falling) * tick_seconds
  Vector { x: @rider.x, y: @rope.height(@rider.x, @rider.x) + 600.0 * falling * falling }
}

// The middle of the pan's floor.
pub fn Crossing.pan(self) -> Vector { @wheel() + @arm.reach }

pub fn Crossing.forces(self) -> Forces {
  // Only food that's in the pan counts toward the balance, and all of that does.
  claim result.food_grams
    == @foods.filter(item => item.place is :in_pan(_)).sum(item => item.dish.grams)

  // It's weighed where the pan is held, in the wind that blows now.
  claim identical((result.reach, result.wind), (@arm.reach.x, @course.wind_at(@ticks)))
  claim identical(result.tippiness, @course.tippiness)

  food_grams = grams_in_pan(@foods)
  Forces { reach: @arm.reach.x, food_grams, tippiness: @course.tippiness, wind: @wind() }
}

// Whether a fall has yet to last its time, or there's food in the air, or food in the pan that has
// yet to stop at the far platform. This is kept apart from `ending_due`, which it checks.
spec fn Crossing.has_more_to_come(self) -> Bool {
  if @rider.has_tipped() { return @ticks_falling < fall_ticks }
  has_stopped = @rider.x >= @course.length and @rider.speed < resting_speed
  any item in @foods { item.is_in_air() or (item.is_in_pan() and not has_stopped) }
}

// Plays one tick.
pub fn Crossing.step(edit self, input: Input) {
  claim identical(@course, old @course)
  claim if old @is_over() { identical(self, old self) }

  // Each strip of each side gains just the heat that's due to it, from the torches as they stand.
  claim every i in 0..@foods.size {
    is_cooked_by_rule(old @foods[i], @foods[i], old @pan(), old @course.torches_at(old @ticks))
  }

  // So a side that isn't touching the pan never changes.
  claim every i, was in old @foods {
    ((was.is_in_pan() and was.side_down == :first) or @foods[i].first == was.first)
      and ((was.is_in_pan() and was.side_down == :second) or @foods[i].second == was.second)
  }

  // Food only turns over by coming down from the air.
  claim every i, was in old @foods { was.is_in_air() or @foods[i].side_down == was.side_down }

  // Food in the air flies in the course's wind, and is caught just when it comes down on the pan
  // that the rider holds. Only the end of a fall cuts that short, by dropping everything.
  claim every i, was in old @foods {
    @ending == :fell
      or has_flown_by_rule(was, @foods[i], old @pan(), @pan(), @course.wind_at(@ticks))
  }

  // So nothing gets from the air to the pan, or to the table, without coming down on that pan.
  claim every i, was in old @foods {
    if was.place is :in_air(flight) and (@foods[i].is_in_pan() or @foods[i].is_served()) {
      comes_down_on(flight, @course.wind_at(@ticks), old @pan(), @pan())
    }
  }

  // Food that's rising stays in the air, whatever the pan does.
  claim every i, was in old @foods {
    if was.place is :in_air(flight) and flight.velocity.y < 0.0 {
      not @foods[i].is_in_pan() and not @foods[i].is_served()
    }
  }

  // On the wire, the rider moves by the pedals and by those forces alone.
  claim if not old @is_over()
      and 0.0 < old @rider.x < @course.length
      and not old @rider.has_tipped() {
    identical(@rider, old @rider.on_wire(input.pedal, old @forces()))
  }

  // The clock never runs fast, and never stops for a rider who's on the wire.
  claim old @ticks <= @ticks <= old @ticks + 1
  claim if not old @is_over() and 0.0 < @rider.x < @course.length and not @rider.has_tipped() {
    @ticks == old @ticks + 1
  }

  // Dropped food stays dropped.
  claim every i in 0..@foods.size { @foods[i].is_dropped() or not old @foods[i].is_dropped() }

  // Food that's in the pan is only dropped by a fall, so what reaches the platform in it is served.
  claim every i, was in old @foods {
    @ending == :fell or not (was.is_in_pan() and @foods[i].is_dropped())
  }

  // A crossing isn't left hanging, and only the player can give it up.
  claim @is_over() or @has_more_to_come()
  claim if not old @is_over() and old @rider.has_tipped() {
    @ticks_falling == old @ticks_falling + 1
  }

  claim (@ending == :gave_up) == (old @ending == :gave_up)

  if @is_over() { return }

  (pan_was, pan_speed_was) = (@pan(), @pan_speed())
  cook(edit @foods, pan_was, @torches())
  toss = @ride(input)
  acceleration = @jolt(pan_speed_was)
  move(edit @foods, Pan { from: pan_was, to: @pan(), acceleration }, @wind(), toss)
  if @ending_due() is some(ending) { @end(ending) }
}

// Ends the crossing early, and drops all that's left.
pub fn Crossing.give_up(edit self) {
  claim @is_over()
  claim if old @is_over() {
    identical(self, old self)
  } else {
    every item in @foods { item.is_dropped() }
  }

  if not @is_over() { @end(:gave_up) }
}

fn Crossing.pan_speed(self) -> F64 { @rider.speed + @arm.velocity.x }

// How fast the pan is speeding up. Until the rider sets off, that's softened, so that finding the
// pan with the pointer can't spill anything.
fn Crossing.jolt(self, speed_before: F64) -> F64 {
  acceleration = (@pan_speed() - speed_before) / tick_seconds
  if @ticks == 0 { acceleration.clamp(-1500.0, 1500.0) } else { acceleration }
}

// Moves the rider, the arm and the rope. If that throws the food up, this returns how hard.
fn Crossing.ride(edit self, input: Input) -> F64? {
  proved require not @is_over()

  rider = @next_rider(input.pedal)
  if @is_falling() {
    @ticks_falling += 1
  } else if @is_on_wire() and input.bounces {
    @rope.push(1.0)
  } else if @course.has_knot_between(@rider.x, rider.x) {
    @rope.bump(rider.speed.abs() / top_speed, rider.x)
  }

  @rider = rider
  if not @is_falling() { @arm.follow(input.aim) }
  if @is_clock_running() { @ticks += 1 }
  toss = @rope.swing(@rider.x)

  // A rider who falls flings the food out of the pan.
  if @ticks_falling == 1 { 0.8 } else { toss }
}

fn Crossing.is_clock_running(self) -> Bool {
  @is_on_wire() or (@ticks > 0 and @rider.x <= 0.0 and not @is_falling())
}

fn Crossing.next_rider(self, pedal: Pedal) -> Rider {
  if @is_falling() { return @rider.tumbled() }
  if @is_on_wire() { return @rider.on_wire(pedal, @forces()) }
  if @has_arrived() { return @rider.on_platform(:rest) }

  rider = @rider.on_platform(pedal)
  if rider.x < start_x { Rider { ..rider, x: start_x, speed: 0.0 } } else { rider }
}

// A rider who reaches the platform rolls to a stop, and waits for any food that's in the air.
fn Crossing.ending_due(self) -> Ending? {
  claim result != :gave_up
  claim if result == :arrived {
    every item in @foods { not item.is_in_air() }
  }

  claim if result == :lost_the_food {
    every item in @foods { item.is_dropped() }
  }

  if @is_falling() {
    return if @ticks_falling >= fall_ticks { :fell } else { none }
  }

  if @foods.all(item => item.is_dropped()) { return :lost_the_food }
  is_at_rest = @rider.speed < resting_speed and not @foods.any(item => item.is_in_air())
  if @has_arrived() and is_at_rest { return :arrived }
  none
}

fn Crossing.end(edit self, ending: Ending) {
  proved require not @is_over()
  proved require ending != :arrived or (@has_arrived() and @foods.any(item => item.is_in_pan()))
  proved require ending != :fell or @is_falling()

  serve_or_drop(edit @foods, ending == :arrived)
  @ending = ending
}

fn cook(edit foods: List<Food>, pan: Vector, torches: [Torch]) {
  for edit item in foods { item.cook(pan, torches) }
}

fn move(edit foods: List<Food>, pan: Pan, wind: F64, toss: F64?) {
  claim foods.size == old foods.size
  claim every i in 0..foods.size { has_only_moved(old foods[i], foods[i]) }
  claim every i, was in old foods {
    was.is_in_air()
      or (foods[i].side_down == was.side_down and foods[i].is_dropped() == was.is_dropped())
  }

  claim every i, was in old foods { has_flown_by_rule(was, foods[i], pan.from, pan.to, wind) }
  claim every i, was in old foods { foods[i].is_upright_if_egg() or not was.is_upright_if_egg() }

  neighbors = copy foods
  for index, edit item in foods {
    motion.make_room(edit item, index, neighbors)
    motion.advance(edit item, pan, wind)
    if toss is some(strength) { motion.toss(edit item, pan, strength) }
  }
}

// Serves what's in the pan, if there's a table to serve it at, and drops the rest.
fn serve_or_drop(edit foods: List<Food>, is_at_table: Bool) {
  claim every item in foods { item.is_served() or item.is_dropped() }
  claim every i, was in old foods {
    if was.is_in_pan() and is_at_table {
      foods[i].is_served()
    } else {
      foods[i].is_served() == was.is_served()
    }
  }

  for edit item in foods {
    if item.is_in_pan() and is_at_table {
      item.move_to(:served)
    } else if item.is_in_pan() or item.is_in_air() {
      item.move_to(:dropped)
    }
  }
}
