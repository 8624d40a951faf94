import ./course { Course }
import ./crossing { Input }
import ./dish { Dish, golden }
import ./rider { Pedal }
import ./vector { Vector }

// Carries an order across raw, which scores 33 for each egg and 0 for anything else. After a
// bounce, the pan doesn't follow the toss, so it misses the last of three.
fn carried(order: List<Dish>, bounces: Bool = false) -> Crossing {
  var trip = Crossing(Course { order: golden(order), length: 900.0 })
  while not trip.is_over() {
    is_flying = trip.foods.any(item => item.is_in_air())
    x = if is_flying { 210.0 } else { trip.rider.steadying_reach(trip.forces()) }
    pedal = if trip.rider.x < 100.0 or trip.seconds() > 7 { Pedal.forward } else { :rest }
    trip.step(Input { pedal, aim: Vector { x }, bounces: bounces and trip.ticks == 600 })
  }

  trip
}

fn counts(book: Logbook) -> (Int, Int, Int) { (book.ordered, book.served, book.dropped()) }

test "what isn't served counts as dropped, though the rider arrives" {
  trip = carried([:egg, :egg, :egg], bounces: true)
  expect trip.ending == :arrived
  var book = Logbook()
  book.note_order(Crossing(trip.course))
  book.note_serving(:first_light, trip)
  book.note_order(Crossing(Act.first_light.course()))
  expect counts(book) == (4, 2, 2)
}

test "a serving still counts if its order has been forgotten" {
  var book = Logbook()
  book.note_serving(:first_light, carried([:egg, :toast]))
  expect counts(book) == (2, 2, 0)
}

test "a dropped item still counts if its order has been forgotten" {
  var book = Logbook()
  book.note_serving(:first_light, carried([:egg, :egg, :egg], bounces: true))
  expect counts(book) == (3, 2, 1)
}

test "each act keeps its own best score" {
  var book = Logbook()
  book.note_serving(:first_light, carried([:egg]))
  book.note_serving(:first_light, carried([:egg, :toast]))
  book.note_serving(:sunny_side, carried([:egg, :toast, :bacon]))
  expect [Act.first_light, :sunny_side, :short_stack].map(act => book.best_for(act)) == [33, 11, 0]
}

// Counts are drawn from both ends of an Int's range.
test "a saved book that makes sense is read, and any that's read can take an order" (
  distance: u32,
  is_from_top: Bool,
  unserved: u8,
) {
  ordered = if is_from_top { Int.max_value() - Int(distance) } else { Int(distance) }
  served = ordered - Int(unserved)
  found = Logbook.read("\{\"ordered\": {ordered}, \"served\": {served}}")
  expect (found is none) == (is_from_top or served < 0)

  var book = found else return
  book.note_order(Crossing(Act.full_breakfast.course()))
  expect counts(book) == (ordered + 3, served, Int(unserved) + 3)
}
