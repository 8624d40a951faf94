// Logbooks with something in them, to test or to open the page with.
import ../rules/course { Course }
import ../rules/crossing { Crossing, arrived }
import ../rules/logbook { Logbook }
import ../rules/roster { ShiftNumber, Turn }
import ../rules/shift { Docket }
import ../rules/verdict { Score }
import ./crossings { fallen, given_up, scoring }

// Takes the next guest's order, and leaves it on the wire.
pub fn take_next(edit book: Logbook) -> Docket {
  book.take_order(book.shift?.next_turn() else panic("nobody is next")) else panic("it's refused")
}

// Takes the next guest's order, and settles the crossing that's made of its course.
pub fn cross(edit book: Logbook, ride: fn(Course) -> Crossing) {
  docket = take_next(edit book)
  expect book.settle(docket, ride(docket.turn.course())) is not none
}

// The book once a shift has been started, and its first guests served for these scores.
pub fn after_scores(
  number: ShiftNumber,
  scores: [Score],
  take book: Logbook = Logbook(),
) -> Logbook {
  book.start_shift(number)
  for score in scores { cross(edit book, course => scoring(course, score)) }
  book
}

pub const ten_scores: List<Score> = [80, 92, 79, 85, 34, 35, 100, 100, 0, 60]

// Shift 7, which ends at its fourth guest.
pub fn after_bad_morning(take book: Logbook) -> Logbook {
  book.start_shift(7)
  cross(edit book, course => fallen(course))
  cross(edit book, course => scoring(course, 70))
  cross(edit book, course => given_up(course))
  cross(edit book, course => scoring(course, 20))
  book
}

// This was saved before there were shifts.
pub fn old_book() -> Logbook {
  Logbook.read(`{"best":{"first_light":94},"ordered":12,"served":9}`) else panic("it can't be read")
}

// This gives the menu the most to show: a kept shift, highest takings, counts and a best score.
pub fn fullest_book() -> Logbook { after_scores(42, ten_scores[..8], book: old_book()) }

// How far each side of each breakfast is from its wish. Guest 1 wants toast golden, and guest 4
// wants two pancakes well done.
const misses = [
  (12, 10), (-20, 5), (30, 14), (0, 0), (25, 28), (-9, 33), (7, 2), (15, 19), (-31, 11), (18, 40),
]

// A whole shift with a different breakfast for each guest, and the crossings that served them.
pub fn ten_breakfasts() -> (Logbook, List<Crossing>) {
  var book = after_scores(42, []), trips = List<Crossing>()
  for i, (first, second) in misses {
    trip = arrived(Turn { shift: 42, number: i + 1 }.course(), first, second)
    cross(edit book, _ => copy trip)
    trips.push(trip)
  }

  (book, trips)
}
