import ../helpers/crossings { scoring }
import ../helpers/logbooks { after_bad_morning, after_scores, old_book, take_next, ten_scores }
import ./course { Course }
import ./crossing { Input }
import ./dish { Dish, golden }
import ./rider { Pedal }
import ./vector { Vector }

// Carries an order across raw, which scores 33 for each egg and 0 for anything else. After a
// bounce, the pan doesn't follow the toss, so it misses the last of three.
fn carried(order: List<Dish>, bounces: Bool = false) -> Crossing {
  var trip = Crossing(Course { order: golden(order), length: 900.0 })
  while not trip.is_over() {
    is_flying = trip.foods.any(item => item.is_in_air())
    x = if is_flying { 210.0 } else { trip.rider.steadying_reach(trip.forces()) }
    pedal = if trip.rider.x < 100.0 or trip.seconds() > 7 { Pedal.forward } else { :rest }
    trip.step(Input { pedal, aim: Vector { x }, bounces: bounces and trip.ticks == 600 })
  }

  trip
}

fn counts(book: Logbook) -> (Int, Int, Int) { (book.ordered, book.served, book.dropped()) }

test "what isn't served counts as dropped, though the rider arrives" {
  trip = carried([:egg, :egg, :egg], bounces: true)
  expect trip.ending == :arrived
  var book = Logbook()
  book.note_order(Crossing(trip.course))
  book.note_serving(:first_light, trip)
  book.note_order(Crossing(Act.first_light.course()))
  expect counts(book) == (4, 2, 2)
}

test "a serving still counts if its order has been forgotten" {
  var book = Logbook()
  book.note_serving(:first_light, carried([:egg, :toast]))
  expect counts(book) == (2, 2, 0)
}

test "a dropped item still counts if its order has been forgotten" {
  var book = Logbook()
  book.note_serving(:first_light, carried([:egg, :egg, :egg], bounces: true))
  expect counts(book) == (3, 2, 1)
}

test "each act keeps its own best score" {
  var book = Logbook()
  book.note_serving(:first_light, carried([:egg]))
  book.note_serving(:first_light, carried([:egg, :toast]))
  book.note_serving(:sunny_side, carried([:egg, :toast, :bacon]))
  expect [Act.first_light, :sunny_side, :short_stack].map(act => book.best_for(act)) == [33, 11, 0]
}

// Counts are drawn from both ends of an Int's range.
test "a saved book that makes sense is read, and any that's read can take an order" (
  distance: u32,
  is_from_top: Bool,
  unserved: u8,
) {
  ordered = if is_from_top { Int.max_value() - Int(distance) } else { Int(distance) }
  served = ordered - Int(unserved)
  found = Logbook.read("\{\"ordered\": {ordered}, \"served\": {served}}")
  expect (found is none) == (is_from_top or served < 0)

  var book = found else return
  book.note_order(Crossing(Act.full_breakfast.course()))
  expect counts(book) == (ordered + 3, served, Int(unserved) + 3)
}

test "a fall, giving up and a poor score are three complaints, and every item is counted" {
  book = after_bad_morning(Logbook())
  kept = book.shift else panic("it's kept")
  expect kept.is_over() and kept.takings() == 70 and kept.rows.size == 4
  expect counts(book) == (5, 3, 2) and book.best.is_empty()
}

test "an old book keeps what it had, and gains the highest takings" {
  expect counts(old_book()) == (12, 9, 3) and old_book().record is none
  book = after_bad_morning(after_scores(42, ten_scores, book: old_book()))
  expect book.record == Record { takings: 671, shift: 42 } and book.best_for(:first_light) == 94
  expect counts(book) == (12 + 20 + 5, 9 + 20 + 3, 3 + 2)
}

test "an unfinished shift sets the highest takings, and a later one has to beat them" {
  expect after_scores(5, [34]).record is none
  book = after_scores(6, [35, 35], book: after_scores(5, [70]))
  expect book.record == Record { takings: 70, shift: 5 }
  expect after_scores(6, [71], book: book).record == Record { takings: 71, shift: 6 }
}

test "a crossing isn't credited to a shift that replaced its own, even with the same number" {
  var book = after_scores(42, [])
  stale = take_next(edit book)
  book.start_shift(each(42, 43))
  _ = take_next(edit book)
  before = copy book
  expect book.settle(stale, scoring(stale.turn.course(), 100)) is none and book == before
}

test "highest takings that are below nothing aren't read" {
  expect Logbook.read(`{"record":{"takings":-1,"shift":1}}`) is none
}

test "a saved shift that breaks a rule isn't read" {
  saved = json.encode(after_scores(42, [70, 0, 0, 0]))
  expect Logbook.read(saved) is not none
  (from, to) = each(
    (`"number":42`, `"number":0`),
    (`"tip":70`, `"tip":69`),
    (`"takings":70`, `"takings":69`),
    (`"score":70,"outcome":{"tip":70}`, `"score":0,"outcome":"complaint"`),
    (`"first":[19950,`, `"first":[9223372036854775807,`),
  )
  expect saved.contains(from) and Logbook.read(saved.replace(from, to)) is none
}

type Tab = left | right

type Step = start(is_42: Bool) | take_order(Tab) | finish(Tab, Score) | close(Tab) | play_act

// Each guest's tip, or 0 for a complaint, as README.md gives the rules. This is kept apart from the
// code that it checks. A score is none while its crossing hasn't ended.
fn model_tips(scores: [Score?]) -> List<Int> {
  List.filled_by(scores.size, i => {
    (score, before) = (scores[i] else 0, if i == 0 { 0 } else { scores[i - 1] else 0 })
    if score < 35 { 0 } else if score >= 80 and before >= 80 { score + 20 } else { score }
  })
}

test "whatever two tabs do, a shift agrees with a plain list of scores" (steps: List<Step>) {
  var book = after_scores(42, []), dockets: List<Docket?> = [none, none]
  var number = 42, scores = List<Score?>(), on_wire: Tab? = none
  var ordered = 0, served = 0, highest = (0, 0)
  for step in steps {
    is_over = scores.size == 10 or model_tips(scores).count(tip => tip == 0) == 3
    expect book.has_unfinished_shift() == not is_over
    match step {
      :start(is_42) => {
        (number, scores, on_wire) = (if is_42 { 42 } else { 7 }, [], none)
        book.start_shift(number)
      }
      :take_order(tab) => {
        taken = book.take_order(Turn { shift: number, number: min(scores.size + 1, 10) })
        expect (taken is none) == is_over
        if is_over { continue }
        (dockets[Int(tab)], on_wire) = (taken, tab)
        ordered += [1, 1, 1, 2, 2, 2, 2, 3, 3, 3][scores.size]
        scores.push(none)
      }
      :finish(tab, score) => {
        docket = dockets[Int(tab)] else continue
        outcome = book.settle(docket, scoring(docket.turn.course(), score))
        expect (outcome is not none) == (on_wire == tab)
        if on_wire != tab { continue }
        (scores[scores.size - 1], on_wire) = (score, none)
        served += [1, 1, 1, 2, 2, 2, 2, 3, 3, 3][scores.size - 1]
      }
      :close(tab) => dockets[Int(tab)] = none
      :play_act => {
        trip = scoring(Act.first_light.course(), 50)
        book.note_order(trip)
        book.note_serving(:first_light, trip)
        (ordered, served) = (ordered + 1, served + 1)
      }
    }

    expect Logbook.read(json.encode(book)) == book
    tips = model_tips(scores)
    if tips.sum() > highest.0 { highest = (tips.sum(), number) }
    kept = book.shift else panic("it's kept")
    expect kept.rows.map(row => row.earned()) == tips and kept.takings() == tips.sum()
    expect kept.complaints() == tips.count(tip => tip == 0)
    expect (book.ordered, book.served) == (ordered, served)
    expect (book.record.map(it => (it.takings, it.shift)) else (0, 0)) == highest
  }
}
