// What's remembered between visits: the best score for each act, what became of each order, the
// latest shift and the highest takings.
import json { Json }
import ./act { Act }
import ./crossing { Crossing }
import ./roster { ShiftNumber, Turn }
import ./shift { Docket, Outcome, Shift, has_kept_rows }
import ./verdict { Score, Verdict }

// Nobody could play this many orders, and there's room to count as many again.
const most_ordered = Int.max_value() / 2

// The highest takings so far, and the first shift that reached them.
pub data Record { takings: Int, shift: ShiftNumber } where takings > 0

// An item counts as dropped from when it's ordered until it's served. So the books still balance if
// the page is closed halfway across.
pub type Logbook {
  pub readonly best: Map<Text, Score> = Map(),
  pub readonly ordered: Int = 0,
  pub readonly served: Int = 0,
  pub readonly shift: Shift? = none,
  pub readonly record: Record? = none,
}
  claim 0 <= @served <= @ordered

  // The highest takings keep up with a shift, finished or not.
  claim if @shift is some(kept) { kept.takings() <= (@record?.takings else 0) }

pub Logbook is Json

pub fn Logbook.new() -> Logbook { Logbook {} }

// Saved text may have been edited by hand, so this is none if it makes no sense.
pub fn Logbook.read(text: Str) -> Logbook? {
  book = try json.try_decode<Logbook>(text)
  if book.ordered <= most_ordered { book } else { none }
}

pub fn Logbook.dropped(self) -> Int { @ordered - @served }

pub fn Logbook.best_for(self, act: Act) -> Score { @best.get(act.name) else 0 }

pub fn Logbook.note_order(edit self, trip: Crossing) {
  claim identical(self, Logbook { ..old self, ordered: old @ordered + trip.course.order.size })

  @ordered += trip.foods.size
}

pub fn Logbook.note_serving(edit self, act: Act, trip: Crossing) {
  require trip.is_over()
  claim @served == old @served + trip.foods.count(item => item.place is :served)
  claim if old @dropped() >= trip.course.order.size { @ordered == old @ordered }

  // Even a book that has lost the order then has all that was dropped from it, and invents nothing.
  claim if old @dropped() < trip.course.order.size {
    @dropped() == trip.foods.count(item => item.place is :dropped)
  }

  // No best score is ever lowered, and only this act's can rise.
  claim @best_for(act) == max(Verdict.of(trip).score(), old @best_for(act))
  claim every name, best in old @best { (@best.get(name) else 0) >= best }
  claim every name, best in @best { name == act.name or (old @best).get(name) == best }

  // An act costs a shift nothing.
  claim identical((@shift, @record), old (@shift, @record))

  @best[act.name] = max(Verdict.of(trip).score(), @best_for(act))
  @count_served(trip)
}

fn Logbook.count_served(edit self, trip: Crossing) {
  // The order itself is missing if the browser's storage was cleared during the crossing.
  @ordered = max(@ordered, @served + trip.foods.size)
  @served += trip.foods.count(item => item.is_served())
}

pub fn Logbook.has_unfinished_shift(self) -> Bool { @shift is some(kept) and not kept.is_over() }

// Replaces any shift that's kept.
pub fn Logbook.start_shift(edit self, number: ShiftNumber) {
  claim identical(self, Logbook { ..old self, shift: @shift })
  claim @shift is some(kept) and kept.number == number and kept.rows.is_empty()

  @shift = Shift(number)
}

// Takes a guest's order. This is none if it isn't their turn, as when another tab has got ahead.
pub fn Logbook.take_order(edit self, turn: Turn) -> Docket? {
  claim (result is not none) == (old @shift?.next_turn() == turn)
  claim if result is none { identical(self, old self) }
  claim if result is some(docket) {
    docket.turn == turn
      and @ordered == old @ordered + turn.course().order.size
      and @shift is some(kept)
      and kept.is_open(docket)
  }

  claim identical((@best, @served, @record), old (@best, @served, @record))
  claim if old @shift is some(was) { @shift is some(kept) and has_kept_rows(was, kept) }

  // Each order adds to the count, so no two have the same serial.
  docket = Docket { turn, serial: @ordered }
  edit kept = @shift else return none
  if not kept.take_order(docket) { return none }
  @ordered += turn.course().order.size
  docket
}

// Says how a shift's crossing went. This is none if the shift has gone on without it, or has been
// replaced, and its items then stay dropped.
pub fn Logbook.settle(edit self, docket: Docket, trip: Crossing) -> Outcome? {
  require trip.is_over(), trip.course == docket.turn.course()
  claim (result is not none) == (old @shift is some(kept) and kept.is_open(docket))
  claim if result is none { identical(self, old self) }
  claim if result is not none {
    @served == old @served + trip.foods.count(item => item.place is :served)
  }

  claim if old @dropped() >= trip.course.order.size { @ordered == old @ordered }
  claim identical(@best, old @best)
  claim if old @shift is some(was) { @shift is some(kept) and has_kept_rows(was, kept) }
  claim if result is some(outcome) {
    @shift is some(kept)
      and kept.rows.last() is some(row)
      and row.outcome == outcome
      and row.score == Verdict.of(trip).score()
  }

  // Only higher takings change the record, so a tie leaves it with the earlier shift.
  claim if @shift is some(kept) and kept.takings() > (old @record?.takings else 0) {
    @record == Record { takings: kept.takings(), shift: kept.number }
  } else {
    @record == old @record
  }

  edit kept = @shift else return none
  outcome = try kept.settle(docket, trip)
  takings = kept.takings()
  if takings > (@record?.takings else 0) { @record = Record { takings, shift: docket.turn.shift } }
  @count_served(trip)
  outcome
}

// Once a crossing is over, the book has gained just what was ordered, served and dropped in it.
pub proof fn counts_every_item(book: Logbook, act: Act, started: Crossing, ended: Crossing) {
  require identical(started.course, ended.course), ended.is_over()
  claim if with_crossing(book, act, started, ended) returns after {
    after.ordered == book.ordered + ended.course.order.size
      and after.served == book.served + ended.foods.count(item => item.place is :served)
      and after.dropped() == book.dropped() + ended.foods.count(item => item.place is :dropped)
  }
}

fn with_crossing(take book: Logbook, act: Act, started: Crossing, ended: Crossing) -> Logbook {
  book.note_order(started)
  book.note_serving(act, ended)
  book
}
