// What's remembered between visits: the best score for each act, and what became of each order.
import json { Json }
import ./act { Act }
import ./crossing { Crossing }
import ./verdict { Score, Verdict }

// Nobody could play this many orders, and there's room to count as many again.
const most_ordered = Int.max_value() / 2

// An item counts as dropped from when it's ordered until it's served. So the books still balance if
// the page is closed halfway across.
pub type Logbook {
  pub readonly best: Map<Text, Score> = Map(),
  pub readonly ordered: Int = 0,
  pub readonly served: Int = 0,
}
  claim 0 <= @served <= @ordered

pub Logbook is Json

pub fn Logbook.new() -> Logbook { Logbook {} }

// Saved text may have been edited by hand, so this is none if it makes no sense.
pub fn Logbook.read(text: Str) -> Logbook? {
  book = try json.try_decode<Logbook>(text)
  if book.ordered <= most_ordered { book } else { none }
}

pub fn Logbook.dropped(self) -> Int { @ordered - @served }

pub fn Logbook.best_for(self, act: Act) -> Score { @best.get(act.name) else 0 }

pub fn Logbook.note_order(edit self, trip: Crossing) {
  claim identical(self, Logbook { ..old self, ordered: old @ordered + trip.course.order.size })

  @ordered += trip.foods.size
}

pub fn Logbook.note_serving(edit self, act: Act, trip: Crossing) {
  require trip.is_over()
  claim @served == old @served + trip.foods.count(item => item.place is :served)
  claim if old @dropped() >= trip.course.order.size { @ordered == old @ordered }

  // Even a book that has lost the order then has all that was dropped from it, and invents nothing.
  claim if old @dropped() < trip.course.order.size {
    @dropped() == trip.foods.count(item => item.place is :dropped)
  }

  // No best score is ever lowered, and only this act's can rise.
  claim @best_for(act) == max(Verdict.of(trip).score(), old @best_for(act))
  claim every name, best in old @best { (@best.get(name) else 0) >= best }
  claim every name, best in @best { name == act.name or (old @best).get(name) == best }

  @best[act.name] = max(Verdict.of(trip).score(), @best_for(act))

  // The order itself is missing if the browser's storage was cleared during the crossing.
  @ordered = max(@ordered, @served + trip.foods.size)
  @served += trip.foods.count(item => item.is_served())
}

// Once a crossing is over, the book has gained just what was ordered, served and dropped in it.
pub proof fn counts_every_item(book: Logbook, act: Act, started: Crossing, ended: Crossing) {
  require identical(started.course, ended.course), ended.is_over()
  claim if with_crossing(book, act, started, ended) returns after {
    after.ordered == book.ordered + ended.course.order.size
      and after.served == book.served + ended.foods.count(item => item.place is :served)
      and after.dropped() == book.dropped() + ended.foods.count(item => item.place is :dropped)
  }
}

fn with_crossing(take book: Logbook, act: Act, started: Crossing, ended: Crossing) -> Logbook {
  book.note_order(started)
  book.note_serving(act, ended)
  book
}
