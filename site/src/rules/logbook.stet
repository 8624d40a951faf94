// What's remembered between visits: the best score for each act, and what became of each order.
import json { Json }
import ./verdict { Score }

// An item counts as dropped from when it's ordered until it's served. So the books still balance if
// the page is closed halfway across.
pub type Logbook {
  pub readonly best: Map<Text, Score> = Map(),
  pub readonly ordered: Int = 0,
  pub readonly served: Int = 0,
}
  claim 0 <= @served <= @ordered

pub Logbook is Json

pub fn Logbook.new() -> Logbook { Logbook {} }

pub fn Logbook.dropped(self) -> Int { @ordered - @served }

pub fn Logbook.best_for(self, act: Str) -> Score { @best.get(act) else 0 }

pub fn Logbook.note_order(edit self, items: Size) {
  claim identical(self, Logbook { ..old self, ordered: old @ordered + items })

  @ordered += items
}

pub fn Logbook.note_serving(edit self, act: Str, items: Size, score: Score) {
  claim @served == old @served + items
  claim @best_for(act) == max(score, old @best_for(act))
  claim every other, best in old @best { @best_for(other) >= best }

  @best[act] = max(score, @best_for(act))
  @served += items

  // The order itself is missing if the browser's storage was cleared during the crossing.
  @ordered = max(@ordered, @served)
}
