// How a shift has gone: the tip or the complaint of each guest whose order was taken.
import json { Json }
import ./crossing { Crossing }
import ./food { Plate }
import ./roster { ShiftNumber, Turn, guest_count }
import ./verdict { Score, Verdict, stars }

pub const most_complaints = 3

// This is for three stars twice running.
const bonus = 20

pub type Outcome = tip(Int) | complaint

// One guest's line on the receipt.
pub data Row { score: Score, outcome: Outcome, plates: List<Plate> }

pub fn Row.is_complaint(self) -> Bool { @outcome is :complaint }

pub fn Row.earned(self) -> Int {
  if @outcome is :tip(amount) { amount } else { 0 }
}

// Whoever takes an order gets one of these, and needs it to say how the crossing went. The serial
// tells it from the same turn in another shift with the same number.
pub data Docket { turn: Turn, serial: Int }

// An order counts as dropped, and as a complaint, from when it's taken until its crossing is
// settled. So closing the page halfway across can't win a second try. `open_serial` is that of the
// last order, until it's settled.
pub type Shift {
  pub readonly number: ShiftNumber,
  pub readonly rows: List<Row> = [],
  open_serial: Int? = none,
}
  // No order is taken after the tenth, or after the third complaint.
  claim @rows.size <= 10
  claim @rows.is_empty() or @rows[..@rows.size - 1].count(row => row.score < 35) < 3

  // Each guest has left just one tip or one complaint, and it's the one that was due.
  claim every i, row in @rows {
    row.outcome
      == if row.score < 35 {
        Outcome.complaint
      } else if i > 0 and row.score >= 80 and @rows[i - 1].score >= 80 {
        Outcome.tip(row.score + 20)
      } else {
        Outcome.tip(row.score)
      }
  }

  claim @open_serial is none or (not @rows.is_empty() and @rows[@rows.size - 1].score == 0)

  // There's no second try: a row never goes, and never changes unless it's the one that's open.
  claim every method { has_kept_rows(old self, self) }

pub Shift is Json

pub spec fn has_kept_rows(before: Shift, after: Shift) -> Bool {
  after.number == before.number
    and after.rows.size >= before.rows.size
    and every i, row in before.rows {
      (before.open_serial is not none and i == before.rows.size - 1)
        or (after.rows[i] == row and (i < after.rows.size - 1 or after.open_serial is none))
    }
}

pub fn Shift.new(number: ShiftNumber) -> Shift { Shift { number } }

pub fn Shift.takings(self) -> Int {
  claim result == @rows.sum(row => if row.outcome is :tip(amount) { amount } else { 0 })

  @rows.sum(row => row.earned())
}

pub fn Shift.complaints(self) -> Int {
  claim result == @rows.count(row => row.score < 35)

  @rows.count(row => row.is_complaint())
}

// Whose order comes next, unless the shift is over.
pub fn Shift.next_turn(self) -> Turn? {
  claim (result is none) == (@rows.size == 10 or @rows.count(row => row.score < 35) >= 3)
  claim if result is some(turn) { turn.shift == @number and turn.number == @rows.size + 1 }

  if @rows.size == guest_count or @complaints() >= most_complaints { return none }
  Turn { shift: @number, number: @rows.size + 1 }
}

pub fn Shift.is_over(self) -> Bool { @next_turn() is none }

// Returns false if it isn't this turn.
pub fn Shift.take_order(edit self, docket: Docket) -> Bool {
  claim result == (old @next_turn() == docket.turn)
  claim if not result { identical(self, old self) }
  claim if result {
    @rows.size == old @rows.size + 1 and @rows[..old @rows.size] == old @rows
  }

  claim if result { @is_open(docket) and @complaints() == old @complaints() + 1 }
  claim if result {
    every plate in @rows[@rows.size - 1].plates { plate.served() is none }
  }

  claim @takings() == old @takings()

  if @next_turn() != docket.turn { return false }
  plates = docket.turn.course().order.map(item => Plate { item })
  @rows.push(Row { score: 0, outcome: :complaint, plates })
  @open_serial = docket.serial
  true
}

// Whether this order is the last that was taken, and has yet to be settled.
pub fn Shift.is_open(self, docket: Docket) -> Bool {
  @open_serial == docket.serial
    and docket.turn.shift == @number
    and docket.turn.number == @rows.size
}

// Says how an order's crossing went. That can only be done once, and only before the next order is
// taken. Otherwise this returns none.
pub fn Shift.settle(edit self, docket: Docket, trip: Crossing) -> Outcome? {
  require trip.is_over(), trip.course == docket.turn.course()
  claim (result is not none) == old @is_open(docket)
  claim if result is none { identical(self, old self) }
  claim not @is_open(docket) and @rows.size == old @rows.size
  claim if result is some(outcome) {
    @rows[docket.turn.number - 1] == Row {
      score: Verdict.of(trip).score(),
      outcome,
      plates: trip.foods.map(item => item.plate()),
    }
  }

  // It never costs the player anything to have finished a crossing.
  claim @takings() >= old @takings() and @complaints() <= old @complaints()

  if not @is_open(docket) { return none }
  last = @rows.size - 1
  score = Verdict.of(trip).score()
  outcome = outcome_for(score, if last > 0 { @rows[last - 1].score } else { none })
  @rows[last] = Row { score, outcome, plates: trip.foods.map(item => item.plate()) }
  @open_serial = none
  outcome
}

fn outcome_for(score: Score, previous: Score?) -> Outcome {
  if stars(score) == 0 { return :complaint }
  is_streak = stars(score) == 3 and previous is some(before) and stars(before) == 3
  :tip(if is_streak { score + bonus } else { score })
}
