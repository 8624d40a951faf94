import ../helpers/crossings { given_up, scoring }
import ./crossing { arrived }
import ./dish { Side }
import ./verdict { donenesses }

fn take_next(edit shift: Shift) -> Docket {
  docket = Docket { turn: shift.next_turn() else panic("it's over"), serial: shift.rows.size }
  expect shift.take_order(docket)
  docket
}

fn worked(scores: [Score]) -> Shift {
  var shift = Shift(42)
  for score in scores {
    docket = take_next(edit shift)
    outcome = shift.settle(docket, scoring(docket.turn.course(), score))
    expect outcome == shift.rows.last()?.outcome
  }

  expect shift.rows.map(row => row.score) == scores
  shift
}

test "ten scores earn their tips, with 20 more for three stars twice running" {
  shift = worked([80, 92, 79, 85, 34, 35, 100, 100, 0, 60])
  expect shift.rows.map(row => row.outcome) == [
    :tip(80), :tip(112), :tip(79), :tip(85), :complaint, :tip(35), :tip(100), :tip(120),
    :complaint, :tip(60),
  ]

  expect shift.takings() == 671 and shift.complaints() == 2 and shift.is_over()
}

test "the bonus is paid each time in a run, and a complaint breaks the run" {
  expect worked([80, 80, 80, 0, 80]).rows.map(row => row.earned()) == [80, 100, 100, 0, 80]
}

test "the third complaint ends the shift, and no order can be taken after it" {
  expect worked([0, 70, 34]).next_turn() == Turn { shift: 42, number: 4 }
  var shift = worked([0, 70, 34, 20])
  expect shift.is_over() and shift.takings() == 70
  expect not shift.take_order(Docket { turn: Turn { shift: 42, number: 5 }, serial: 9 })
}

test "an order that's never settled is dropped, and is a complaint" {
  var shift = worked([70])
  _ = take_next(edit shift)
  expect shift.complaints() == 1 and shift.next_turn()?.number == 3
  expect shift.rows[1].plates.map(plate => (plate.item.dish, plate.served())) == [(:egg, none)]
}

test "a guest's order can't be taken twice, settled twice, or settled after the next is taken" {
  var shift = Shift(42)
  first = take_next(edit shift)
  expect not shift.take_order(first)
  expect shift.settle(first, given_up(first.turn.course())) == :complaint
  expect shift.settle(first, scoring(first.turn.course(), 100)) is none

  second = take_next(edit shift)
  third = scoring(Turn { shift: 42, number: 3 }.course(), 50)
  expect shift.settle(take_next(edit shift), third) == :tip(50)
  expect shift.settle(second, scoring(second.turn.course(), 100)) is none
  expect shift.rows.map(row => row.outcome) == [:complaint, :complaint, :tip(50)]
}

test "a row keeps both sides of each item as they cooked" {
  var shift = worked([70, 70, 70, 70])
  docket = take_next(edit shift)
  _ = shift.settle(docket, arrived(docket.turn.course(), 5, 20))

  // Guest 5 wants well done toast, and a light egg.
  served = shift.rows[4].plates.filter_map(plate => plate.served())
  expect served.flat_map(item => Side.all.map(side => donenesses(item, side)[4]))
    == [135, 150, 80, 20]
}
