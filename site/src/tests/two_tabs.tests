// Two tabs, which share what the browser keeps.
import json
import test_tabs { BrowserTab, css, wait }
import ../helpers/logbooks { after_scores }
import ../helpers/opening { open_act, open_menu }
import ../helpers/reading { standing, tally }
import ../helpers/shifts { carry, start_shift, take_and_give_up }
import ../helpers/twin { Twin }
import ../rules/roster { Turn }

with test_tabs

test "two tabs add to one logbook" {
  (first, second) = (open_act(:short_stack), open_act(:first_light))
  for tab in [first, second] {
    tab.reload()
    expect tally(tab) == ["3 ordered, 0 served, 3 dropped"]
  }
}

// Two tabs that both show the first card of shift 81.
fn two_tabs() -> (BrowserTab, BrowserTab) {
  (first, second) = (open_menu(book: after_scores(81, [])), open_menu())
  for tab in [first, second] { tab.click("Go on with shift 81") }
  (first, second)
}

test "a card follows what another tab does with the shift" {
  set_time_limit(3m)
  (first, second) = two_tabs()
  _ = carry(first, 81, 1)
  expect standing(second) == ["Guest 2 of 10", "Takings 70", "Complaints 0 of 3"]
  for _ in 0..3 {
    first.click("Next guest")
    take_and_give_up(first)
  }

  expect second.is_visible("Receipt for shift 81")
}

test "a tab that hasn't heard that an order was taken can't take it again" {
  tab = open_menu(book: after_scores(42, []))
  tab.click("Go on with shift 42")
  tab.store(:local, "logbook", json.encode(after_scores(42, [0])), is_heard: false)
  tab.click("Take the order")
  expect standing(tab) == ["Guest 2 of 10", "Takings 0", "Complaints 1 of 3"]
}

test "a tab that hasn't heard of an unfinished shift still asks before replacing it" {
  tab = open_menu()
  tab.store(:local, "logbook", json.encode(after_scores(42, [70])), is_heard: false)
  start_shift(tab, "43")
  expect tab.is_visible("Replace it")
}

test "a crossing that another tab has gone on from stays one complaint, and says so" {
  set_time_limit(3m)
  (first, second) = two_tabs()
  var twin = Twin.taking(first, Turn { shift: 81, number: 1 })
  expect standing(second) == ["Guest 2 of 10", "Takings 0", "Complaints 1 of 3"]
  take_and_give_up(second)
  while not twin.trip.is_over() { twin.play(:forward) }
  wait(1s)
  expect first.texts(css(".total dd, .gratuity"))
    == ["70", "No tip since the shift went on without this order, which counts as dropped"]
  first.click("Next guest")
  expect standing(first) == ["Guest 3 of 10", "Takings 0", "Complaints 2 of 3"]
  first.click("Menu")
  expect tally(first) == ["2 ordered, 0 served, 2 dropped"]
}
