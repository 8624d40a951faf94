// Leaving a shift and coming back to it, and working it from two tabs.
import json
import test_tabs { BrowserTab, css, wait }
import ./helpers/keys_and_mouse { ride }
import ./helpers/logbooks { after_scores }
import ./helpers/opening { open_menu }
import ./helpers/reading { standing, tally }
import ./helpers/shifts { carry, start_shift, take_and_give_up }
import ./helpers/twin { Twin }
import ./rules/logbook { Logbook }
import ./rules/roster { Turn }

with test_tabs

test "leaving between guests costs nothing, and leaving on the wire is one complaint" {
  set_time_limit(3m)
  tab = open_menu()
  start_shift(tab, "81")
  _ = carry(tab, 81, 1)
  tab.reload()
  tab.click("Go on with shift 81")
  expect standing(tab) == ["Guest 2 of 10", "Takings 70", "Complaints 0 of 3"]
  card = tab.texts(css(".greeting"))

  tab.reload()
  tab.click("Act 3: Short Stack")
  take_and_give_up(tab)
  expect tab.texts(css("button")) == ["Try again", "All acts"] and tab.count(css(".wish")) == 0
  tab.click("All acts")
  expect tally(tab)[1] == "3 ordered, 1 served, 2 dropped"
  tab.click("Go on with shift 81")
  expect tab.texts(css(".greeting")) == card

  tab.set_frame_rate(10)
  tab.click("Take the order")
  ride(tab, 1500ms)
  for _ in 0..2 {
    tab.reload()
    expect tally(tab)[1] == "4 ordered, 1 served, 3 dropped"
    tab.click("Go on with shift 81")
    expect standing(tab) == ["Guest 3 of 10", "Takings 70", "Complaints 1 of 3"]
  }
}

test "leaving on the wire can be the third complaint, and the menu then offers the receipt" {
  tab = open_menu(book: after_scores(42, [0, 70, 0]))
  tab.click("Go on with shift 42")
  tab.click("Take the order")
  tab.reload()
  tab.click("See the receipt")
  expect tab.texts(css("tbody tr:last-child")) == [
    "4. The mayor 0 Complaint Pancake Wanted well done Dropped Pancake Wanted well done Dropped",
  ]
}

test "an act that's played between guests, with no reload, isn't part of the shift" {
  tab = open_menu(book: after_scores(42, [70]))
  tab.click("Go on with shift 42")
  take_and_give_up(tab)
  tab.click("Menu")
  take_and_give_up(tab)
  expect tab.texts(css("cite, .plate, .gratuity")) == ["The lamplighter", "Pancake Dropped"]
  tab.click("All acts")
  tab.click("Go on with shift 42")
  expect standing(tab) == ["Guest 3 of 10", "Takings 70", "Complaints 1 of 3"]
}

// Two tabs that both show the first card of shift 81.
fn two_tabs() -> (BrowserTab, BrowserTab) {
  (first, second) = (open_menu(book: after_scores(81, [])), open_menu())
  for tab in [first, second] { tab.click("Go on with shift 81") }
  (first, second)
}

test "a card follows what another tab does with the shift" {
  set_time_limit(3m)
  (first, second) = two_tabs()
  _ = carry(first, 81, 1)
  expect standing(second) == ["Guest 2 of 10", "Takings 70", "Complaints 0 of 3"]
  for _ in 0..3 {
    first.click("Next guest")
    take_and_give_up(first)
  }

  expect second.is_visible("Receipt for shift 81")
}

test "a tab that hasn't heard that an order was taken can't take it again" {
  tab = open_menu(book: after_scores(42, []))
  tab.click("Go on with shift 42")
  tab.store(:local, "logbook", json.encode(after_scores(42, [0])), is_heard: false)
  tab.click("Take the order")
  expect standing(tab) == ["Guest 2 of 10", "Takings 0", "Complaints 1 of 3"]
}

test "a tab that hasn't heard of an unfinished shift still asks before replacing it" {
  tab = open_menu()
  tab.store(:local, "logbook", json.encode(after_scores(42, [70])), is_heard: false)
  start_shift(tab, "43")
  expect tab.is_visible("Replace it")
}

test "a crossing that another tab has gone on from stays one complaint, and says so" {
  set_time_limit(3m)
  (first, second) = two_tabs()
  var twin = Twin.taking(first, Turn { shift: 81, number: 1 })
  expect standing(second) == ["Guest 2 of 10", "Takings 0", "Complaints 1 of 3"]
  take_and_give_up(second)
  while not twin.trip.is_over() { twin.play(:forward) }
  wait(1s)
  expect first.texts(css(".total dd, .gratuity"))
    == ["70", "No tip since the shift went on without this order, which counts as dropped"]
  first.click("Next guest")
  expect standing(first) == ["Guest 3 of 10", "Takings 0", "Complaints 2 of 3"]
  first.click("Menu")
  expect tally(first) == ["2 ordered, 0 served, 2 dropped"]
}

test "a shift goes on while the browser's storage is full" {
  tab = open_menu(book: Logbook())
  tab.set_storage_full(true)
  start_shift(tab, "42")
  take_and_give_up(tab)
  expect tab.texts(css(".gratuity")) == ["A complaint, and no tip"]
  tab.click("Next guest")
  expect standing(tab) == ["Guest 2 of 10", "Takings 0", "Complaints 1 of 3"]
}

test "a crossing ends without harm if the browser's storage is cleared during it" {
  tab = open_menu(book: after_scores(42, []))
  tab.click("Go on with shift 42")
  tab.click("Take the order")
  tab.store(:local, "logbook", none)
  tab.click("Pause")
  tab.click("Give up")
  expect tab.texts(css("button")) == ["Menu"]
}

test "random steps never break a shift" {
  set_time_limit(2m)
  tab = open_menu(book: after_scores(42, List.filled(8, 70)))
  tab.click("Go on with shift 42")
  tab.run_random_steps(40)
}
