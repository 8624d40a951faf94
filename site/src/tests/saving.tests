// What the browser keeps: leaving and coming back, and storage that's damaged, full or cleared.
import test_tabs { css }
import ../helpers/keys_and_mouse { ride }
import ../helpers/logbooks { after_scores }
import ../helpers/opening { open_act, open_menu }
import ../helpers/reading { standing, tally }
import ../helpers/shifts { carry, start_shift, take_and_give_up }
import ../rules/logbook { Logbook }

with test_tabs

test "an order is dropped by giving up, and by leaving the page halfway" {
  tab = open_act(:full_breakfast)
  tab.press("escape")
  tab.click("Give up")
  tab.click("Try again")
  tab.reload()
  expect tally(tab) == ["6 ordered, 0 served, 6 dropped"]
}

test "leaving between guests costs nothing, and leaving on the wire is one complaint" {
  set_time_limit(3m)
  tab = open_menu()
  start_shift(tab, "81")
  _ = carry(tab, 81, 1)
  tab.reload()
  tab.click("Go on with shift 81")
  expect standing(tab) == ["Guest 2 of 10", "Takings 70", "Complaints 0 of 3"]
  card = tab.texts(css(".guest-card"))

  tab.reload()
  tab.click("Act 3: Short Stack")
  take_and_give_up(tab)
  expect tab.texts(css("button")) == ["Try again", "All acts"] and tab.count(css(".wish")) == 0
  tab.click("All acts")
  expect tally(tab)[1] == "3 ordered, 1 served, 2 dropped"
  tab.click("Go on with shift 81")
  expect tab.texts(css(".guest-card")) == card

  tab.set_frame_rate(10)
  tab.click("Take the order")
  ride(tab, 1500ms)
  for _ in 0..2 {
    tab.reload()
    expect tally(tab)[1] == "4 ordered, 1 served, 3 dropped"
    tab.click("Go on with shift 81")
    expect standing(tab) == ["Guest 3 of 10", "Takings 70", "Complaints 1 of 3"]
  }
}

test "leaving on the wire can be the third complaint, and the menu then offers the receipt" {
  tab = open_menu(book: after_scores(42, [0, 70, 0]))
  tab.click("Go on with shift 42")
  tab.click("Take the order")
  tab.reload()
  tab.click("See the receipt")
  expect tab.texts(css("tbody tr:last-child")) == [
    "4. The mayor 0 Complaint Pancake Wanted well done Dropped Pancake Wanted well done Dropped",
  ]
}

test "a logbook that makes no sense is ignored" {
  tab = open_menu(
    saved: each("nonsense", `{"ordered": 1, "served": 5}`, `{"best": {"first_light": 900}}`)
  )
  expect tally(tab).is_empty() and tab.count(css(".earned")) == 0
  tab.click("Take the order")
  expect tab.is_visible("Pause")
}

test "a logbook with no room for another order doesn't stop the game" {
  tab = open_menu(saved: `{"ordered": 9223372036854775807, "served": 5}`)
  tab.click("Take the order")
  tab.reload()
  expect tally(tab) == ["1 ordered, 0 served, 1 dropped"]
}

test "a shift goes on while the browser's storage is full" {
  tab = open_menu(book: Logbook())
  tab.set_storage_full(true)
  start_shift(tab, "42")
  take_and_give_up(tab)
  expect tab.texts(css(".gratuity")) == ["A complaint, and no tip"]
  tab.click("Next guest")
  expect standing(tab) == ["Guest 2 of 10", "Takings 0", "Complaints 1 of 3"]
}

test "a crossing ends without harm if the browser's storage is cleared during it" {
  tab = open_menu(book: after_scores(42, []))
  tab.click("Go on with shift 42")
  tab.click("Take the order")
  tab.store(:local, "logbook", none)
  tab.click("Pause")
  tab.click("Give up")
  expect tab.texts(css("button")) == ["Menu"]
}
