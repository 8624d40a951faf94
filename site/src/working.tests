// Helpers for page tests of a shift.
import json
import test_tabs { BrowserTab, css, open_blank_tab, wait }
import ./rules/logbook { Logbook }
import ./rules/roster { GuestNumber, ShiftNumber, Turn }
import ./twin { Twin }

// The menu, in a browser that has saved this book.
pub fn with_book(book: Logbook) -> BrowserTab {
  tab = open_blank_tab()
  tab.store(:local, "logbook", json.encode(book))
  tab.visit("/")
  tab.set_frame_rate(10)
  tab
}

pub fn start_shift(tab: BrowserTab, typed: Str) {
  tab.type("Number", typed)
  tab.click("Start the shift")
}

// Takes the order on the card, and carries it straight across to the verdict.
pub fn carry(tab: BrowserTab, shift: ShiftNumber, number: GuestNumber) -> Twin {
  var twin = Twin.taking(tab, Turn { shift, number })
  while not twin.trip.is_over() { twin.play(:forward) }
  tab.key_up("d")
  wait(1s)
  twin
}

pub fn take_and_give_up(tab: BrowserTab) {
  for button in ["Take the order", "Pause", "Give up"] { tab.click(button) }
}

// The card's count of guests, its takings and its complaints.
pub fn standing(tab: BrowserTab) -> List<Text> {
  tab.texts(css(".greeting hgroup p, .greeting dl div:not(:first-child)"))
}

pub fn tally(tab: BrowserTab) -> List<Text> { tab.texts(css(".tally > *, .record")) }
