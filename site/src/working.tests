// Helpers for page tests of a shift.
import json
import test_tabs { BrowserTab, css, open_blank_tab, wait }
import ./rules/logbook { Logbook, after_scores }
import ./rules/roster { GuestNumber, ShiftNumber, Turn }
import ./twin { Twin }

pub const sizes = [(1280, 800), (390, 800), (844, 390)]

// The menu, in a browser that has saved this book.
pub fn with_book(book: Logbook) -> BrowserTab { load(open_blank_tab(), book) }

pub fn with_book_on_touch_screen(book: Logbook, width: Int, height: Int) -> BrowserTab {
  tab = open_blank_tab()
  tab.add_touch_screen()
  tab.resize(width, height)
  load(tab, book)
}

fn load(tab: BrowserTab, book: Logbook) -> BrowserTab {
  tab.store(:local, "logbook", json.encode(book))
  tab.visit("/")
  tab.set_frame_rate(10)
  tab
}

// On a phone, the shift's part of the menu takes one more press to reach.
pub fn unfold_shift(tab: BrowserTab, width: Int) {
  if width < 1280 { tab.click("Work a shift") }
}

pub fn start_shift(tab: BrowserTab, typed: Str) {
  tab.type("Number", typed)
  tab.click("Start the shift")
}

// Takes the order on the card, and carries it straight across to the verdict.
pub fn carry(tab: BrowserTab, shift: ShiftNumber, number: GuestNumber, height: F64 = 32.0) -> Twin {
  var twin = Twin.taking(tab, Turn { shift, number })
  while not twin.trip.is_over() { twin.play(:forward, height: height) }
  tab.key_up("d")
  wait(1s)
  twin
}

pub fn take_and_give_up(tab: BrowserTab) {
  for button in ["Take the order", "Pause", "Give up"] { tab.click(button) }
}

// The card's count of guests, its takings and its complaints.
pub fn standing(tab: BrowserTab) -> List<Text> {
  tab.texts(css(".greeting hgroup p, .greeting dl div:not(:first-child)"))
}

pub fn tally(tab: BrowserTab) -> List<Text> { tab.texts(css(".tally > *, .record")) }

// The start of this turn's crossing, in a shift that has gone well.
pub fn on_wire(shift: ShiftNumber, number: GuestNumber) -> BrowserTab {
  tab = with_book(after_scores(shift, List.filled(number - 1, 70)))
  tab.click("Go on with shift {shift}")
  tab.click("Take the order")
  tab
}

// The start of a crossing with three wishes on its ticket, on a touch screen.
pub fn with_largest_ticket() -> BrowserTab {
  tab = with_book_on_touch_screen(after_scores(42, List.filled(8, 70)), 1280, 800)
  tab.tap("Go on with shift 42")
  tab.tap("Take the order")
  tab
}

// Supported windows, from the smallest either way up to the largest, in steps that are closest
// where there's least room.
pub fn supported_windows() -> List<(Int, Int)> {
  widths = [360, 390, 480, 551, 568, 640, 700, 770, 844, 960, 1079, 1280, 1530, 1920]
  heights = [320, 390, 480, 550, 620, 700, 800, 960, 1080]
  widths
    .flat_map(width => heights.map(height => (width, height)))
    .filter(((width, height)) => width >= 568 or height >= 550)
}
