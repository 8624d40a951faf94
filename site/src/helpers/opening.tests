// Opening the page.
import json
import test_tabs { BrowserTab, open_blank_tab, open_tab }
import ../rules/act { Act }
import ../rules/logbook { Logbook }
import ../rules/roster { GuestNumber, ShiftNumber }
import ./logbooks { after_scores }

pub fn start(act: Str = "Act 1: First Light") -> BrowserTab {
  tab = open_tab("/")
  tab.set_frame_rate(10)
  tab.click(act)
  tab.click("Take the order")
  tab
}

// The menu, in a browser that has saved this book.
pub fn with_book(book: Logbook) -> BrowserTab { load(open_blank_tab(), book) }

pub fn with_book_on_touch_screen(book: Logbook, width: Int, height: Int) -> BrowserTab {
  tab = open_blank_tab()
  tab.add_touch_screen()
  tab.resize(width, height)
  load(tab, book)
}

fn load(tab: BrowserTab, book: Logbook) -> BrowserTab {
  tab.store(:local, "logbook", json.encode(book))
  tab.visit("/")
  tab.set_frame_rate(10)
  tab
}

// The start of this turn's crossing, in a shift that has gone well.
pub fn on_wire(shift: ShiftNumber, number: GuestNumber) -> BrowserTab {
  tab = with_book(after_scores(shift, List.filled(number - 1, 70)))
  tab.click("Go on with shift {shift}")
  tab.click("Take the order")
  tab
}

// The start of a crossing with three wishes on its ticket, on a touch screen.
pub fn with_largest_ticket() -> BrowserTab {
  tab = with_book_on_touch_screen(after_scores(42, List.filled(8, 70)), 1280, 800)
  tab.tap("Go on with shift 42")
  tab.tap("Take the order")
  tab
}

// The start of a crossing, in a window of this size that has the pads.
pub fn on_touch_screen(act: Act, width: Int, height: Int) -> BrowserTab {
  tab = with_book_on_touch_screen(Logbook(), width, height)
  tab.tap("Act {act.number()}: {act.title}")
  tab.tap("Take the order")
  tab
}

pub fn with_logbook(saved: Str) -> BrowserTab {
  tab = open_blank_tab()
  tab.store(:local, "logbook", saved)
  tab.visit("/")
  tab
}
