// Starting a crossing again.
import test_tabs { BrowserTab, css, role, wait }
import ./playing { place, ride }
import ./rules/logbook { Logbook, after_scores }
import ./working { tally, with_book, with_book_on_touch_screen }

with test_tabs

// The rider has to be on the near platform, with the game on and nothing in front of it.
fn expect_at_the_start(tab: BrowserTab) {
  expect place(tab, ".rider").x == -50.0
  expect tab.texts(role(:status)) == ["Hold the pan on the dotted line, and pedal forward."]
  expect tab.count(css("dialog, .countdown")) == 0
}

test "a touch on Start again drops the order, and takes a fresh one with no count" {
  set_time_limit(2m)
  tab = with_book_on_touch_screen(Logbook(), 1280, 800)
  tab.tap("Act 3: Short Stack")
  tab.tap("Take the order")
  ride(tab, 1500ms)
  tab.tap("Pause")
  expect tab.texts(css("dialog button")) == ["Go on", "Start again", "Give up"]
  tab.tap("Start again")
  expect_at_the_start(tab)
  ride(tab, 1s)
  expect place(tab, ".rider").x > 0.0
  tab.reload()
  expect tally(tab) == ["4 ordered, 0 served, 4 dropped"]
}

test "a shift's pause dialog has no Start again" {
  tab = with_book(after_scores(42, []))
  for button in ["Go on with shift 42", "Take the order", "Pause"] { tab.click(button) }
  expect tab.texts(css("dialog button")) == ["Go on", "Give up"]
}
