// Whether the menu, the dialogs and the controls fit the window.
import test_tabs { BrowserTab, css, wait }
import ./helpers/logbooks { after_scores, fullest_book, old_book, ten_scores }
import ./helpers/opening { Device, largest_ticket, open_act, open_menu, open_turn, tablet, touch_screen }
import ./helpers/shifts { start_shift, unfold_shift }
import ./helpers/windows { WindowSize, expect_uncovered, expect_whole, sizes, supported_windows, usual_window }
import ./rules/act { Act }

with test_tabs

test "the menu at its fullest, and a card of three items, are all in the window" {
  set_time_limit(2m)
  window = each(sizes)
  tab = open_menu(book: fullest_book(), device: touch_screen(window))
  unfold_shift(tab, window)
  start_shift(tab, "abc")
  expect_whole(tab, ".bill > *", window)

  tab.tap("Go on with shift 42")
  expect tab.count(css(".greeting li")) == 3
  expect_whole(tab, ".greeting :is(h2, li, dl, button)", window)
  tab.tap("Take the order")
  expect tab.is_visible("Pause")
}

fn expect_understudy_in_the_open(tab: BrowserTab, window: WindowSize) {
  expect_whole(tab, ".bill > *, .pan", window)
  face = tab.bounding_boxes(css(".body :is(.skin, .nose, .hair)"))
  menu = tab.bounding_boxes(css(".bill > *"))
  expect face.size >= 5
  for part in face { expect_uncovered(part, menu) }
}

test "on a phone, the menu opens with the understudy's face and pan uncovered, in every act" {
  set_time_limit(3m)
  window = each(sizes[1..])
  tab = open_menu(book: fullest_book(), device: Device { window, has_touch: each(true, false) })
  expect_understudy_in_the_open(tab, window)
  for act in reverse Act.all {
    tab.click("Act {act.number()}: {act.title}")
    expect_understudy_in_the_open(tab, window)
  }

  // He lifts the pan as he rides, and dips it to cook.
  for _ in 0..12 {
    wait(700ms)
    expect_understudy_in_the_open(tab, window)
  }
}

test "a phone's shift panel unfolds and folds, and is folded whenever the menu opens" {
  set_time_limit(2m)
  window = each(sizes[1..])
  tab = open_menu(book: fullest_book(), device: touch_screen(window))
  for is_open in [true, false, true] {
    tab.tap("Work a shift")
    expect tab.attribute("Work a shift", "aria-expanded") == "{is_open}"
    expect tab.is_visible("Highest takings: 611, on shift 42") == is_open
  }

  tab.tap("Go on with shift 42")
  tab.tap("Menu")
  expect_understudy_in_the_open(tab, window)
}

test "the whole menu is in the window with its list of keys too" {
  set_time_limit(2m)
  window = each(sizes)
  tab = open_menu(book: fullest_book(), device: Device { window })
  expect tab.is_visible("Work a shift") == (window != usual_window)
  unfold_shift(tab, window)
  expect tab.is_visible("Start the act again") and tab.is_visible("Start the shift")
  expect_whole(tab, ".bill > *", window)
}

test "the pause dialog is all in the window" {
  set_time_limit(2m)
  window = each(sizes)
  tab = open_menu(book: old_book(), device: touch_screen(window))
  tab.tap("Take the order")
  tab.tap("Pause")
  expect tab.count(css("dialog button")) == 3
  expect_whole(tab, "dialog :is(h2, p, button, small)", window)
}

test "each row of a receipt of ten can be scrolled to, with the takings still in sight" {
  set_time_limit(2m)
  window = each(sizes)
  tab = open_menu(book: after_scores(42, ten_scores), device: touch_screen(window))
  unfold_shift(tab, window)
  tab.tap("See the receipt")
  for row in [1, 5, 9, 10] {
    last_item = "tbody tr:nth-child({row}) li:last-child"
    tab.hover(css(last_item))
    expect_whole(tab, "h2, {last_item}, footer > *", window)
  }

  plates = tab.bounding_boxes(css("tbody tr:last-child li"))
  expect (plates[2].y == plates[0].y) == (window.0 > window.1)
  expect not tab.overflows_horizontally(css("dialog, .rows, tbody li, figure"))
  tab.tap("Menu")
  unfold_shift(tab, window)
  expect tab.is_visible("Start the shift")
}

const corner = ".ticket, .clock, [aria-label=Mute], [aria-label=Pause]"

test "in a small window, Pause, Mute and the clock show whole beside an order of three" {
  set_time_limit(2m)
  tab = if each(true, false) {
    open_act(:full_breakfast, device: tablet)
  } else {
    open_turn(largest_ticket, device: tablet)
  }

  for window in [(640, 600), (683, 650), (568, 320), (360, 550)] {
    tab.resize(window.0, window.1)
    expect_whole(tab, corner, window)
  }
}

test "on a small phone on its side, a shift's number shows all four digits" {
  set_time_limit(2m)
  window = each((640, 360), (568, 320))
  tab = open_menu(device: touch_screen(window))
  tab.tap("Work a shift")
  tab.type("Number", "8888")
  expect tab.bounding_box("Number").width > 60.0
  expect_whole(tab, ".start :is(input, button)", window)
}

test "in every supported window, each control of a crossing shows whole, at a finger's size" {
  set_time_limit(5m)
  tab = open_turn(largest_ticket, device: tablet)
  is_paused = each(false, true)
  if is_paused { tab.tap("Pause") }
  buttons = if is_paused { "dialog button" } else { ".hud button, .pads button" }
  others = if is_paused { "dialog :is(h2, p, small)" } else { ".ticket, .clock, .hint" }
  for window in supported_windows() {
    tab.resize(window.0, window.1)
    expect_whole(tab, "{buttons}, {others}", window)
    expect tab.bounding_boxes(css(buttons)).all(box => min(box.width, box.height) >= 44.0)
  }
}

test "in every supported window, each control of the fullest menu can be scrolled to, and shows whole" {
  set_time_limit(5m)
  tab = open_menu(book: fullest_book(), device: touch_screen((568, 320)))
  tab.tap("Work a shift")
  start_shift(tab, "abc")
  tab.type("Number", "8888")
  for window in supported_windows() {
    tab.resize(window.0, window.1)
    expect tab.bounding_box("Number").width > 60.0
    expect not tab.overflows_horizontally(css(".bill, .bill :is(form, button, input, label)"))
    for last in [".record", ".tally"] {
      tab.scroll_by(css(last), 0.0, 500.0)
      expect_whole(tab, last, window)
    }
  }
}
