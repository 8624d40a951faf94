// Whether the menu, the dialogs and the controls fit the window.
import test_tabs { BrowserTab, css, wait }
import ./helpers/logbooks { after_scores, old_book, ten_scores }
import ./helpers/opening {
  on_touch_screen, with_book, with_book_on_touch_screen, with_largest_ticket,
}
import ./helpers/shifts { start_shift, unfold_shift }
import ./helpers/windows { sizes, supported_windows }
import ./rules/act { Act }
import ./rules/logbook { Logbook }

with test_tabs

// Each match has to be all in the window, clear of the others, and no wider inside than out.
fn expect_in_the_open(tab: BrowserTab, selector: Str, width: Int, height: Int) {
  boxes = tab.bounding_boxes(css(selector))
  for i, box in boxes {
    expect 0.0 <= box.x and box.x + box.width <= F64(width)
    expect 0.0 <= box.y and box.y + box.height <= F64(height)
    expect not boxes[..i].any(other => other.overlaps(box))
  }

  expect not tab.overflows_horizontally(css(selector))
}

test "the menu at its fullest, and a card of three items, are all in the window" {
  set_time_limit(2m)
  (width, height) = each(sizes)
  book = after_scores(42, ten_scores[..8], book: old_book())
  tab = with_book_on_touch_screen(book, width, height)
  unfold_shift(tab, width)
  start_shift(tab, "abc")
  expect_in_the_open(tab, ".bill > *", width, height)

  tab.tap("Go on with shift 42")
  expect tab.count(css(".greeting li")) == 3
  expect_in_the_open(tab, ".greeting :is(h2, li, dl, button)", width, height)
  tab.tap("Take the order")
  expect tab.is_visible("Pause")
}

// With a kept shift, highest takings and counts, and the list of keys or of touches.
fn full_menu(width: Int, height: Int, is_touched: Bool) -> BrowserTab {
  book = after_scores(42, ten_scores[..8], book: old_book())
  if is_touched { return with_book_on_touch_screen(book, width, height) }
  tab = with_book(book)
  tab.resize(width, height)
  tab
}

fn expect_understudy_in_the_open(tab: BrowserTab, width: Int, height: Int) {
  expect_in_the_open(tab, ".bill > *, .pan", width, height)
  face = tab.bounding_boxes(css(".body :is(.skin, .nose, .hair)"))
  menu = tab.bounding_boxes(css(".bill > *"))
  expect face.size >= 5 and not face.any(part => menu.any(box => box.overlaps(part)))
}

test "on a phone, the menu opens with the understudy's face and pan uncovered, in every act" {
  set_time_limit(3m)
  (width, height) = each(sizes[1..])
  tab = full_menu(width, height, each(true, false))
  expect_understudy_in_the_open(tab, width, height)
  for act in reverse Act.all {
    tab.click("Act {act.number()}: {act.title}")
    expect_understudy_in_the_open(tab, width, height)
  }

  // He lifts the pan as he rides, and dips it to cook.
  for _ in 0..12 {
    wait(700ms)
    expect_understudy_in_the_open(tab, width, height)
  }
}

test "a phone's shift panel unfolds and folds, and is folded whenever the menu opens" {
  set_time_limit(2m)
  (width, height) = each(sizes[1..])
  tab = full_menu(width, height, true)
  for is_open in [true, false, true] {
    tab.tap("Work a shift")
    expect tab.attribute("Work a shift", "aria-expanded") == "{is_open}"
    expect tab.is_visible("Highest takings: 611, on shift 42") == is_open
  }

  tab.tap("Go on with shift 42")
  tab.tap("Menu")
  expect_understudy_in_the_open(tab, width, height)
}

test "the whole menu is in the window with its list of keys too" {
  set_time_limit(2m)
  (width, height) = each(sizes)
  tab = full_menu(width, height, false)
  expect tab.is_visible("Work a shift") == (width < 1280)
  unfold_shift(tab, width)
  expect tab.is_visible("Start the act again") and tab.is_visible("Start the shift")
  expect_in_the_open(tab, ".bill > *", width, height)
}

test "the pause dialog is all in the window" {
  set_time_limit(2m)
  (width, height) = each(sizes)
  tab = with_book_on_touch_screen(old_book(), width, height)
  tab.tap("Take the order")
  tab.tap("Pause")
  expect tab.count(css("dialog button")) == 3
  expect_in_the_open(tab, "dialog :is(h2, p, button, small)", width, height)
}

test "each row of a receipt of ten can be scrolled to, with the takings still in sight" {
  set_time_limit(2m)
  (width, height) = each(sizes)
  tab = with_book_on_touch_screen(after_scores(42, ten_scores), width, height)
  unfold_shift(tab, width)
  tab.tap("See the receipt")
  for row in [1, 5, 9, 10] {
    last_item = "tbody tr:nth-child({row}) li:last-child"
    tab.hover(css(last_item))
    expect_in_the_open(tab, "h2, {last_item}, footer > *", width, height)
  }

  plates = tab.bounding_boxes(css("tbody tr:last-child li"))
  expect (plates[2].y == plates[0].y) == (width > height)
  expect not tab.overflows_horizontally(css("dialog, .rows, tbody li, figure"))
  tab.tap("Menu")
  unfold_shift(tab, width)
  expect tab.is_visible("Start the shift")
}

const corner = ".ticket, .clock, [aria-label=Mute], [aria-label=Pause]"

test "in a small window, Pause, Mute and the clock show whole beside an order of three" {
  set_time_limit(2m)
  tab = if each(true, false) {
    on_touch_screen(:full_breakfast, 1280, 800)
  } else {
    with_largest_ticket()
  }

  for (width, height) in [(640, 600), (683, 650), (568, 320), (360, 550)] {
    tab.resize(width, height)
    expect_in_the_open(tab, corner, width, height)
  }
}

test "on a small phone on its side, a shift's number shows all four digits" {
  set_time_limit(2m)
  (width, height) = each((640, 360), (568, 320))
  tab = with_book_on_touch_screen(Logbook(), width, height)
  tab.tap("Work a shift")
  tab.type("Number", "8888")
  expect tab.bounding_box("Number").width > 60.0
  expect_in_the_open(tab, ".start :is(input, button)", width, height)
}

test "in every supported window, each control of a crossing shows whole, at a finger's size" {
  set_time_limit(5m)
  tab = with_largest_ticket()
  is_paused = each(false, true)
  if is_paused { tab.tap("Pause") }
  buttons = if is_paused { "dialog button" } else { ".hud button, .pads button" }
  others = if is_paused { "dialog :is(h2, p, small)" } else { ".ticket, .clock, .hint" }
  for (width, height) in supported_windows() {
    tab.resize(width, height)
    expect_in_the_open(tab, "{buttons}, {others}", width, height)
    expect tab.bounding_boxes(css(buttons)).all(box => min(box.width, box.height) >= 44.0)
  }
}

test "in every supported window, each control of the fullest menu can be scrolled to, and shows whole" {
  set_time_limit(5m)
  tab = full_menu(568, 320, true)
  tab.tap("Work a shift")
  start_shift(tab, "abc")
  tab.type("Number", "8888")
  for (width, height) in supported_windows() {
    tab.resize(width, height)
    expect tab.bounding_box("Number").width > 60.0
    expect not tab.overflows_horizontally(css(".bill, .bill :is(form, button, input, label)"))
    for last in [".record", ".tally"] {
      tab.scroll_by(css(last), 0.0, 500.0)
      expect_in_the_open(tab, last, width, height)
    }
  }
}
