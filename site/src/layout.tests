// The menu and the dialogs, at the three sizes.
import test_tabs { BrowserTab, css }
import ./rules/logbook { after_scores, old_book, ten_scores }
import ./working { sizes, start_shift, with_book_on_touch_screen }

with test_tabs

// Each match has to be all in the window, clear of the others, and no wider inside than out.
fn expect_in_the_open(tab: BrowserTab, selector: Str, width: Int, height: Int) {
  boxes = tab.bounding_boxes(css(selector))
  for i, box in boxes {
    expect 0.0 <= box.x and box.x + box.width <= F64(width)
    expect 0.0 <= box.y and box.y + box.height <= F64(height)
    expect not boxes[..i].any(other => other.overlaps(box))
  }

  expect not tab.overflows_horizontally(css(selector))
}

test "the menu at its fullest, and a card of three items, are all in the window" {
  set_time_limit(2m)
  (width, height) = each(sizes)
  book = after_scores(42, ten_scores[..8], book: old_book())
  tab = with_book_on_touch_screen(book, width, height)
  start_shift(tab, "abc")
  expect_in_the_open(tab, ".bill > *", width, height)

  tab.tap("Go on with shift 42")
  expect tab.count(css(".greeting li")) == 3
  expect_in_the_open(tab, ".greeting :is(h2, li, dl, button)", width, height)
  tab.tap("Take the order")
  expect tab.is_visible("Pause")
}

test "the pause dialog is all in the window" {
  set_time_limit(2m)
  (width, height) = each(sizes)
  tab = with_book_on_touch_screen(old_book(), width, height)
  tab.tap("Take the order")
  tab.tap("Pause")
  expect tab.count(css("dialog button")) == 3
  expect_in_the_open(tab, "dialog :is(h2, p, button, small)", width, height)
}

test "each row of a receipt of ten can be scrolled to, with the takings still in sight" {
  set_time_limit(2m)
  (width, height) = each(sizes)
  tab = with_book_on_touch_screen(after_scores(42, ten_scores), width, height)
  tab.tap("See the receipt")
  for row in [1, 5, 9, 10] {
    last_item = "tbody tr:nth-child({row}) li:last-child"
    tab.hover(css(last_item))
    expect_in_the_open(tab, "h2, {last_item}, footer > *", width, height)
  }

  expect not tab.overflows_horizontally(css("dialog, .rows, tbody li, figure"))
  tab.tap("Menu")
  expect tab.is_visible("Start the shift")
}
