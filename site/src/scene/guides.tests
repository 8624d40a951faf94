import test_tabs { BoundingBox, BrowserTab, css, open_blank_tab }
import ../rules/act { Act }

with test_tabs

// The start of a crossing, in a window of this size that has the pads.
pub fn on_touch_screen(act: Act, width: Int, height: Int) -> BrowserTab {
  tab = open_blank_tab()
  tab.add_touch_screen()
  tab.resize(width, height)
  tab.visit("/")
  tab.set_frame_rate(10)
  tab.tap("Act {act.number()}: {act.title}")
  tab.tap("Take the order")
  tab
}

// The gauge has to be in the window and clear of the rest, with room for its strokes and their
// shadows.
fn expect_gauge_in_the_open(tab: BrowserTab, width: Int, height: Int) {
  BoundingBox { x, y, width: across, height: down } = tab.bounding_box(css(".lean-gauge"))
  gauge = BoundingBox { x: x - 6.0, y: y - 6.0, width: across + 12.0, height: down + 12.0 }
  expect 0.0 <= gauge.x and gauge.x + gauge.width <= F64(width)
  expect 0.0 <= gauge.y and gauge.y + gauge.height <= F64(height)
  expect not tab.bounding_boxes(css(".hud > *, .pads button")).any(box => box.overlaps(gauge))
}

test "the full breakfast's lean gauge is in the window, and isn't covered" {
  set_time_limit(2m)
  (width, height) = each((1280, 800), (390, 800), (844, 390))
  expect_gauge_in_the_open(on_touch_screen(:full_breakfast, width, height), width, height)
}
