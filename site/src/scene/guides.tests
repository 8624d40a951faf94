import test_tabs { BoundingBox, BrowserTab, css, role, wait }
import ../camera { Camera }
import ../helpers/opening { largest_ticket, open_act, open_turn, touch_screen }
import ../helpers/reading { place }
import ../helpers/windows { WindowSize, sizes }
import ../rules/act { Act }

with test_tabs

// The gauge has to be in the window and clear of the rest, with room for its strokes and their
// shadows.
fn expect_gauge_in_the_open(tab: BrowserTab, window: WindowSize) {
  BoundingBox { x, y, width: across, height: down } = tab.bounding_box(css(".lean-gauge"))
  gauge = BoundingBox { x: x - 6.0, y: y - 6.0, width: across + 12.0, height: down + 12.0 }
  expect 0.0 <= gauge.x and gauge.x + gauge.width <= F64(window.0)
  expect 0.0 <= gauge.y and gauge.y + gauge.height <= F64(window.1)
  expect not tab.bounding_boxes(css(".hud > *, .pads button, .pan")).any(box => box.overlaps(gauge))
}

// Points this far from the wheel, in a window of any size.
fn aim(tab: BrowserTab, window: WindowSize, reach: Vector) {
  size = Vector { x: F64(window.0), y: F64(window.1) }
  point = Camera.for_crossing(Crossing(Act.first_light.course()), size).anchor + reach
  tab.point_at(role(:img, "The high wire"), point.x, point.y)
}

test "the lean gauge is in the open in every act, with the pan pulled in high or low" {
  set_time_limit(3m)
  window = each(sizes)
  tab = open_act(each(Act.all), device: touch_screen(window))
  expect_gauge_in_the_open(tab, window)
  for y in [arm.nearest.y, arm.farthest.y] {
    aim(tab, window, Vector { x: arm.nearest.x, y })
    wait(600ms)
    expect_gauge_in_the_open(tab, window)
  }
}

test "the lean gauge stays in the open under the longest hint, and through a bounce" {
  set_time_limit(3m)
  window = each(sizes)
  tab = open_act(:first_light, device: touch_screen(window))

  // This stops the pancake just past the first torch.
  tab.key_down("d")
  for time in 0..12 {
    aim(tab, window, Vector {
      x: place(tab, ".balance-line").x,
      y: if time < 7 { -230.0 } else { 50.0 },
    })

    wait(if time == 4 { 400ms } else { 500ms })
    if time == 4 { tab.key_up("d") }
  }

  expect tab.texts(role(:status)) == ["The pancake's right end is pale. Bring it over the flame."]
  tab.press("space")
  for _ in 0..6 {
    expect_gauge_in_the_open(tab, window)
    wait(100ms)
  }
}

test "the lean gauge is in the open with three wishes on the ticket" {
  set_time_limit(3m)
  window = each(sizes)
  tab = open_turn(largest_ticket, device: touch_screen(window))
  expect tab.texts(css(".ticket .wish")) == ["Well done", "Well done", "Light"]
  expect not tab.overflows_horizontally(css(".ticket, .ticket .wish"))
  expect_gauge_in_the_open(tab, window)
}
