import test_tabs { BrowserTab, css, role, wait }
import ../helpers/keys_and_mouse { aim }
import ../helpers/opening { largest_ticket, open_act, open_turn, touch_screen }
import ../helpers/reading { anchor, place }
import ../helpers/windows { WindowSize, expect_in_the_open, grown, sizes }
import ../rules/act { Act }

with test_tabs

// The gauge has to be in the window and clear of the rest, with room for its strokes and their
// shadows.
fn expect_gauge_in_the_open(tab: BrowserTab, window: WindowSize) {
  gauge = grown(tab.bounding_box(css(".lean-gauge")), 6.0)
  expect_in_the_open(gauge, tab.bounding_boxes(css(".hud > *, .pads button, .pan")), window)
}

test "the lean gauge is in the open in every act, with the pan pulled in high or low" {
  set_time_limit(3m)
  window = each(sizes)
  tab = open_act(each(Act.all), device: touch_screen(window))
  expect_gauge_in_the_open(tab, window)
  for y in [arm.nearest.y, arm.farthest.y] {
    aim(tab, arm.nearest.x, y, wheel: anchor(tab))
    wait(600ms)
    expect_gauge_in_the_open(tab, window)
  }
}

test "the lean gauge stays in the open under the longest hint, and through a bounce" {
  set_time_limit(3m)
  window = each(sizes)
  tab = open_act(:first_light, device: touch_screen(window))

  // This stops the pancake just past the first torch.
  tab.key_down("d")
  for time in 0..12 {
    height = if time < 7 { -230.0 } else { 50.0 }
    aim(tab, place(tab, ".balance-line").x, height, wheel: anchor(tab))
    wait(if time == 4 { 400ms } else { 500ms })
    if time == 4 { tab.key_up("d") }
  }

  expect tab.texts(role(:status)) == ["The pancake's right end is pale. Bring it over the flame."]
  tab.press("space")
  for _ in 0..6 {
    expect_gauge_in_the_open(tab, window)
    wait(100ms)
  }
}

test "the lean gauge is in the open with three wishes on the ticket" {
  set_time_limit(3m)
  window = each(sizes)
  tab = open_turn(largest_ticket, device: touch_screen(window))
  expect tab.texts(css(".ticket .wish")) == ["Well done", "Well done", "Light"]
  expect not tab.overflows_horizontally(css(".ticket, .ticket .wish"))
  expect_gauge_in_the_open(tab, window)
}
