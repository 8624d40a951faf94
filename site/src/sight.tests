// What has to stay in sight during a crossing.
import test_tabs { BoundingBox, BrowserTab, css, wait }
import ./helpers/fingers { balance_by_finger, move_pan, take_pan, tap_with_spare_finger }
import ./helpers/opening { largest_ticket, open_act, open_turn, tablet, touch_screen }
import ./helpers/windows { WindowSize, expect_in_the_open, expect_uncovered, grown, supported_windows }
import ./rules/act { Act }
import ./rules/arm

with test_tabs

fn middle(box: BoundingBox) -> BoundingBox {
  BoundingBox { x: box.x + box.width / 2.0, y: box.y + box.height / 2.0, width: 0.0, height: 0.0 }
}

// Everything that's drawn over the picture.
const covers = "main > :not(.stage, .hud, .pads), .hud > :not(.corner), .corner > *, .pads > *"

// The pan's middle, the whole gauge and each item's middle have to be in the window and uncovered,
// with 4 pixels to spare. Food that has fallen past the pan may leave the window.
fn expect_in_sight(tab: BrowserTab, window: WindowSize) {
  boxes = tab.bounding_boxes(css(".pan .floor, .morsel > g:nth-child(2), .lean-gauge"))
  (pan, gauge) = (middle(boxes[0]), boxes[boxes.size - 1])
  foods = boxes[1..boxes.size - 1].map(middle)
  over = tab.bounding_boxes(css(covers))
  for box in [pan, gauge][..] + foods.filter(food => food.y <= pan.y) {
    expect_in_the_open(grown(box, 4.0), over, window)
  }

  for food in foods { expect_uncovered(grown(food, 4.0), over) }
}

fn expect_notes_readable(tab: BrowserTab, window: WindowSize) {
  boxes = tab.bounding_boxes(css(covers))
  for note in [".ticket", ".hint"] {
    box = tab.bounding_box(css(note))
    expect boxes.count(other => other == box) == 1
    expect_in_the_open(box, boxes.filter(other => other != box), window)
  }
}

// Rides out with the pan at one height, and stops.
fn ride_out(tab: BrowserTab, height: F64) {
  take_pan(tab, 205.0, height)
  tab.key_down("d")
  balance_by_finger(tab, 1500ms, height: height)
  tab.key_up("d")
  balance_by_finger(tab, 1500ms, height: height)
}

test "in a small window, the pan, the gauge and the food show all through a bounce" {
  set_time_limit(5m)
  window = each((375, 553), (390, 664), (568, 320), (640, 600), (960, 970))
  tab = open_act(each(Act.first_light, Act.full_breakfast), device: touch_screen(window))
  for height in [arm.resting.y, arm.nearest.y] {
    ride_out(tab, height)
    expect_notes_readable(tab, window)

    tap_with_spare_finger(tab, "Bounce")
    var frames_in_air = 0
    for _ in 0..23 {
      wait(100ms)
      expect_in_sight(tab, window)
      if tab.count(css(".in-air")) > 0 {
        frames_in_air += 1
      } else {
        expect_notes_readable(tab, window)
      }
    }

    expect frames_in_air >= 11 and tab.count(css(".in-air")) == 0
    tab.finger_up()
    tab.press("r")
  }
}

test "in every supported window, the pan, the gauge, the ticket and the hint are clear, even in a count" {
  set_time_limit(5m)
  tab = open_turn(largest_ticket, device: tablet)
  match each("high", "low", "after a drop") {
    "high" => take_pan(tab, arm.nearest.x, arm.nearest.y)
    "low" => take_pan(tab, arm.nearest.x, arm.farthest.y)
    else => {
      // A dropped item's name takes a second line on the ticket.
      ride_out(tab, arm.nearest.y)
      tab.press("space")
      wait(1500ms)
      balance_by_finger(tab, 1s, height: arm.nearest.y)
      expect tab.count(css(".ticket .dropped")) > 0
    }
  }

  wait(1s)
  expect tab.count(css(".in-air")) == 0
  for button in ["Pause", "Go on"] { tap_with_spare_finger(tab, button) }
  expect tab.count(css(".countdown")) == 1
  for window in supported_windows() {
    tab.resize(window.0, window.1)
    expect_in_sight(tab, window)
    expect_notes_readable(tab, window)
  }
}

test "in a window of any shape, a bounce from each corner of the pan's reach stays in sight" {
  set_time_limit(5m)
  window = each((360, 550), (360, 620), (549, 550), (551, 550), (568, 320), (770, 320), (1280, 800))
  (x, y) = (each(arm.nearest.x, arm.farthest.x), each(arm.nearest.y, arm.farthest.y))
  tab = open_turn(largest_ticket, device: tablet)
  tab.resize(window.0, window.1)
  ride_out(tab, y)

  // The rider can't stand for long with the pan there, so he first leans the other way.
  move_pan(tab, if x == arm.nearest.x { 260.0 } else { 120.0 }, y)
  wait(1s)
  for step in 1..=3 {
    move_pan(tab, 205.0 + (x - 205.0) * F64(step) / 3.0, y)
    wait(100ms)
  }

  tab.press("space")
  wait(200ms)
  var frames_in_air = 0
  while frames_in_air < 14 and tab.count(css(".lean-gauge")) == 1 {
    expect_in_sight(tab, window)
    if tab.count(css(".in-air")) > 0 { frames_in_air += 1 }
    wait(100ms)
  }

  expect frames_in_air >= 11
}
