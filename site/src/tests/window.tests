// Fitting the window: what has to show whole, and what has to stay in sight during a crossing.
import test_tabs { BoundingBox, BrowserTab, css, role, wait }
import ../helpers/fingers { balance_by_finger, move_pan, take_pan, tap_with_spare_finger }
import ../helpers/keys_and_mouse { aim }
import ../helpers/logbooks { after_scores, fullest_book, old_book, ten_breakfasts, ten_scores }
import ../helpers/opening {
  Device, largest_ticket, open_act, open_menu, open_turn, tablet, touch_screen,
}
import ../helpers/reading { anchor, place }
import ../helpers/shifts { start_shift, unfold_shift }
import ../helpers/windows {
  WindowSize, expect_in_the_open, expect_uncovered, expect_whole, grown, sizes, supported_windows,
  usual_window,
}
import ../rules/act { Act }
import ../rules/arm

with test_tabs

// The menu and the card.

test "the menu at its fullest, and a card of three items, are all in the window" {
  set_time_limit(2m)
  window = each(sizes)
  tab = open_menu(book: fullest_book(), device: touch_screen(window))
  unfold_shift(tab, window)
  start_shift(tab, "abc")
  expect_whole(tab, ".bill > *", window)

  tab.tap("Go on with shift 42")
  expect tab.count(css(".guest-card li")) == 3
  expect_whole(tab, ".guest-card :is(h2, li, dl, button)", window)
  tab.tap("Take the order")
  expect tab.is_visible("Pause")
}

fn expect_understudy_in_the_open(tab: BrowserTab, window: WindowSize) {
  expect_whole(tab, ".bill > *, .pan", window)
  face = tab.bounding_boxes(css(".body :is(.skin, .nose, .hair)"))
  menu = tab.bounding_boxes(css(".bill > *"))
  expect face.size >= 5
  for part in face { expect_uncovered(part, menu) }
}

test "on a phone, the menu opens with the understudy's face and pan uncovered, in every act" {
  set_time_limit(3m)
  window = each(sizes[1..])
  tab = open_menu(book: fullest_book(), device: Device { window, has_touch: each(true, false) })
  expect_understudy_in_the_open(tab, window)
  for act in reverse Act.all {
    tab.click("Act {act.number()}: {act.title}")
    expect_understudy_in_the_open(tab, window)
  }

  // He lifts the pan as he rides, and dips it to cook.
  for _ in 0..12 {
    wait(700ms)
    expect_understudy_in_the_open(tab, window)
  }
}

test "a phone's shift panel unfolds and folds, and is folded whenever the menu opens" {
  set_time_limit(2m)
  window = each(sizes[1..])
  tab = open_menu(book: fullest_book(), device: touch_screen(window))
  for is_open in [true, false, true] {
    tab.tap("Work a shift")
    expect tab.attribute("Work a shift", "aria-expanded") == "{is_open}"
    expect tab.is_visible("Highest takings: 611, on shift 42") == is_open
  }

  tab.tap("Go on with shift 42")
  tab.tap("Menu")
  expect_understudy_in_the_open(tab, window)
}

test "the whole menu is in the window with its list of keys too" {
  set_time_limit(2m)
  window = each(sizes)
  tab = open_menu(book: fullest_book(), device: Device { window })
  expect tab.is_visible("Work a shift") == (window != usual_window)
  unfold_shift(tab, window)
  expect tab.is_visible("Start the act again") and tab.is_visible("Start the shift")
  expect_whole(tab, ".bill > *", window)
}

test "on a small phone on its side, a shift's number shows all four digits" {
  set_time_limit(2m)
  window = each((640, 360), (568, 320))
  tab = open_menu(device: touch_screen(window))
  tab.tap("Work a shift")
  tab.type("Number", "8888")
  expect tab.bounding_box("Number").width > 60.0
  expect_whole(tab, ".start :is(input, button)", window)
}

test "in every supported window, each control of the fullest menu can be scrolled to, and shows whole" {
  set_time_limit(5m)
  tab = open_menu(book: fullest_book(), device: touch_screen((568, 320)))
  tab.tap("Work a shift")
  start_shift(tab, "abc")
  tab.type("Number", "8888")
  for window in supported_windows() {
    tab.resize(window.0, window.1)
    expect tab.bounding_box("Number").width > 60.0
    expect not tab.overflows_horizontally(css(".bill, .bill :is(form, button, input, label)"))
    for last in [".record", ".tally"] {
      tab.scroll_by(css(last), 0.0, 500.0)
      expect_whole(tab, last, window)
    }
  }
}

// The pause dialog and the receipt.

test "the pause dialog is all in the window" {
  set_time_limit(2m)
  window = each(sizes)
  tab = open_menu(book: old_book(), device: touch_screen(window))
  tab.tap("Take the order")
  tab.tap("Pause")
  expect tab.count(css("dialog button")) == 3
  expect_whole(tab, "dialog :is(h2, p, button, small)", window)
}

test "each row of a receipt of ten can be scrolled to, with the takings still in sight" {
  set_time_limit(2m)
  window = each(sizes)
  tab = open_menu(book: after_scores(42, ten_scores), device: touch_screen(window))
  unfold_shift(tab, window)
  tab.tap("See the receipt")
  for row in [1, 5, 9, 10] {
    last_item = "tbody tr:nth-child({row}) li:last-child"
    tab.hover(css(last_item))
    expect_whole(tab, "h2, {last_item}, footer > *", window)
  }

  plates = tab.bounding_boxes(css("tbody tr:last-child li"))
  expect (plates[2].y == plates[0].y) == (window.0 > window.1)
  expect not tab.overflows_horizontally(css("dialog, .rows, tbody li, figure"))
  tab.tap("Menu")
  unfold_shift(tab, window)
  expect tab.is_visible("Start the shift")
}

test "at least 8 pixels lie between the words of an item's two sides, at each size" {
  set_time_limit(2m)
  window = each(sizes)
  tab = open_menu(book: ten_breakfasts().0, device: touch_screen(window))
  unfold_shift(tab, window)
  tab.tap("See the receipt")
  words = tab.texts(css("figcaption b"))
  expect words[..2] == ["Golden, 112%", "Golden, 110%"] and words[6..8] == ["Well done, 130%"; 2]

  // Nothing spills out of its box, so the words are at least as far apart as their boxes.
  expect not tab.overflows_horizontally(css("tbody li, .sides, figure, figcaption, figcaption b"))
  boxes = tab.bounding_boxes(css("figcaption b"))
  expect boxes.size == 40
  for pair in boxes.chunks(2) { expect pair[1].x - (pair[0].x + pair[0].width) >= 8.0 }
}

// A crossing's controls.

const corner = ".ticket, .clock, [aria-label=Mute], [aria-label=Pause]"

test "in a small window, Pause, Mute and the clock show whole beside an order of three" {
  set_time_limit(2m)
  tab = if each(true, false) {
    open_act(:full_breakfast, device: tablet)
  } else {
    open_turn(largest_ticket, device: tablet)
  }

  for window in [(640, 600), (683, 650), (568, 320), (360, 550)] {
    tab.resize(window.0, window.1)
    expect_whole(tab, corner, window)
  }
}

test "in every supported window, each control of a crossing shows whole, at a finger's size" {
  set_time_limit(5m)
  tab = open_turn(largest_ticket, device: tablet)
  is_paused = each(false, true)
  if is_paused { tab.tap("Pause") }
  buttons = if is_paused { "dialog button" } else { ".hud button, .pads button" }
  others = if is_paused { "dialog :is(h2, p, small)" } else { ".ticket, .clock, .hint" }
  for window in supported_windows() {
    tab.resize(window.0, window.1)
    expect_whole(tab, "{buttons}, {others}", window)
    expect tab.bounding_boxes(css(buttons)).all(box => min(box.width, box.height) >= 44.0)
  }
}

test "the largest order fits a phone, either way up" {
  window = each((360, 640), (667, 375))
  tab = open_act(:full_breakfast, device: touch_screen(window))
  boxes = [".ticket", ".corner", ".hint", ".pads"].map(part => tab.bounding_box(css(part)))
  for i, box in boxes { expect_in_the_open(box, boxes[..i], window) }

  tab.tap("Pause")
  tab.tap("Give up")
  expect not tab.overflows_horizontally(role(:dialog))
  again = tab.bounding_box("Try again")
  expect again.y + again.height < F64(window.1)
}

// The lean gauge.

// The gauge has to be in the window and clear of the rest, with room for its strokes and their
// shadows.
fn expect_gauge_in_the_open(tab: BrowserTab, window: WindowSize) {
  gauge = grown(tab.bounding_box(css(".lean-gauge")), 6.0)
  expect_in_the_open(gauge, tab.bounding_boxes(css(".hud > *, .pads button, .pan")), window)
}

test "the lean gauge is in the open in every act, with the pan pulled in high or low" {
  set_time_limit(3m)
  window = each(sizes)
  tab = open_act(each(Act.all), device: touch_screen(window))
  expect_gauge_in_the_open(tab, window)
  for y in [arm.nearest.y, arm.farthest.y] {
    aim(tab, arm.nearest.x, y, wheel: anchor(tab))
    wait(600ms)
    expect_gauge_in_the_open(tab, window)
  }
}

test "the lean gauge stays in the open under the longest hint, and through a bounce" {
  set_time_limit(3m)
  window = each(sizes)
  tab = open_act(:first_light, device: touch_screen(window))

  // This stops the pancake just past the first torch.
  tab.key_down("d")
  for time in 0..12 {
    height = if time < 7 { -230.0 } else { 50.0 }
    aim(tab, place(tab, ".balance-line").x, height, wheel: anchor(tab))
    wait(if time == 4 { 400ms } else { 500ms })
    if time == 4 { tab.key_up("d") }
  }

  expect tab.texts(role(:status)) == ["The pancake's right end is pale. Bring it over the flame."]
  tab.press("space")
  for _ in 0..6 {
    expect_gauge_in_the_open(tab, window)
    wait(100ms)
  }
}

test "the lean gauge is in the open with three wishes on the ticket" {
  set_time_limit(3m)
  window = each(sizes)
  tab = open_turn(largest_ticket, device: touch_screen(window))
  expect tab.texts(css(".ticket .wish")) == ["Well done", "Well done", "Light"]
  expect not tab.overflows_horizontally(css(".ticket, .ticket .wish"))
  expect_gauge_in_the_open(tab, window)
}

// The pan, the food, the ticket and the hint.

fn middle(box: BoundingBox) -> BoundingBox {
  BoundingBox { x: box.x + box.width / 2.0, y: box.y + box.height / 2.0, width: 0.0, height: 0.0 }
}

// Everything that's drawn over the picture.
const covers = "main > :not(.stage, .hud, .pads), .hud > :not(.corner), .corner > *, .pads > *"

// The pan's middle, the whole gauge and each item's middle have to be in the window and uncovered,
// with 4 pixels to spare. Food that has fallen past the pan may leave the window.
fn expect_in_sight(tab: BrowserTab, window: WindowSize) {
  boxes = tab.bounding_boxes(css(".pan .floor, .morsel > g:nth-child(2), .lean-gauge"))
  (pan, gauge) = (middle(boxes[0]), boxes[boxes.size - 1])
  foods = boxes[1..boxes.size - 1].map(middle)
  over = tab.bounding_boxes(css(covers))
  for box in [pan, gauge][..] + foods.filter(food => food.y <= pan.y) {
    expect_in_the_open(grown(box, 4.0), over, window)
  }

  for food in foods { expect_uncovered(grown(food, 4.0), over) }
}

fn expect_notes_readable(tab: BrowserTab, window: WindowSize) {
  boxes = tab.bounding_boxes(css(covers))
  for note in [".ticket", ".hint"] {
    box = tab.bounding_box(css(note))
    expect boxes.count(other => other == box) == 1
    expect_in_the_open(box, boxes.filter(other => other != box), window)
  }
}

// Rides out with the pan at one height, and stops.
fn ride_out(tab: BrowserTab, height: F64) {
  take_pan(tab, 205.0, height)
  tab.key_down("d")
  balance_by_finger(tab, 1500ms, height: height)
  tab.key_up("d")
  balance_by_finger(tab, 1500ms, height: height)
}

test "in a small window, the pan, the gauge and the food show all through a bounce" {
  set_time_limit(5m)
  window = each((375, 553), (390, 664), (568, 320), (640, 600), (960, 970))
  tab = open_act(each(Act.first_light, Act.full_breakfast), device: touch_screen(window))
  for height in [arm.resting.y, arm.nearest.y] {
    ride_out(tab, height)
    expect_notes_readable(tab, window)

    tap_with_spare_finger(tab, "Bounce")
    var frames_in_air = 0
    for _ in 0..23 {
      wait(100ms)
      expect_in_sight(tab, window)
      if tab.count(css(".in-air")) > 0 {
        frames_in_air += 1
      } else {
        expect_notes_readable(tab, window)
      }
    }

    expect frames_in_air >= 11 and tab.count(css(".in-air")) == 0
    tab.finger_up()
    tab.press("r")
  }
}

test "in every supported window, the pan, the gauge, the ticket and the hint are clear, even in a count" {
  set_time_limit(5m)
  tab = open_turn(largest_ticket, device: tablet)
  match each("high", "low", "after a drop") {
    "high" => take_pan(tab, arm.nearest.x, arm.nearest.y)
    "low" => take_pan(tab, arm.nearest.x, arm.farthest.y)
    else => {
      // A dropped item's name takes a second line on the ticket.
      ride_out(tab, arm.nearest.y)
      tab.press("space")
      wait(1500ms)
      balance_by_finger(tab, 1s, height: arm.nearest.y)
      expect tab.count(css(".ticket .dropped")) > 0
    }
  }

  wait(1s)
  expect tab.count(css(".in-air")) == 0
  for button in ["Pause", "Go on"] { tap_with_spare_finger(tab, button) }
  expect tab.count(css(".countdown")) == 1
  for window in supported_windows() {
    tab.resize(window.0, window.1)
    expect_in_sight(tab, window)
    expect_notes_readable(tab, window)
  }
}

test "in a window of any shape, a bounce from each corner of the pan's reach stays in sight" {
  set_time_limit(5m)
  window = each((360, 550), (360, 620), (549, 550), (551, 550), (568, 320), (770, 320), (1280, 800))
  (x, y) = (each(arm.nearest.x, arm.farthest.x), each(arm.nearest.y, arm.farthest.y))
  tab = open_turn(largest_ticket, device: tablet)
  tab.resize(window.0, window.1)
  ride_out(tab, y)

  // The rider can't stand for long with the pan there, so he first leans the other way.
  move_pan(tab, if x == arm.nearest.x { 260.0 } else { 120.0 }, y)
  wait(1s)
  for step in 1..=3 {
    move_pan(tab, 205.0 + (x - 205.0) * F64(step) / 3.0, y)
    wait(100ms)
  }

  tab.press("space")
  wait(200ms)
  var frames_in_air = 0
  while frames_in_air < 14 and tab.count(css(".lean-gauge")) == 1 {
    expect_in_sight(tab, window)
    if tab.count(css(".in-air")) > 0 { frames_in_air += 1 }
    wait(100ms)
  }

  expect frames_in_air >= 11
}

test "the hint steps aside once for food that comes near, until the catch, and the rest stay" {
  set_time_limit(3m)
  (window, height, is_near) =
    each(((390, 664), arm.nearest.y, true), (usual_window, arm.resting.y, false))
  tab = open_act(:first_light, device: touch_screen(window))
  ride_out(tab, height)
  tap_with_spare_finger(tab, "Bounce")

  // Whether the pancake is in the air and whether the hint shows, each time that either changes.
  var seen: List<(Bool, Bool)> = [(false, true)]
  for _ in 0..23 {
    wait(100ms)
    now = (tab.count(css(".in-air")) == 1, tab.is_visible(css(".hint")))
    if seen.last() != now { seen.push(now) }
    expect [".ticket", ".progress", ".clock"].all(part => tab.is_visible(css(part)))
  }

  expect seen
    == if is_near {
      [(false, true), (true, true), (true, false), (false, true)]
    } else {
      [(false, true), (true, true), (false, true)]
    }
}
