import test_tabs { BrowserTab, css, role, wait }
import ../helpers/fingers { balance_by_finger, hold_pad, move_pan, take_pan }
import ../helpers/opening { open_act, open_menu, touch_screen }
import ../helpers/reading { place, reach }
import ../helpers/windows { expect_in_the_open }

with test_tabs

test "one thumb pedals while a finger holds the pan, which stays clear of it" {
  tab = open_act(:first_light, device: touch_screen((390, 780)))
  take_pan(tab, 215.0, -70.0)
  tab.finger_down("Pedal forward", 20.0, 20.0, finger: 2)
  wait(1500ms)
  expect reach(tab).x.is_near(215.0, 1.0) and reach(tab).y.is_near(-70.0, 1.0)

  // Touching the stage doesn't bounce the rope, but the Bounce button does.
  if each(true, false) { tab.finger_up(finger: 2) } else { tab.cancel_touch() }
  take_pan(tab, 215.0, -70.0, finger: 3)
  wait(1s)
  expect tab.count(css(".in-air")) == 0 and place(tab, ".rider").x.is_near(175.0, 15.0)
  tab.finger_down("Bounce", 20.0, 20.0, finger: 4)
  wait(700ms)
  expect tab.count(css(".in-air")) == 1
}

test "the finger on the picture gets the pan back after a stray touch" {
  tab = open_act(:first_light, device: touch_screen((390, 780)))
  take_pan(tab, 215.0, -70.0)
  take_pan(tab, 145.0, 200.0, finger: 2)
  tab.finger_up(finger: 2)
  move_pan(tab, 265.0, -70.0)
  wait(1500ms)
  expect reach(tab).x.is_near(265.0, 1.0)
}

// How far out finger 1, 2 or 3 holds the pan.
fn finger_x(finger: Int) -> F64 { 100.0 + 60.0 * F64(finger) }

test "whichever order fingers lift in, the pan is with the latest one that's still down" {
  set_time_limit(2m)
  tab = open_act(:first_light, device: touch_screen((390, 780)))
  var down: List<Int> = [1, 2, 3]
  for finger in down { take_pan(tab, finger_x(finger), -70.0, finger: finger) }

  // Once they've all gone, the pan stays where the last one left it.
  var holder = 3
  while not down.is_empty() {
    tab.finger_up(finger: down.remove(each(0..down.size)))
    holder = down.last() else holder
    wait(1s)
    expect reach(tab).x.is_near(finger_x(holder), 1.0)
  }
}

test "a finger that was down before the crossing, or before a pause, holds the pan once it moves" {
  tab = open_menu(device: touch_screen((780, 390)))
  is_paused = each(true, false)
  if is_paused { tab.tap("Take the order") }

  tab.finger_down(role(:img, "The high wire"), 800.0, 450.0)
  if is_paused { tab.press("escape") }
  tab.press("enter")
  move_pan(tab, 260.0, -70.0)
  wait(3s)
  expect reach(tab).x.is_near(260.0, 2.0)
}

test "a pad pedals for as long as any finger is on it" {
  tab = open_act(:first_light, device: touch_screen((390, 780)))
  tab.finger_down("Pedal forward", 10.0, 10.0, finger: 1)
  tab.finger_down("Pedal forward", 50.0, 50.0, finger: 2)
  (first, last) = each((1, 2), (2, 1))
  tab.finger_up(finger: first)
  wait(1s)
  tab.finger_up(finger: last)
  wait(1s)
  expect place(tab, ".rider").x.is_near(100.0, 15.0)
}

test "the largest order fits a phone, either way up" {
  window = each((360, 640), (667, 375))
  tab = open_act(:full_breakfast, device: touch_screen(window))
  boxes = [".ticket", ".corner", ".hint", ".pads"].map(part => tab.bounding_box(css(part)))
  for i, box in boxes { expect_in_the_open(box, boxes[..i], window) }

  tab.tap("Pause")
  tab.tap("Give up")
  expect not tab.overflows_horizontally(role(:dialog))
  again = tab.bounding_box("Try again")
  expect again.y + again.height < F64(window.1)
}

// How far the rider goes in the next half second.
fn progress(tab: BrowserTab) -> F64 {
  from = place(tab, ".rider").x
  balance_by_finger(tab, 500ms)
  place(tab, ".rider").x - from
}

test "a thumb that slides pedals the way of the last arrow pad that it was over" {
  set_time_limit(3m)
  window = each((390, 800), (844, 390))
  tab = open_act(:first_light, device: touch_screen(window))
  take_pan(tab, 215.0, -70.0)
  hold_pad(tab, "Pedal forward")
  balance_by_finger(tab, 3s)

  // At full speed he covers 75 in half a second, or 52 backward.
  for (pad, distance) in [("Pedal back", -51.0), ("Pedal forward", 73.0)] {
    tab.finger_move(pad, 30.0, 30.0, finger: 2)
    balance_by_finger(tab, 1s)
    expect progress(tab).is_near(distance, 3.0)
  }

  tab.finger_move("Bounce", 100.0, 20.0, finger: 2)
  tab.finger_move("Bounce", 100.0, -60.0, finger: 2)
  wait(700ms)
  expect tab.count(css(".in-air")) == 0 and reach(tab).y.is_near(-70.0, 2.0)
  expect progress(tab).is_near(75.0, 1.0)

  tab.finger_up(finger: 2)
  balance_by_finger(tab, 2s)
  expect progress(tab).is_near(0.0, 0.5)
}

test "a finger that holds the pan doesn't pedal when it slides over the pads" {
  tab = open_act(:first_light, device: touch_screen((390, 780)))
  take_pan(tab, 215.0, -70.0)
  for pad in ["Pedal back", "Pedal forward"] {
    tab.finger_move(pad, 30.0, 30.0)
    wait(1500ms)
  }

  expect place(tab, ".rider").x == -50.0 and tab.texts(css(".clock")) == ["Due in 60 s"]
}
