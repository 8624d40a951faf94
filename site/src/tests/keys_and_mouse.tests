// Playing with the keys and the mouse.
import test_tabs { BrowserTab, css, role, wait }
import ../helpers/keys_and_mouse { aim, balance, ride }
import ../helpers/opening { open_act, open_menu, open_turn }
import ../helpers/reading { lean, numbers, place }
import ../rules/roster { Turn }

with test_tabs

test "the pan goes to the pointer, as far as the arm reaches" {
  tab = open_act(:first_light)
  aim(tab, 300.0, -120.0)
  wait(2s)
  expect place(tab, ".pan").x == 250.0 and place(tab, ".pan").y == -120.0
  aim(tab, 600.0, 150.0)
  wait(2s)
  expect place(tab, ".pan").x == 295.0 and place(tab, ".pan").y == 50.0
}

test "either pair of keys pedals both ways, and the wheel stops when they're let go" {
  (forward, back) = each(("d", "a"), ("right", "left"))
  tab = open_act(:first_light)
  tab.key_down(forward)
  balance(tab, 2s)
  tab.key_up(forward)
  balance(tab, 2s)
  expect place(tab, ".rider").x.is_near(250.0, 10.0)
  tab.key_down(back)
  balance(tab, 1s)
  tab.key_up(back)
  balance(tab, 2s)
  expect place(tab, ".rider").x.is_near(145.0, 10.0)
}

test "both pedals at once cancel out" {
  tab = open_act(:first_light)
  tab.key_down("a")
  tab.key_down("d")
  wait(1s)
  expect place(tab, ".rider").x == -50.0
}

test "holding the pan out tips the rider forward, and pulling it in tips them back" {
  tab = open_act(:first_light)
  ride(tab, 1500ms)
  balance(tab, 3s)
  way = each(1.0, -1.0)
  aim(tab, 215.0 + 70.0 * way, -70.0)
  wait(1s)
  expect lean(tab) * way > 6.0
  expect numbers(tab, ".lean-gauge circle", "transform", "rotate")[0].is_near(lean(tab), 0.2)
}

test "Space or a click bounces the food into the air" {
  tab = open_act(:first_light)
  ride(tab, 2s)
  expect tab.count(css(".in-air")) == 0
  if each(true, false) {
    tab.press("space")
  } else {
    tab.pointer_down()
    tab.pointer_up()
  }

  wait(700ms)
  expect tab.count(css(".in-air")) == 1
}

test "a key with Alt or Ctrl, and a right click, are left to the browser" {
  set_time_limit(2m)
  tab = open_act(:first_light)
  for key in ["alt", "d"] { tab.key_down(key) }
  wait(1s)
  expect place(tab, ".rider").x == -50.0
  for key in ["d", "alt"] { tab.key_up(key) }

  ride(tab, 2s)
  balance(tab, 1s)
  tab.press("ctrl+space")
  balance(tab, 1s)
  expect tab.count(css(".in-air")) == 0
  tab.right_click(role(:img, "The high wire"))
  balance(tab, 1s)
  expect tab.count(css(".in-air")) == 0

  // A plain Space does throw it from here.
  tab.press("space")
  balance(tab, 1s)
  expect tab.count(css(".in-air")) == 1
}

// Which of the menu, the pause, the count and the verdict are showing.
fn screens(tab: BrowserTab) -> List<Bool> {
  [".bill", "[aria-label=Paused]", ".countdown", ".plate"].map(part => tab.count(css(part)) > 0)
}

test "a key that's held acts once, on every screen and on the one that it leads to" {
  set_time_limit(2m)
  tab = open_menu()
  for button in each([], ["Take the order"], ["Take the order", "Pause"]) { tab.click(button) }

  key = each("escape", "enter")
  tab.key_down(key)
  wait(200ms)
  after_one_press = screens(tab)
  for _ in 0..3 {
    tab.key_repeat(key)
    expect screens(tab) == after_one_press
  }
}

test "a key that's still held when a crossing ends doesn't dismiss the verdict" {
  set_time_limit(2m)
  tab = open_act(:first_light)
  tab.key_down("d")

  // The dotted line goes when the rider tips. The fall lasts 1.5 seconds, and the curtain 0.75.
  while tab.count(css(".balance-line")) == 1 { wait(200ms) }
  wait(1600ms)

  key = each("escape", "enter", "space")
  tab.key_down(key)
  expect screens(tab) == [false, false, false, false]
  wait(1s)
  tab.key_repeat(key)
  tab.key_up(key)
  expect tab.is_visible("Over you go")
}

test "a key that's held into the next order pedals as it repeats, unless it went down at the verdict" {
  set_time_limit(2m)
  tab = open_turn(Turn { shift: 42, number: 1 })
  is_at_verdict = each(false, true)
  if not is_at_verdict { tab.key_down("d") }
  for button in ["Pause", "Give up"] { tab.click(button) }
  if is_at_verdict { tab.key_down("d") }
  for button in ["Next guest", "Take the order"] { tab.click(button) }
  wait(1s)
  expect place(tab, ".rider").x == -50.0
  tab.key_repeat("d")
  wait(1s)
  expect (place(tab, ".rider").x == -50.0) == is_at_verdict
}
