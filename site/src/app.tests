import test_tabs { BrowserTab, css, open_blank_tab, open_tab, role, wait }
import ./helpers/keys_and_mouse { aim, balance, ride }
import ./helpers/opening { open_act, open_menu }
import ./helpers/reading { lean, numbers, place }

with test_tabs

test "the understudy performs behind the menu, until the player takes the order" {
  tab = open_tab("/")
  wait(2s)
  expect place(tab, ".rider").x > 100.0
  tab.press("enter")
  wait(1s)
  expect place(tab, ".rider").x == -50.0 and not tab.is_visible("Take the order")
}

test "the understudy keeps still for someone who prefers less motion" {
  tab = open_blank_tab()
  tab.set_reduced_motion(true)
  tab.visit("/")
  wait(2s)
  expect place(tab, ".rider").x == -50.0
}

test "each act has its own torches, knots and food" {
  tab = open_tab("/")
  expect place(tab, ".torch:first-child").x == 480.0 and place(tab, ".torch:first-child").y == 130.0
  expect [".torch", ".knot", ".morsel"].map(part => tab.count(css(part))) == [4, 0, 1]
  tab.click("Act 5: The Full Breakfast")
  expect tab.texts(css(".pitch h2")) == ["The Full Breakfast"]
  expect [".torch", ".knot", ".morsel"].map(part => tab.count(css(part))) == [5, 2, 3]
}

test "a swaying torch is drawn where it is now" {
  tab = open_menu()
  tab.click("Act 3: Short Stack")

  // It's at 500 + 45 sin(500 + 1.1 t), and the clock starts after 0.6 seconds.
  expect place(tab, ".torch:first-child").x == 479.0
  wait(4s)
  expect place(tab, ".torch:first-child").x.is_near(540.0, 3.0)
}

test "the wind's streaks blow the way that it pushes" {
  tab = open_tab("/")
  expect tab.count(css(".wind")) == 0
  tab.set_frame_rate(10)
  tab.click("Act 4: A Stiff Breeze")

  // The first gust blows forward, and the second one back.
  (time, way) = each((3s, 1.0), (7s, -1.0))
  wait(time)
  before = place(tab, ".wind path:first-child").x
  wait(100ms)
  expect (place(tab, ".wind path:first-child").x - before) * way == 48.0
}

test "the pan goes to the pointer, as far as the arm reaches" {
  tab = open_act(:first_light)
  aim(tab, 300.0, -120.0)
  wait(2s)
  expect place(tab, ".pan").x == 250.0 and place(tab, ".pan").y == -120.0
  aim(tab, 600.0, 150.0)
  wait(2s)
  expect place(tab, ".pan").x == 295.0 and place(tab, ".pan").y == 50.0
}

test "either pair of keys pedals both ways, and the wheel stops when they're let go" {
  (forward, back) = each(("d", "a"), ("right", "left"))
  tab = open_act(:first_light)
  tab.key_down(forward)
  balance(tab, 2s)
  tab.key_up(forward)
  balance(tab, 2s)
  expect place(tab, ".rider").x.is_near(250.0, 10.0)
  tab.key_down(back)
  balance(tab, 1s)
  tab.key_up(back)
  balance(tab, 2s)
  expect place(tab, ".rider").x.is_near(145.0, 10.0)
}

test "both pedals at once cancel out" {
  tab = open_act(:first_light)
  tab.key_down("a")
  tab.key_down("d")
  wait(1s)
  expect place(tab, ".rider").x == -50.0
}

test "holding the pan out tips the rider forward, and pulling it in tips them back" {
  tab = open_act(:first_light)
  ride(tab, 1500ms)
  balance(tab, 3s)
  way = each(1.0, -1.0)
  aim(tab, 215.0 + 70.0 * way, -70.0)
  wait(1s)
  expect lean(tab) * way > 6.0
  expect numbers(tab, ".lean-gauge circle", "transform", "rotate")[0].is_near(lean(tab), 0.2)
}

test "Space or a click bounces the food into the air" {
  tab = open_act(:first_light)
  ride(tab, 2s)
  expect tab.count(css(".in-air")) == 0
  if each(true, false) {
    tab.press("space")
  } else {
    tab.pointer_down()
    tab.pointer_up()
  }

  wait(700ms)
  expect tab.count(css(".in-air")) == 1
}

test "a pause stops everything, and play goes on after a count of three" {
  tab = open_act(:first_light)
  ride(tab, 1500ms)
  if each(true, false) { tab.press("escape") } else { tab.hide() }
  tab.show()
  paused_at = place(tab, ".rider")
  wait(10s)
  tab.click("Go on")
  wait(200ms)
  expect tab.texts(role(:timer)) == ["3"]
  tab.press("space")
  wait(1s)
  expect tab.texts(role(:timer)) == ["1"] and place(tab, ".rider") == paused_at
  wait(1100ms)
  expect place(tab, ".rider").x > paused_at.x and tab.count(css(".in-air")) == 0
}

test "holding Escape down leaves the game paused" {
  tab = open_act(:first_light)
  tab.key_down("escape")
  wait(500ms)
  tab.key_repeat("escape")
  tab.key_up("escape")
  expect tab.is_visible("Interval")
}

// Which of the menu, the pause, the count and the verdict are showing.
fn screens(tab: BrowserTab) -> List<Bool> {
  [".bill", "[aria-label=Paused]", ".countdown", ".plate"].map(part => tab.count(css(part)) > 0)
}

test "a key that's held acts once, on every screen and on the one that it leads to" {
  set_time_limit(2m)
  tab = open_menu()
  for button in each([], ["Take the order"], ["Take the order", "Pause"]) { tab.click(button) }

  key = each("escape", "enter")
  tab.key_down(key)
  wait(200ms)
  after_one_press = screens(tab)
  for _ in 0..3 {
    tab.key_repeat(key)
    expect screens(tab) == after_one_press
  }
}

test "a key that's still held when a crossing ends doesn't dismiss the verdict" {
  set_time_limit(2m)
  tab = open_act(:first_light)
  tab.key_down("d")

  // The dotted line goes when the rider tips. The fall lasts 1.5 seconds, and the curtain 0.75.
  while tab.count(css(".balance-line")) == 1 { wait(200ms) }
  wait(1600ms)

  key = each("escape", "enter", "space")
  tab.key_down(key)
  expect screens(tab) == [false, false, false, false]
  wait(1s)
  tab.key_repeat(key)
  tab.key_up(key)
  expect tab.is_visible("Over you go")
}

test "a pedal that's let go during a pause doesn't stick" {
  tab = open_act(:first_light)
  tab.key_down("d")
  balance(tab, 1s)
  tab.press("escape")
  tab.key_up("d")
  tab.press("escape")
  balance(tab, 5s)
  expect 90.0 < place(tab, ".rider").x < 110.0
}

test "random steps never break the page" {
  set_time_limit(2m)
  tab = open_menu()
  tab.run_random_steps(40)
}
