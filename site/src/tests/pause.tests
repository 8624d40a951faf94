// Pausing, and the count that follows.
import test_tabs { BrowserTab, css, role, wait }
import ../helpers/keys_and_mouse { balance, ride }
import ../helpers/opening { open_act }
import ../helpers/reading { place }
import ../helpers/windows { usual_window }

with test_tabs

test "a pause stops everything, and play goes on after a count of three" {
  tab = open_act(:first_light)
  ride(tab, 1500ms)
  if each(true, false) { tab.press("escape") } else { tab.hide() }
  tab.show()
  paused_at = place(tab, ".rider")
  wait(10s)
  tab.click("Go on")
  wait(200ms)
  expect tab.texts(role(:timer)) == ["3"]
  tab.press("space")
  wait(1s)
  expect tab.texts(role(:timer)) == ["1"] and place(tab, ".rider") == paused_at
  wait(1100ms)
  expect place(tab, ".rider").x > paused_at.x and tab.count(css(".in-air")) == 0
}

test "the Pause button pauses, and doesn't keep Space for itself afterward" {
  tab = open_act(:first_light)
  tab.click("Pause")
  expect tab.is_visible("Interval")
  tab.click("Go on")
  wait(2s)
  tab.press("space")
  expect not tab.is_visible("Interval")
}

fn click_outside_dialog(tab: BrowserTab) {
  tab.point_at(css("dialog"), -40.0, -40.0)
  tab.pointer_down()
  tab.pointer_up()
}

test "a click outside ends a pause but not a verdict, and a pause in the count starts that over" {
  set_time_limit(2m)
  tab = open_act(:first_light)
  ride(tab, 1500ms)
  tab.press("escape")
  paused_at = place(tab, ".rider")
  click_outside_dialog(tab)
  expect not tab.is_visible("Interval") and tab.texts(role(:timer)) == ["3"]

  wait(1200ms)
  expect tab.texts(role(:timer)) == ["1"]
  tab.press("escape")
  expect tab.is_visible("Interval")
  tab.click("Go on")
  expect tab.texts(role(:timer)) == ["3"] and place(tab, ".rider") == paused_at

  for button in ["Pause", "Give up"] { tab.click(button) }
  click_outside_dialog(tab)
  expect tab.is_visible("The kitchen is closed")
}

test "resizing the window leaves a paused game just as it was" {
  set_time_limit(2m)
  tab = open_act(:first_light)
  ride(tab, 2s)
  tab.press("escape")
  (rider, pan, clock) = (place(tab, ".rider"), place(tab, ".pan"), tab.texts(css(".clock")))
  for window in [(390, 800), (200, 200), usual_window] {
    tab.resize(window.0, window.1)
    wait(1s)
    expect tab.is_visible("Interval") and tab.texts(css(".clock")) == clock
    expect place(tab, ".rider") == rider and place(tab, ".pan") == pan
  }
}

test "holding Escape down leaves the game paused" {
  tab = open_act(:first_light)
  tab.key_down("escape")
  wait(500ms)
  tab.key_repeat("escape")
  tab.key_up("escape")
  expect tab.is_visible("Interval")
}

test "a pedal that's let go during a pause doesn't stick" {
  tab = open_act(:first_light)
  tab.key_down("d")
  balance(tab, 1s)
  tab.press("escape")
  tab.key_up("d")
  tab.press("escape")
  balance(tab, 5s)
  expect 90.0 < place(tab, ".rider").x < 110.0
}
