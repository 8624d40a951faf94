// Pausing, and the count that follows.
import test_tabs { css, role, wait }
import ../helpers/keys_and_mouse { balance, ride }
import ../helpers/opening { open_act }
import ../helpers/reading { place }

with test_tabs

test "a pause stops everything, and play goes on after a count of three" {
  tab = open_act(:first_light)
  ride(tab, 1500ms)
  if each(true, false) { tab.press("escape") } else { tab.hide() }
  tab.show()
  paused_at = place(tab, ".rider")
  wait(10s)
  tab.click("Go on")
  wait(200ms)
  expect tab.texts(role(:timer)) == ["3"]
  tab.press("space")
  wait(1s)
  expect tab.texts(role(:timer)) == ["1"] and place(tab, ".rider") == paused_at
  wait(1100ms)
  expect place(tab, ".rider").x > paused_at.x and tab.count(css(".in-air")) == 0
}

test "the Pause button pauses, and doesn't keep Space for itself afterward" {
  tab = open_act(:first_light)
  tab.click("Pause")
  expect tab.is_visible("Interval")
  tab.click("Go on")
  wait(2s)
  tab.press("space")
  expect not tab.is_visible("Interval")
}

test "holding Escape down leaves the game paused" {
  tab = open_act(:first_light)
  tab.key_down("escape")
  wait(500ms)
  tab.key_repeat("escape")
  tab.key_up("escape")
  expect tab.is_visible("Interval")
}

test "a pedal that's let go during a pause doesn't stick" {
  tab = open_act(:first_light)
  tab.key_down("d")
  balance(tab, 1s)
  tab.press("escape")
  tab.key_up("d")
  tab.press("escape")
  balance(tab, 5s)
  expect 90.0 < place(tab, ".rider").x < 110.0
}
