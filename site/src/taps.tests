// Tapping a button while other fingers are down.
import test_tabs { BrowserTab, css, role, wait }
import ./playing { place }
import ./rules/logbook { Logbook }
import ./scene/guides { on_touch_screen }
import ./touching { balance_by_finger, hold_pad, reach, take_pan, tap_with_spare_finger }
import ./working { standing, start_shift, tally, unfold_shift, with_book_on_touch_screen }

with test_tabs

fn is_muted(tab: BrowserTab) -> Bool { tab.attribute("Mute", "aria-pressed") == "true" }

test "a third finger pauses a shift, goes on, and gives up for one complaint" {
  set_time_limit(2m)
  (width, height) = each((390, 800), (844, 390))
  tab = with_book_on_touch_screen(Logbook(), width, height)
  unfold_shift(tab, width)
  start_shift(tab, "42")
  tab.tap("Take the order")
  take_pan(tab, 215.0, -70.0)
  hold_pad(tab, "Pedal forward")
  balance_by_finger(tab, 1s)

  tap_with_spare_finger(tab, "Pause")
  paused_at = place(tab, ".rider")
  wait(2s)
  expect tab.is_visible("Interval") and place(tab, ".rider") == paused_at
  tap_with_spare_finger(tab, "Go on")
  expect tab.texts(role(:timer)) == ["3"]

  balance_by_finger(tab, 2s)
  tap_with_spare_finger(tab, "Pause")
  tap_with_spare_finger(tab, "Give up")
  tab.finger_up(finger: 1)
  tab.finger_up(finger: 2)
  wait(1s)
  expect tab.texts(css(".gratuity")) == ["A complaint, and no tip"]
  tab.tap("Next guest")
  expect standing(tab) == ["Guest 2 of 10", "Takings 0", "Complaints 1 of 3"]
}

test "each tap on Mute switches the sound once, and leaves the pan where it is" {
  set_time_limit(2m)
  tab = on_touch_screen(:first_light, 390, 800)
  take_pan(tab, 260.0, -120.0)
  wait(2s)
  held_at = reach(tab)
  for is_off in [true, false] {
    tap_with_spare_finger(tab, "Mute")
    wait(1s)
    expect is_muted(tab) == is_off and reach(tab) == held_at
  }

  tab.finger_up()
  if each(true, false) { tab.tap("Mute") } else { tab.click("Mute") }
  wait(1s)
  expect is_muted(tab)
}

test "with a finger on the picture, Pause and Start again count one fresh order" {
  set_time_limit(2m)
  tab = on_touch_screen(:first_light, 390, 800)
  take_pan(tab, 215.0, -70.0)
  tap_with_spare_finger(tab, "Pause")
  tap_with_spare_finger(tab, "Start again")
  tab.finger_up()
  tab.reload()
  expect tally(tab) == ["2 ordered, 0 served, 2 dropped"]
}
