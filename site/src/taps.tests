// Tapping a button while other fingers are down.
import test_tabs { BrowserTab, css, role, wait }
import ./helpers/fingers { balance_by_finger, hold_pad, land_at, slide_to, take_pan, tap_with_spare_finger }
import ./helpers/logbooks { after_scores }
import ./helpers/opening { open_act, open_menu, phone, touch_screen }
import ./helpers/reading { place, reach, standing, tally }
import ./helpers/shifts { start_shift, unfold_shift }

with test_tabs

fn is_muted(tab: BrowserTab) -> Bool { tab.attribute("Mute", "aria-pressed") == "true" }

test "a third finger pauses a shift, goes on, and gives up for one complaint" {
  set_time_limit(2m)
  window = each((390, 800), (844, 390))
  tab = open_menu(device: touch_screen(window))
  unfold_shift(tab, window)
  start_shift(tab, "42")
  tab.tap("Take the order")
  take_pan(tab, 215.0, -70.0)
  hold_pad(tab, "Pedal forward")
  balance_by_finger(tab, 1s)

  tap_with_spare_finger(tab, "Pause")
  paused_at = place(tab, ".rider")
  wait(2s)
  expect tab.is_visible("Interval") and place(tab, ".rider") == paused_at
  tap_with_spare_finger(tab, "Go on")
  expect tab.texts(role(:timer)) == ["3"]

  balance_by_finger(tab, 2s)
  tap_with_spare_finger(tab, "Pause")
  tap_with_spare_finger(tab, "Give up")
  tab.finger_up(finger: 1)
  tab.finger_up(finger: 2)
  wait(1s)
  expect tab.texts(css(".gratuity")) == ["A complaint, and no tip"]
  tab.tap("Next guest")
  expect standing(tab) == ["Guest 2 of 10", "Takings 0", "Complaints 1 of 3"]
}

test "each tap on Mute switches the sound once, and leaves the pan where it is" {
  set_time_limit(2m)
  tab = open_act(:first_light, device: phone)
  take_pan(tab, 260.0, -120.0)
  wait(2s)
  held_at = reach(tab)
  for is_off in [true, false] {
    tap_with_spare_finger(tab, "Mute")
    wait(1s)
    expect is_muted(tab) == is_off and reach(tab) == held_at
  }

  tab.finger_up()
  if each(true, false) { tab.tap("Mute") } else { tab.click("Mute") }
  wait(1s)
  expect is_muted(tab)
}

test "with a finger on the picture, Pause and Start again count one fresh order" {
  set_time_limit(2m)
  tab = open_act(:first_light, device: phone)
  take_pan(tab, 215.0, -70.0)
  tap_with_spare_finger(tab, "Pause")
  tap_with_spare_finger(tab, "Start again")
  tab.finger_up()
  tab.reload()
  expect tally(tab) == ["2 ordered, 0 served, 2 dropped"]
}

// What a player can see of the game, and what it has saved.
fn state(tab: BrowserTab) -> (Text, Text?) { (tab.screen(), tab.stored(:local, "logbook")) }

// Where other fingers land, in pixels: the picture, the back pad, the gap between the pads, Bounce,
// Mute, and the pause dialog's words. All but the last are outside that dialog once it's open.
const spots: List<(F64, F64)> = [
  (300.0, 620.0), (40.0, 750.0), (83.0, 750.0), (80.0, 685.0), (305.0, 30.0), (195.0, 300.0),
]

test "a tap on each button of a crossing does what a click does, whatever other fingers do" {
  set_time_limit(5m)
  others = each(spots.chunks(1).map(one => one.list()) + [[], spots[..3].list()])
  clicked = open_act(:first_light, device: phone, browser: "mouse")
  tapped = open_act(:first_light, device: phone, browser: "fingers")
  for button in ["Mute", "Pause", "Go on", "Pause", "Start again", "Pause", "Give up"] {
    for i, (x, y) in others {
      land_at(tapped, x, y, i + 1)
      slide_to(tapped, x, y + 40.0, i + 1)
    }

    clicked.click(button)
    tap_with_spare_finger(tapped, button)
    for i in 0..others.size { tapped.finger_up(finger: i + 1) }
    expect state(tapped) == state(clicked)
  }
}

test "the buttons between crossings work with a finger still down from the last one" {
  set_time_limit(3m)
  tab = open_menu(book: after_scores(42, [70]), device: phone)
  tab.tap("Take the order")
  if each(true, false) { take_pan(tab, 215.0, -70.0) } else { hold_pad(tab, "Pedal back") }
  act: List<Str> = ["Pause", "Give up", "Try again", "Pause", "Give up", "All acts"]
  guest: List<Str> = ["Take the order", "Pause", "Give up"]
  shift = ["Work a shift", "Go on with shift 42"] + guest + ["Next guest"] + guest + ["Menu"]
  for button in act + shift { tap_with_spare_finger(tab, button) }
  expect tally(tab)[0] == "5 ordered, 1 served, 4 dropped"
}

test "a finger that slides off a button, onto one, or is interrupted, presses nothing" {
  set_time_limit(2m)
  tab = open_act(:first_light, device: phone)
  if each(true, false) { take_pan(tab, 215.0, -70.0) }
  before = state(tab)
  tab.finger_down("Mute", 20.0, 20.0, finger: 2)
  tab.finger_move("Pause", 20.0, 20.0, finger: 2)
  tab.finger_up(finger: 2)
  take_pan(tab, 215.0, -70.0, finger: 2)
  tab.finger_move("Pause", 20.0, 20.0, finger: 2)
  tab.finger_up(finger: 2)
  tab.finger_down("Pause", 20.0, 20.0, finger: 2)
  tab.cancel_touch()
  expect state(tab) == before
}

test "a tap that ends just outside a button still presses it" {
  tab = open_act(:first_light, device: phone)
  tab.finger_down("Pause", 20.0, 42.0)
  tab.finger_move("Pause", 20.0, 50.0)
  tab.finger_up()
  expect tab.is_visible("Interval")
}

test "a touch never presses what appears under it" {
  set_time_limit(2m)
  tab = open_act(:first_light, device: phone)

  // The pause dialog closes at a click outside it, and its buttons are in the middle.
  (x, y) = each(spots + [(195.0, 400.0), (195.0, 460.0)])
  tab.finger_down(css("main"), x, y)
  tab.press("escape")
  paused = state(tab)
  tab.finger_up()
  expect state(tab) == paused and tab.is_visible("Interval")
}

test "a finger that scrolls the menu doesn't press the button that it came down on" {
  tab = open_menu(book: after_scores(42, [70]), device: touch_screen((568, 320)))
  top = tab.bounding_box("Take the order").y
  tab.finger_down("Take the order", 50.0, 35.0)
  tab.finger_move("Take the order", 50.0, 0.0)
  tab.finger_up()
  expect tab.bounding_box("Take the order").y < top
  tab.tap("Take the order")
  expect tab.is_visible("Pause")
}
