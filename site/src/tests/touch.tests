// Playing on a touch screen: the finger that holds the pan, thumbs on the pads, and taps on
// buttons.
import random
import test_tabs { BrowserTab, css, role, wait }
import ../camera { Camera }
import ../helpers/fingers {
  balance_by_finger, hold_pad, land_at, move_pan, slide_to, take_pan, tap_with_spare_finger,
}
import ../helpers/keys_and_mouse { balance, ride }
import ../helpers/logbooks { after_scores }
import ../helpers/opening { open_act, open_menu, phone, tablet, touch_screen }
import ../helpers/reading { expect_at_the_start, place, reach, standing, tally }
import ../helpers/shifts { start_shift, unfold_shift }
import ../helpers/twin { is_drawn_at }
import ../rules/act { Act }
import ../rules/crossing { Crossing, Input }
import ../rules/rider { Pedal }
import ../rules/vector { Vector }

with test_tabs

// Places on the phone's screen, in pixels. A straight slide from one to the next crosses no other.
table Spot    | x: F64 | y: F64 | pedal: Pedal? {
  back_pad    | 40.0   | 750.0  | :back
  forward_pad | 120.0  | 750.0  | :forward
  bounce_pad  | 120.0  | 685.0  | none
  picture     | 180.0  | 450.0  | none
}

// The finger that holds the pan.

test "the finger on the picture gets the pan back after a stray touch" {
  tab = open_act(:first_light, device: touch_screen((390, 780)))
  take_pan(tab, 215.0, -70.0)
  take_pan(tab, 145.0, 200.0, finger: 2)
  tab.finger_up(finger: 2)
  move_pan(tab, 265.0, -70.0)
  wait(1500ms)
  expect reach(tab).x.is_near(265.0, 1.0)
}

// How far out finger 1, 2 or 3 holds the pan.
fn finger_x(finger: Int) -> F64 { 100.0 + 60.0 * F64(finger) }

test "whichever order fingers lift in, the pan is with the latest one that's still down" {
  set_time_limit(2m)
  tab = open_act(:first_light, device: touch_screen((390, 780)))
  var down: List<Int> = [1, 2, 3]
  for finger in down { take_pan(tab, finger_x(finger), -70.0, finger: finger) }

  // Once they've all gone, the pan stays where the last one left it.
  var holder = 3
  while not down.is_empty() {
    tab.finger_up(finger: down.remove(each(0..down.size)))
    holder = down.last() else holder
    wait(1s)
    expect reach(tab).x.is_near(finger_x(holder), 1.0)
  }
}

test "a finger that was down before the crossing, or before a pause, holds the pan once it moves" {
  tab = open_menu(device: touch_screen((780, 390)))
  is_paused = each(true, false)
  if is_paused { tab.tap("Take the order") }

  tab.finger_down(role(:img, "The high wire"), 800.0, 450.0)
  if is_paused { tab.press("escape") }
  tab.press("enter")
  move_pan(tab, 260.0, -70.0)
  wait(3s)
  expect reach(tab).x.is_near(260.0, 2.0)
}

test "a finger that holds the pan doesn't pedal when it slides over the pads" {
  tab = open_act(:first_light, device: touch_screen((390, 780)))
  take_pan(tab, 215.0, -70.0)
  for pad in ["Pedal back", "Pedal forward"] {
    tab.finger_move(pad, 30.0, 30.0)
    wait(1500ms)
  }

  expect place(tab, ".rider").x == -50.0 and tab.texts(css(".clock")) == ["Due in 60 s"]
}

// Thumbs on the pads.

test "one thumb pedals while a finger holds the pan, which stays clear of it" {
  tab = open_act(:first_light, device: touch_screen((390, 780)))
  take_pan(tab, 215.0, -70.0)
  tab.finger_down("Pedal forward", 20.0, 20.0, finger: 2)
  wait(1500ms)
  expect reach(tab).x.is_near(215.0, 1.0) and reach(tab).y.is_near(-70.0, 1.0)

  // Touching the stage doesn't bounce the rope, but the Bounce button does.
  if each(true, false) { tab.finger_up(finger: 2) } else { tab.cancel_touch() }
  take_pan(tab, 215.0, -70.0, finger: 3)
  wait(1s)
  expect tab.count(css(".in-air")) == 0 and place(tab, ".rider").x.is_near(175.0, 15.0)
  tab.finger_down("Bounce", 20.0, 20.0, finger: 4)
  wait(700ms)
  expect tab.count(css(".in-air")) == 1
}

test "a pad pedals for as long as any finger is on it" {
  tab = open_act(:first_light, device: touch_screen((390, 780)))
  tab.finger_down("Pedal forward", 10.0, 10.0, finger: 1)
  tab.finger_down("Pedal forward", 50.0, 50.0, finger: 2)
  (first, last) = each((1, 2), (2, 1))
  tab.finger_up(finger: first)
  wait(1s)
  tab.finger_up(finger: last)
  wait(1s)
  expect place(tab, ".rider").x.is_near(100.0, 15.0)
}

test "a thumb cancels out a key, and one of two keys is enough to pedal" {
  set_time_limit(2m)
  tab = open_act(:first_light, device: tablet)
  tab.key_down("d")
  hold_pad(tab, "Pedal back")
  wait(2s)
  expect place(tab, ".rider").x == -50.0

  tab.finger_up(finger: 2)
  tab.key_down("right")
  balance(tab, 2s)
  tab.key_up("d")
  from = place(tab, ".rider").x
  balance(tab, 1s)
  expect (place(tab, ".rider").x - from).is_near(150.0, 0.5)
}

// How far the rider goes in the next half second.
fn progress(tab: BrowserTab) -> F64 {
  from = place(tab, ".rider").x
  balance_by_finger(tab, 500ms)
  place(tab, ".rider").x - from
}

test "a thumb that slides pedals the way of the last arrow pad that it was over" {
  set_time_limit(3m)
  window = each((390, 800), (844, 390))
  tab = open_act(:first_light, device: touch_screen(window))
  take_pan(tab, 215.0, -70.0)
  hold_pad(tab, "Pedal forward")
  balance_by_finger(tab, 3s)

  // At full speed he covers 75 in half a second, or 52 backward.
  for (pad, distance) in [("Pedal back", -51.0), ("Pedal forward", 73.0)] {
    tab.finger_move(pad, 30.0, 30.0, finger: 2)
    balance_by_finger(tab, 1s)
    expect progress(tab).is_near(distance, 3.0)
  }

  tab.finger_move("Bounce", 100.0, 20.0, finger: 2)
  tab.finger_move("Bounce", 100.0, -60.0, finger: 2)
  wait(700ms)
  expect tab.count(css(".in-air")) == 0 and reach(tab).y.is_near(-70.0, 2.0)
  expect progress(tab).is_near(75.0, 1.0)

  tab.finger_up(finger: 2)
  balance_by_finger(tab, 2s)
  expect progress(tab).is_near(0.0, 0.5)
}

test "a thumb keeps its pad through a pause, unless it slides to the other or lifts" {
  set_time_limit(2m)
  tab = open_act(:first_light, device: phone)
  hold_pad(tab, "Pedal back")
  tap_with_spare_finger(tab, "Pause")
  slide_to(tab, Spot.forward_pad.x, Spot.forward_pad.y, 2)
  is_lifted = each(false, true)
  if is_lifted { tab.finger_up(finger: 2) }
  tap_with_spare_finger(tab, "Go on")
  if not is_lifted { slide_to(tab, Spot.picture.x, Spot.picture.y, 2) }
  wait(2500ms)
  expect (place(tab, ".rider").x == -50.0) == is_lifted
  expect (reach(tab) - Vector { x: 205.0, y: -70.0 }).length() < 0.2
}

test "a thumb that's held from an earlier crossing does nothing until it's pressed again" {
  set_time_limit(2m)
  tab = open_act(:first_light, device: phone)
  hold_pad(tab, "Pedal back")
  for button in each(["Pause", "Start again"], ["Pause", "Give up", "Try again"]) {
    tap_with_spare_finger(tab, button)
  }

  for spot in [Spot.forward_pad, :bounce_pad, :picture] { slide_to(tab, spot.x, spot.y, 2) }
  wait(1s)
  expect place(tab, ".rider").x == -50.0 and reach(tab) == Vector { x: 205.0, y: -70.0 }
  tab.finger_up(finger: 2)
  hold_pad(tab, "Pedal forward")
  wait(1s)
  expect place(tab, ".rider").x > 0.0
}

test "a mouse that's pressed on a pad is a thumb until it's let go" {
  tab = open_act(:first_light, device: phone)
  tab.point_at("Pedal forward", 30.0, 30.0)
  tab.pointer_down()
  tab.point_at("Pedal forward", 200.0, -400.0)
  wait(200ms)
  expect reach(tab) == Vector { x: 205.0, y: -70.0 }
  tab.pointer_up()
  wait(3s)
  expect place(tab, ".rider").x.is_near(-20.0, 1.0)
}

test "a thumb that's still on a pad does nothing after Start again" {
  set_time_limit(2m)
  tab = open_act(:first_light, device: tablet)
  tab.finger_down("Pedal forward", 20.0, 20.0, finger: 2)
  wait(1s)
  expect place(tab, ".rider").x > 0.0
  tab.press("escape")
  tab.click("Start again")
  wait(1s)
  expect_at_the_start(tab)
}

// Several fingers together.

// `pedal` is the way of the last arrow pad that a thumb was over. It's none for other fingers.
data Finger { spot: Spot, pedal: Pedal? }

test "drawn landings, slides and lifts move the rider and the pan just as the rules would" {
  set_time_limit(5m)
  var rng = random.new(each(0..4))
  tab = open_act(:first_light, device: phone)
  var trip = Crossing(Act.first_light.course()), fingers = Map<Int, Finger>(), input = Input {}
  window = Vector { x: F64(phone.window.0), y: F64(phone.window.1) }
  camera = Camera.for_crossing(trip, window)
  for _ in 0..40 {
    // Finger 1 comes down on the picture, and the other two on the pads.
    number = 1 + rng.below(3)
    match copy fingers.get(number) {
      none => {
        spot = if number == 1 { Spot.picture } else { Spot.all[rng.below(3)] }
        tab.finger_down(css("main"), spot.x, spot.y, finger: number)
        fingers[number] = Finger { spot, pedal: spot.pedal }
        input.bounces = spot == :bounce_pad
      }
      some(_) if rng.below(4) == 0 => {
        tab.finger_up(finger: number)
        _ = fingers.swap_remove(number)
      }
      some(was) => {
        spot = Spot.all[(Int(was.spot) + 2 * rng.below(2) - 1).clamp(0, 3)]
        slide_to(tab, spot.x, spot.y, number)
        fingers[number] = Finger { spot, pedal: was.pedal.map(way => spot.pedal else way) }
      }
    }

    if fingers.get(1) is some(holder) {
      share = Vector { x: holder.spot.x / window.x, y: holder.spot.y / window.y }
      input.aim = camera.from_wheel(share) - Vector { y: 90.0 }
    }

    ways = [Pedal.back, Pedal.forward].filter(way => fingers.any((_, it) => it.pedal == way))
    input.pedal = if ways.size == 1 { ways[0] } else { :rest }
    wait(100ms)
    for _ in 0..12 {
      trip.step(input)
      input.bounces = false
    }

    expect is_drawn_at(tab, ".rider", trip.wheel()) and is_drawn_at(tab, ".pan", trip.pan())
  }
}

// Taps on buttons, while other fingers are down.

fn is_muted(tab: BrowserTab) -> Bool { tab.attribute("Mute", "aria-pressed") == "true" }

test "a third finger pauses a shift, goes on, and gives up for one complaint" {
  set_time_limit(2m)
  window = each((390, 800), (844, 390))
  tab = open_menu(device: touch_screen(window))
  unfold_shift(tab, window)
  start_shift(tab, "42")
  tab.tap("Take the order")
  take_pan(tab, 215.0, -70.0)
  hold_pad(tab, "Pedal forward")
  balance_by_finger(tab, 1s)

  tap_with_spare_finger(tab, "Pause")
  paused_at = place(tab, ".rider")
  wait(2s)
  expect tab.is_visible("Interval") and place(tab, ".rider") == paused_at
  tap_with_spare_finger(tab, "Go on")
  expect tab.texts(role(:timer)) == ["3"]

  balance_by_finger(tab, 2s)
  tap_with_spare_finger(tab, "Pause")
  tap_with_spare_finger(tab, "Give up")
  tab.finger_up(finger: 1)
  tab.finger_up(finger: 2)
  wait(1s)
  expect tab.texts(css(".gratuity")) == ["A complaint, and no tip"]
  tab.tap("Next guest")
  expect standing(tab) == ["Guest 2 of 10", "Takings 0", "Complaints 1 of 3"]
}

test "each tap on Mute switches the sound once, and leaves the pan where it is" {
  set_time_limit(2m)
  tab = open_act(:first_light, device: phone)
  take_pan(tab, 260.0, -120.0)
  wait(2s)
  held_at = reach(tab)
  for is_off in [true, false] {
    tap_with_spare_finger(tab, "Mute")
    wait(1s)
    expect is_muted(tab) == is_off and reach(tab) == held_at
  }

  tab.finger_up()
  if each(true, false) { tab.tap("Mute") } else { tab.click("Mute") }
  wait(1s)
  expect is_muted(tab)
}

test "with a finger on the picture, Pause and Start again count one fresh order" {
  set_time_limit(2m)
  tab = open_act(:first_light, device: phone)
  take_pan(tab, 215.0, -70.0)
  tap_with_spare_finger(tab, "Pause")
  tap_with_spare_finger(tab, "Start again")
  tab.finger_up()
  tab.reload()
  expect tally(tab) == ["2 ordered, 0 served, 2 dropped"]
}

// What a player can see of the game, and what it has saved.
fn state(tab: BrowserTab) -> (Text, Text?) { (tab.screen(), tab.stored(:local, "logbook")) }

// Where other fingers land, in pixels: the picture, the back pad, the gap between the pads, Bounce,
// Mute, and the pause dialog's words. All but the last are outside that dialog once it's open.
const landings: List<(F64, F64)> = [
  (300.0, 620.0), (40.0, 750.0), (83.0, 750.0), (80.0, 685.0), (305.0, 30.0), (195.0, 300.0),
]

test "a tap on each button of a crossing does what a click does, whatever other fingers do" {
  set_time_limit(5m)
  others = each(landings.chunks(1).map(one => one.list()) + [[], landings[..3].list()])
  clicked = open_act(:first_light, device: phone, browser: "mouse")
  tapped = open_act(:first_light, device: phone, browser: "fingers")
  for button in ["Mute", "Pause", "Go on", "Pause", "Start again", "Pause", "Give up"] {
    for i, (x, y) in others {
      land_at(tapped, x, y, i + 1)
      slide_to(tapped, x, y + 40.0, i + 1)
    }

    clicked.click(button)
    tap_with_spare_finger(tapped, button)
    for i in 0..others.size { tapped.finger_up(finger: i + 1) }
    expect state(tapped) == state(clicked)
  }
}

test "the buttons between crossings work with a finger still down from the last one" {
  set_time_limit(3m)
  tab = open_menu(book: after_scores(42, [70]), device: phone)
  tab.tap("Take the order")
  if each(true, false) { take_pan(tab, 215.0, -70.0) } else { hold_pad(tab, "Pedal back") }
  act: List<Str> = ["Pause", "Give up", "Try again", "Pause", "Give up", "All acts"]
  guest: List<Str> = ["Take the order", "Pause", "Give up"]
  shift = ["Work a shift", "Go on with shift 42"] + guest + ["Next guest"] + guest + ["Menu"]
  for button in act + shift { tap_with_spare_finger(tab, button) }
  expect tally(tab)[0] == "5 ordered, 1 served, 4 dropped"
}

test "a finger that slides off a button, onto one, or is interrupted, presses nothing" {
  set_time_limit(2m)
  tab = open_act(:first_light, device: phone)
  if each(true, false) { take_pan(tab, 215.0, -70.0) }
  before = state(tab)
  tab.finger_down("Mute", 20.0, 20.0, finger: 2)
  tab.finger_move("Pause", 20.0, 20.0, finger: 2)
  tab.finger_up(finger: 2)
  take_pan(tab, 215.0, -70.0, finger: 2)
  tab.finger_move("Pause", 20.0, 20.0, finger: 2)
  tab.finger_up(finger: 2)
  tab.finger_down("Pause", 20.0, 20.0, finger: 2)
  tab.cancel_touch()
  expect state(tab) == before
}

test "a tap that ends just outside a button still presses it" {
  tab = open_act(:first_light, device: phone)
  tab.finger_down("Pause", 20.0, 42.0)
  tab.finger_move("Pause", 20.0, 50.0)
  tab.finger_up()
  expect tab.is_visible("Interval")
}

test "a touch never presses what appears under it" {
  set_time_limit(2m)
  tab = open_act(:first_light, device: phone)

  // The pause dialog closes at a click outside it, and its buttons are in the middle.
  (x, y) = each(landings + [(195.0, 400.0), (195.0, 460.0)])
  tab.finger_down(css("main"), x, y)
  tab.press("escape")
  paused = state(tab)
  tab.finger_up()
  expect state(tab) == paused and tab.is_visible("Interval")
}

test "a finger that scrolls the menu doesn't press the button that it came down on" {
  tab = open_menu(book: after_scores(42, [70]), device: touch_screen((568, 320)))
  top = tab.bounding_box("Take the order").y
  tab.finger_down("Take the order", 50.0, 35.0)
  tab.finger_move("Take the order", 50.0, 0.0)
  tab.finger_up()
  expect tab.bounding_box("Take the order").y < top
  tab.tap("Take the order")
  expect tab.is_visible("Pause")
}

test "a touch on Start again drops the order, and takes a fresh one with no count" {
  set_time_limit(2m)
  tab = open_act(:short_stack, device: tablet)
  ride(tab, 1500ms)
  tab.tap("Pause")
  expect tab.texts(css("dialog button")) == ["Go on", "Start again", "Give up"]
  tab.tap("Start again")
  expect_at_the_start(tab)
  ride(tab, 1s)
  expect place(tab, ".rider").x > 0.0
  tab.reload()
  expect tally(tab) == ["4 ordered, 0 served, 4 dropped"]
}
