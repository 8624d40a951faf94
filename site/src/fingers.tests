// What each finger does is settled by where it comes down, until it lifts.
import random
import test_tabs { css, wait }
import ./camera { Camera }
import ./helpers/fingers { hold_pad, slide_to, tap_with_spare_finger }
import ./helpers/opening { open_act, phone }
import ./helpers/reading { place, reach }
import ./helpers/twin { is_drawn_at }
import ./rules/act { Act }
import ./rules/crossing { Crossing, Input }
import ./rules/rider { Pedal }
import ./rules/vector { Vector }

with test_tabs

// Places on the phone's screen, in pixels. A straight slide from one to the next crosses no other.
table Spot    | x: F64 | y: F64 | pedal: Pedal? {
  back_pad    | 40.0   | 750.0  | :back
  forward_pad | 120.0  | 750.0  | :forward
  bounce_pad  | 120.0  | 685.0  | none
  picture     | 180.0  | 450.0  | none
}

// `pedal` is the way of the last arrow pad that a thumb was over. It's none for other fingers.
data Finger { spot: Spot, pedal: Pedal? }

test "drawn landings, slides and lifts move the rider and the pan just as the rules would" {
  set_time_limit(5m)
  var rng = random.new(each(0..4))
  tab = open_act(:first_light, device: phone)
  var trip = Crossing(Act.first_light.course()), fingers = Map<Int, Finger>(), input = Input {}
  window = Vector { x: F64(phone.window.0), y: F64(phone.window.1) }
  camera = Camera.for_crossing(trip, window)
  for _ in 0..40 {
    // Finger 1 comes down on the picture, and the other two on the pads.
    number = 1 + rng.below(3)
    match copy fingers.get(number) {
      none => {
        spot = if number == 1 { Spot.picture } else { Spot.all[rng.below(3)] }
        tab.finger_down(css("main"), spot.x, spot.y, finger: number)
        fingers[number] = Finger { spot, pedal: spot.pedal }
        input.bounces = spot == :bounce_pad
      }
      some(_) if rng.below(4) == 0 => {
        tab.finger_up(finger: number)
        _ = fingers.swap_remove(number)
      }
      some(was) => {
        spot = Spot.all[(Int(was.spot) + 2 * rng.below(2) - 1).clamp(0, 3)]
        slide_to(tab, spot.x, spot.y, number)
        fingers[number] = Finger { spot, pedal: was.pedal.map(way => spot.pedal else way) }
      }
    }

    if fingers.get(1) is some(holder) {
      share = Vector { x: holder.spot.x / window.x, y: holder.spot.y / window.y }
      input.aim = camera.from_wheel(share) - Vector { y: 90.0 }
    }

    ways = [Pedal.back, Pedal.forward].filter(way => fingers.any((_, it) => it.pedal == way))
    input.pedal = if ways.size == 1 { ways[0] } else { :rest }
    wait(100ms)
    for _ in 0..12 {
      trip.step(input)
      input.bounces = false
    }

    expect is_drawn_at(tab, ".rider", trip.wheel()) and is_drawn_at(tab, ".pan", trip.pan())
  }
}

test "a thumb keeps its pad through a pause, unless it slides to the other or lifts" {
  set_time_limit(2m)
  tab = open_act(:first_light, device: phone)
  hold_pad(tab, "Pedal back")
  tap_with_spare_finger(tab, "Pause")
  slide_to(tab, Spot.forward_pad.x, Spot.forward_pad.y, 2)
  is_lifted = each(false, true)
  if is_lifted { tab.finger_up(finger: 2) }
  tap_with_spare_finger(tab, "Go on")
  if not is_lifted { slide_to(tab, Spot.picture.x, Spot.picture.y, 2) }
  wait(2500ms)
  expect (place(tab, ".rider").x == -50.0) == is_lifted
  expect (reach(tab) - Vector { x: 205.0, y: -70.0 }).length() < 0.2
}

test "a thumb that's held from an earlier crossing does nothing until it's pressed again" {
  set_time_limit(2m)
  tab = open_act(:first_light, device: phone)
  hold_pad(tab, "Pedal back")
  for button in each(["Pause", "Start again"], ["Pause", "Give up", "Try again"]) {
    tap_with_spare_finger(tab, button)
  }

  for spot in [Spot.forward_pad, :bounce_pad, :picture] { slide_to(tab, spot.x, spot.y, 2) }
  wait(1s)
  expect place(tab, ".rider").x == -50.0 and reach(tab) == Vector { x: 205.0, y: -70.0 }
  tab.finger_up(finger: 2)
  hold_pad(tab, "Pedal forward")
  wait(1s)
  expect place(tab, ".rider").x > 0.0
}

test "a mouse that's pressed on a pad is a thumb until it's let go" {
  tab = open_act(:first_light, device: phone)
  tab.point_at("Pedal forward", 30.0, 30.0)
  tab.pointer_down()
  tab.point_at("Pedal forward", 200.0, -400.0)
  wait(200ms)
  expect reach(tab) == Vector { x: 205.0, y: -70.0 }
  tab.pointer_up()
  wait(3s)
  expect place(tab, ".rider").x.is_near(-20.0, 1.0)
}
