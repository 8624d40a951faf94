// What the player is holding down, and where they're pointing.
import page
import ./camera { Camera }
import ./rules/crossing { Input }
import ./rules/rider { Pedal }
import ./rules/vector { Vector }

// The pan is held this far above a finger, which would otherwise hide it.
const finger_clearance = Vector { y: -90.0 }

// Each key that's down, with the way that it pedals.
var held = Map<Text, Pedal>()

// The same for each thumb that came down on an arrow pad, by its id, until it lifts. One that's
// held from an earlier crossing is at rest.
var thumbs = Map<Int, Pedal>()

// The keys that have gone down since a crossing was last started again. Any other key that repeats
// has been held from before that.
var pressed = Set<Text>()

// `share` is a place, as shares of the window's width and height. The pan is held `clearance` from
// it.
data Pointer { share: Vector, clearance: Vector = Vector {} }

// What holds the pan, or last held it.
var pointer: Pointer? = none

// The fingers on the stage, by their ids, in the order that they came. The latest holds the pan.
var fingers = Map<Int, Pointer>()

var wants_bounce = false

// Keys go by where they are on the keyboard, so these work in any layout and with Caps Lock on.
pub table pedal_for(code: Str) -> Pedal? {
  "KeyA" or "ArrowLeft"  => :back
  "KeyD" or "ArrowRight" => :forward
  else                   => none
}

// Ctrl, Alt and Meta are for the browser's own shortcuts.
pub fn is_for_browser(event: KeyEvent) -> Bool { event.ctrl or event.meta or event.alt }

pub fn is_start_again(event: KeyEvent) -> Bool {
  event.code == "KeyR" and not is_for_browser(event)
}

pub fn note_press(event: KeyEvent) {
  if not event.repeat { @pressed.add(event.code) }
}

pub fn forget_presses() { @pressed = Set() }

pub fn hold_key(code: Str, pedal: Pedal) {
  if @pressed.has(code) { @held[code] = pedal }
}

pub fn release(code: Str) { _ = @held.swap_remove(code) }

pub fn press_pad(event: PointerEvent, pedal: Pedal) { @thumbs[event.id] = pedal }

// A thumb's events all go to the pad that it came down on, so this goes by where it is.
pub fn slide_thumb(event: PointerEvent) {
  if @thumbs.get(event.id) is none | some(:rest) { return }
  for pedal in [Pedal.back, Pedal.forward] {
    pad = page.rect("#pedal-{pedal.name}") else continue
    is_over =
      pad.x <= event.client_x <= pad.x + pad.width and pad.y <= event.client_y <= pad.y + pad.height
    if is_over { press_pad(event, pedal) }
  }
}

pub fn lift_thumb(event: PointerEvent) { _ = @thumbs.swap_remove(event.id) }

pub fn rest_thumbs() {
  for _, edit pedal in @thumbs { pedal = :rest }
}

pub fn has_thumb_on(pedal: Pedal) -> Bool { @thumbs.any((_, way) => way == pedal) }

// A key that's held from before a dialog opened mustn't close it, or press one of its buttons.
pub fn ignore_repeat(event: KeyEvent) {
  if event.repeat and event.key is "Escape" | "Enter" | " " { event.prevent_default() }
}

// A click bounces the rope. A finger has to touch the stage to hold the pan, so it doesn't.
pub fn press(event: PointerEvent) {
  if not event.touch and event.button == 0 { bounce() }
  point(event)
}

pub fn point(event: PointerEvent) {
  if @thumbs.has(event.id) { return }
  share = Vector { x: event.x / max(event.width, 1.0), y: event.y / max(event.height, 1.0) }
  if event.touch {
    @fingers[event.id] = Pointer { share, clearance: finger_clearance }
    follow_latest_finger()
  } else {
    @pointer = Pointer { share }
  }
}

pub fn lift(event: PointerEvent) {
  @fingers.retain((id, _) => id != event.id)
  follow_latest_finger()
}

fn follow_latest_finger() {
  if @fingers.values().last() is some(finger) { @pointer = finger }
}

pub fn bounce() { @wants_bounce = true }

// A key that's let go behind a dialog or in another window is never reported, so this lets go of
// everything but the thumbs.
pub fn let_go() {
  @held = Map()
  @pointer = none
  @fingers = Map()
  @wants_bounce = false
}

// The input for one tick, which uses up any bounce. Until the pointer moves, the pan stays at
// `reach`.
pub fn take_input(camera: Camera, reach: Vector) -> Input {
  aim = @pointer.map(it => camera.from_wheel(it.share) + it.clearance) else reach
  bounces = @wants_bounce
  @wants_bounce = false
  Input { pedal: pedal(), aim, bounces }
}

// The two pedals cancel out.
fn pedal() -> Pedal {
  forward = @held.any((_, way) => way == :forward) or has_thumb_on(:forward)
  back = @held.any((_, way) => way == :back) or has_thumb_on(:back)
  if forward == back { :rest } else if forward { :forward } else { :back }
}
