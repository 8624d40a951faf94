// What the player is holding down, and where they're pointing. The keys come here through
// keyboard.stet, the thumbs from the pads, and the mouse and other fingers from the stage.
import page
import ./camera { Camera }
import ./rules/crossing { Input }
import ./rules/rider { Pedal }
import ./rules/vector { Vector }

// The pan is held this far above a finger, which would otherwise hide it.
const finger_clearance = Vector { y: -90.0 }

// What can work a pedal: a key, by its code, or a thumb, by its id. A thumb is any pointer that
// came down on an arrow pad.
type Foot = key(Text) | thumb(Int)

// The feet that may pedal, since they've gone down. Any other has been held from an earlier
// crossing, and does nothing until it's pressed again.
var fresh = Set<Foot>()

// The feet that are pedaling, and which way.
var pedaling = Map<Foot, Pedal>()

// The id of each thumb that's down. Fresh or not, it can't take the pan.
var thumbs = Set<Int>()

// `share` is a place, as shares of the window's width and height. The pan is held `clearance` from
// it.
data Pointer { share: Vector, clearance: Vector = Vector {} }

// What holds the pan, or last held it.
var pointer: Pointer? = none

// The fingers on the stage, by their ids, in the order that they came. The latest holds the pan.
var fingers = Map<Int, Pointer>()

var wants_bounce = false

// What has broken into play.
pub type Interruption = pause | new_order | starting_again

table stays_fresh(foot: Foot, cause: Interruption) -> Bool {
  _       | :pause     => true
  :key(_) | :new_order => true
  _       | _          => false
}

// Lets go of all that mustn't carry on into the play that follows.
pub fn interrupt(cause: Interruption) {
  @fresh.retain(foot => stays_fresh(foot, cause))

  // A key that's let go behind a dialog or in another window is never reported. So even a fresh one
  // stops pedaling, until its repeats show that it's still down.
  @pedaling.retain((foot, _) => foot is :thumb(_) and stays_fresh(foot, cause))
  @pointer = none
  @fingers = Map()
  @wants_bounce = false
}

fn pedal_with(foot: Foot, way: Pedal) {
  if @fresh.has(foot) { @pedaling[foot] = way }
}

pub fn key_down(event: KeyEvent) {
  if not event.repeat { @fresh.add(:key(event.code)) }
}

pub fn pedal_with_key(event: KeyEvent, way: Pedal) { pedal_with(:key(event.code), way) }

pub fn key_up(event: KeyEvent) { _ = @pedaling.swap_remove(:key(event.code)) }

pub fn thumb_down(event: PointerEvent, way: Pedal) {
  @thumbs.add(event.id)
  @fresh.add(:thumb(event.id))
  pedal_with(:thumb(event.id), way)
}

// A thumb's events all go to the pad that it came down on, so this goes by where it is.
pub fn thumb_move(event: PointerEvent) {
  if not @fresh.has(:thumb(event.id)) { return }
  for way in [Pedal.back, Pedal.forward] {
    pad = page.rect("#pedal-{way.name}") else continue
    is_over =
      pad.x <= event.client_x <= pad.x + pad.width and pad.y <= event.client_y <= pad.y + pad.height
    if is_over { pedal_with(:thumb(event.id), way) }
  }
}

pub fn thumb_up(event: PointerEvent) {
  @thumbs.swap_remove(event.id)
  @fresh.swap_remove(:thumb(event.id))
  _ = @pedaling.swap_remove(:thumb(event.id))
}

pub fn has_thumb_on(way: Pedal) -> Bool {
  @pedaling.any((foot, it) => foot is :thumb(_) and it == way)
}

// A click bounces the rope. A finger has to touch the stage to hold the pan, so it doesn't.
pub fn pointer_down(event: PointerEvent) {
  if not event.touch and event.button == 0 { bounce() }
  pointer_move(event)
}

pub fn pointer_move(event: PointerEvent) {
  if @thumbs.has(event.id) { return }
  share = Vector { x: event.x / max(event.width, 1.0), y: event.y / max(event.height, 1.0) }
  if event.touch {
    @fingers[event.id] = Pointer { share, clearance: finger_clearance }
    follow_latest_finger()
  } else {
    @pointer = Pointer { share }
  }
}

pub fn pointer_up(event: PointerEvent) {
  @fingers.retain((id, _) => id != event.id)
  follow_latest_finger()
}

fn follow_latest_finger() {
  if @fingers.values().last() is some(finger) { @pointer = finger }
}

pub fn bounce() { @wants_bounce = true }

// The input for one tick, which uses up any bounce. Until the pointer moves, the pan stays at
// `reach`.
pub fn take_input(camera: Camera, reach: Vector) -> Input {
  aim = @pointer.map(it => camera.from_wheel(it.share) + it.clearance) else reach
  bounces = @wants_bounce
  @wants_bounce = false
  Input { pedal: pedal(), aim, bounces }
}

// The two pedals cancel out.
fn pedal() -> Pedal {
  forward = @pedaling.any((_, way) => way == :forward)
  back = @pedaling.any((_, way) => way == :back)
  if forward == back { :rest } else if forward { :forward } else { :back }
}
