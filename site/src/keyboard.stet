// What each key does. A key that goes down in a dialog isn't heard by the page, so the page calls
// `on_page`, and each of the game's dialogs calls `in_dialog`.
import ./controls
import ./game
import ./rules/rider { Pedal }

pub fn on_page(event: KeyEvent) {
  controls.key_down(event)
  if game.phase == :choosing { ignore_repeat(event) }
  start_again_on_r(event)
  if game.is_riding and not is_for_browser(event) { ride(event) }
}

pub fn in_dialog(event: KeyEvent) {
  // A key that goes down after a crossing is over isn't counted as pressed for the next.
  if game.phase is not (:verdict | :receipt) { controls.key_down(event) }
  ignore_repeat(event)
  start_again_on_r(event)
}

fn ride(event: KeyEvent) {
  if pedal_for(event.code) is some(pedal) {
    controls.pedal_with_key(event, pedal)
  } else if event.code == "Space" {
    if not event.repeat { controls.bounce() }
  } else if event.code == "Escape" {
    if not event.repeat { game.pause() }
  } else {
    return
  }

  event.prevent_default()
}

// Keys go by where they are on the keyboard, so these work in any layout and with Caps Lock on.
table pedal_for(code: Str) -> Pedal? {
  "KeyA" or "ArrowLeft"  => :back
  "KeyD" or "ArrowRight" => :forward
  else                   => none
}

fn is_start_again(event: KeyEvent) -> Bool { event.code == "KeyR" and not is_for_browser(event) }

fn start_again_on_r(event: KeyEvent) {
  if not game.can_start_again or not is_start_again(event) { return }
  event.prevent_default()
  if not event.repeat { game.start_again() }
}

// Ctrl, Alt and Meta are for the browser's own shortcuts.
fn is_for_browser(event: KeyEvent) -> Bool { event.ctrl or event.meta or event.alt }

// A key that's held from before a screen opened mustn't close it, or press one of its buttons.
fn ignore_repeat(event: KeyEvent) {
  if event.repeat and event.key is "Escape" | "Enter" | " " { event.prevent_default() }
}
