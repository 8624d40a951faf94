// A browser makes no click of a tap while another finger is down, and one usually is. So the page
// clicks its own buttons for every tap, in the browser's place.
import browser

// A browser gives a button any touch that misses it by up to about this many pixels.
const near_miss = 16.0

// A point that's this far inside a button is clear of its round corners.
const corner = 4.0

// A touch that the browser has taken, to scroll or zoom, still ends like any other. Only its
// pointer tells them apart.
var is_taken_by_browser = false

pub fn listen() {
  document.on_pointercancel(_ => @is_taken_by_browser = true)
  document.on_pointerup(_ => @is_taken_by_browser = false)
  document.on_touchend(event => {
    if @is_taken_by_browser { return }
    button = button_around(event.target?.as<Element>()) else return

    // The browser's own click would be a second one, on whatever is under the finger by then.
    if event.cancelable { event.prevent_default() }
    if event.changed_touches.any(touch => is_tap_on(button, touch)) { click(button) }
  })
}

// A touch's target is what it came down on. It has to end by a part of that which isn't covered.
fn is_tap_on(button: HTMLButtonElement, touch: Touch) -> Bool {
  box = button.get_bounding_client_rect()
  x = min(max(touch.client_x, box.left + corner), box.right - corner)
  y = min(max(touch.client_y, box.top + corner), box.bottom - corner)
  button_around(touch.target.as<Element>()) == button
    and (x - touch.client_x).hypot(y - touch.client_y) <= corner + near_miss
    and button_around(document.element_from_point(x, y)) == button
}

fn button_around(element: Element?) -> HTMLButtonElement? { (try element).closest("button") }

// A click has to be awaited, and a listener can't wait, so this is an action. It overlaps so that
// no tap is skipped or held back for another, as when two fingers lift together.
action click(button: HTMLButtonElement) {
  overlap if running

  await button.click()
}
