// A browser makes no click of a tap while another finger is down, and one usually is. So the page
// clicks its own buttons for every tap, in the browser's place.
import browser

// A touch that the browser has taken, to scroll or zoom, still ends like any other. Only its
// pointer tells them apart.
var is_taken_by_browser = false

pub fn listen() {
  document.on_pointercancel(_ => @is_taken_by_browser = true)
  document.on_pointerup(_ => @is_taken_by_browser = false)
  document.on_touchend(event => {
    if @is_taken_by_browser { return }
    button = button_around(event.target?.as<Element>()) else return

    // The browser's own click would be a second one, on whatever is under the finger by then.
    if event.cancelable { event.prevent_default() }
    if event.changed_touches.any(touch => is_tap_on(button, touch)) { click(button) }
  })
}

// A touch's target is where it came down.
fn is_tap_on(button: HTMLButtonElement, touch: Touch) -> Bool {
  button_around(touch.target.as<Element>()) == button
    and button_around(document.element_from_point(touch.client_x, touch.client_y)) == button
}

fn button_around(element: Element?) -> HTMLButtonElement? { (try element).closest("button") }

action click(button: HTMLButtonElement) {
  overlap if running

  await button.click()
}
