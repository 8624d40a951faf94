// Playing on a touch screen. Finger 1 holds the pan, and finger 2 is the thumb on the pads.
import test_tabs { BoundingBox, BrowserTab, css, role, wait }
import ./reading { anchor, place }

// Puts a finger on the picture, 90 below where it's to hold the pan.
pub fn take_pan(tab: BrowserTab, x: F64, y: F64, finger: Int = 1) {
  wheel = anchor(tab)
  tab.finger_down(role(:img, "The high wire"), wheel.x + x, wheel.y + y + 90.0, finger: finger)
}

pub fn move_pan(tab: BrowserTab, x: F64, y: F64) {
  wheel = anchor(tab)
  tab.finger_move(role(:img, "The high wire"), wheel.x + x, wheel.y + y + 90.0)
}

// Follows the dotted line with finger 1, which is already down.
pub fn balance_by_finger(tab: BrowserTab, time: Duration, height: F64 = -70.0) {
  for _ in 0..time.ms() / 500 {
    move_pan(tab, place(tab, ".balance-line").x, height)
    wait(500ms)
  }
}

pub fn hold_pad(tab: BrowserTab, pad: Str, finger: Int = 2) {
  tab.finger_down(pad, 30.0, 30.0, finger: finger)
}

// Taps with a finger that no test keeps down, whichever others are.
pub fn tap_with_spare_finger(tab: BrowserTab, button: Str) {
  tab.finger_down(button, 20.0, 20.0, finger: 9)
  tab.finger_up(finger: 9)
}

// These two go by the window's pixels, whatever is there.
pub fn land_at(tab: BrowserTab, x: F64, y: F64, finger: Int) {
  (surface, box) = front_surface(tab)
  tab.finger_down(surface, x - box.x, y - box.y, finger: finger)
}

pub fn slide_to(tab: BrowserTab, x: F64, y: F64, finger: Int) {
  (surface, box) = front_surface(tab)
  tab.finger_move(surface, x - box.x, y - box.y, finger: finger)
}

// An open dialog has the whole window, through its backdrop.
fn front_surface(tab: BrowserTab) -> (Text, BoundingBox) {
  surface = css(if tab.count(css("dialog")) == 0 { "main" } else { "dialog" })
  (surface, tab.bounding_box(surface))
}
