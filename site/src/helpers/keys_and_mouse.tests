// Playing with the keys and the mouse, by looking at the picture as a person would.
import test_tabs { BrowserTab, css, role, wait }
import ../rules/vector { Vector }
import ./reading { place }

// Where the wheel is in the picture, in a window of 1280 by 800.
const usual_wheel = Vector { x: 360.0, y: 430.0 }

// Points this far from the wheel. In another window, pass `wheel: anchor(tab)`.
pub fn aim(tab: BrowserTab, x: F64, y: F64, wheel: Vector = usual_wheel) {
  tab.point_at(role(:img, "The high wire"), wheel.x + x, wheel.y + y)
}

// Follows the dotted line, with the pan at one height. Each step of a test in Chromium is slow, so
// the pointer moves only twice a second.
pub fn balance(tab: BrowserTab, time: Duration, height: F64 = -70.0) {
  for _ in 0..time.ms() / 500 {
    aim(tab, place(tab, ".balance-line").x, height)
    wait(500ms)
  }
}

// Pedals forward in balance. The rider covers 150 a second, and then coasts a little.
pub fn ride(tab: BrowserTab, time: Duration, height: F64 = -70.0) {
  tab.key_down("d")
  balance(tab, time, height: height)
  tab.key_up("d")
}

// Pedals until the crossing is over, and waits for the verdict.
pub fn ride_to_the_end(tab: BrowserTab, height: F64) {
  tab.key_down("d")
  while tab.count(css(".balance-line")) == 1 { balance(tab, 500ms, height: height) }
  tab.key_up("d")
  wait(1s)
}
