// Helpers for page tests, which play by looking at the picture as a person would.
import test_tabs { BrowserTab, css, open_tab, role, wait }
import ./rules/vector { Vector }

pub fn start(act: Str = "Act 1: First Light") -> BrowserTab {
  tab = open_tab("/")
  tab.set_frame_rate(10)
  tab.click(act)
  tab.click("Take the order")
  tab
}

// The numbers in one of an element's transforms, such as "translate" or "rotate".
fn transform(tab: BrowserTab, selector: Str, name: Str) -> List<F64> {
  text = tab.attribute(css(selector), "transform") else panic("{selector} has no transform")
  (_, some(rest)) = text.cut_text("{name}(") else panic("{selector} has no {name}")
  rest.cut(')').0.split(' ').list().map(word => word.to_float() else panic("{word} isn't a number"))
}

pub fn place(tab: BrowserTab, selector: Str) -> Vector {
  numbers = transform(tab, selector, "translate")
  Vector { x: numbers[0], y: numbers[1] }
}

// The rider's lean, in degrees. They're drawn sitting 5.7 degrees further back.
pub fn lean(tab: BrowserTab) -> F64 { transform(tab, ".body", "rotate")[0] + 5.7 }

// Points this far from the wheel. In a window of 1280 by 800, the wheel is at 360, 430.
pub fn aim(tab: BrowserTab, x: F64, y: F64) {
  tab.point_at(role(:img, "The high wire"), 360.0 + x, 430.0 + y)
}

// Keeps the rider upright, with the pan at one height. Each step of a test in Chromium is slow, so
// the pointer moves only twice a second.
pub fn balance(tab: BrowserTab, time: Duration, height: F64 = -70.0) {
  for _ in 0..time.ms() / 500 {
    aim(tab, 215.0 - 2.6 * lean(tab), height)
    wait(500ms)
  }
}

// Pedals forward in balance. The rider covers 150 a second, and then coasts a little.
pub fn ride(tab: BrowserTab, time: Duration, height: F64 = -70.0) {
  tab.key_down("d")
  balance(tab, time, height: height)
  tab.key_up("d")
}
