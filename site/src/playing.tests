// Helpers for page tests, which play by looking at the picture as a person would.
import test_tabs { BrowserTab, css, open_tab, role, wait }
import ./rules/vector { Vector }

pub fn start(act: Str = "Act 1: First Light") -> BrowserTab {
  tab = open_tab("/")
  tab.set_frame_rate(20)
  tab.click(act)
  tab.click("Take the order")
  tab
}

// The numbers in one of an element's transforms, such as "translate" or "rotate".
fn transform(tab: BrowserTab, selector: Str, name: Str) -> List<F64> {
  text = tab.attribute(css(selector), "transform") else panic("{selector} has no transform")
  (_, some(rest)) = text.cut_text("{name}(") else panic("{selector} has no {name}")
  rest.cut(')').0.split(' ').list().map(word => word.to_float() else panic("{word} isn't a number"))
}

pub fn place(tab: BrowserTab, selector: Str) -> Vector {
  numbers = transform(tab, selector, "translate")
  Vector { x: numbers[0], y: numbers[1] }
}

// The rider's lean, in degrees. They're drawn sitting 5.7 degrees further back.
pub fn lean(tab: BrowserTab) -> F64 { transform(tab, ".body", "rotate")[0] + 5.7 }

// Points this far from the wheel. In a window of 1280 by 800, the wheel is at 360, 430.
pub fn aim(tab: BrowserTab, x: F64, y: F64) {
  tab.point_at(role(:img, "The high wire"), 360.0 + x, 430.0 + y)
}

// Keeps the rider upright for this many tenths of a second, with the pan at one height.
pub fn balance(tab: BrowserTab, tenths: Int, height: F64 = -70.0) {
  for _ in 0..tenths {
    aim(tab, 215.0 - 3.0 * lean(tab), height)
    wait(100ms)
  }
}

// Pedals forward, in balance, until the wheel has passed x.
pub fn ride_to(tab: BrowserTab, x: F64, height: F64 = -70.0) {
  tab.key_down("d")
  for _ in 0..300 {
    if place(tab, ".rider").x >= x { break }
    balance(tab, 1, height: height)
  }

  tab.key_up("d")
  expect place(tab, ".rider").x >= x
}
