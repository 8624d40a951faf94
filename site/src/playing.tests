// Helpers for page tests, which play by looking at the picture as a person would.
import test_tabs { BrowserTab, css, open_tab, role, wait }
import ./rules/vector { Vector }
import ./scene/shade { Shade }

pub fn start(act: Str = "Act 1: First Light") -> BrowserTab {
  tab = open_tab("/")
  tab.set_frame_rate(10)
  tab.click(act)
  tab.click("Take the order")
  tab
}

// The numbers that an attribute passes to a function, such as "translate" or "rgb".
pub fn numbers(tab: BrowserTab, selector: Str, attribute: Str, name: Str) -> List<F64> {
  text = tab.attribute(css(selector), attribute) else panic("{selector} has no {attribute}")
  (_, some(rest)) = text.cut_text("{name}(") else panic("{selector} has no {name}")
  rest.cut(')').0.split(' ').list().map(word => word.to_float() else panic("{word} isn't a number"))
}

pub fn number(tab: BrowserTab, selector: Str, attribute: Str) -> F64 {
  tab.attribute(css(selector), attribute)?.to_float() else panic("{attribute} isn't a number")
}

// The color that one side is painted at the middle of each strip, from left to right. This finds
// the paint as a browser does, by following the surface's fill to the gradient with that id.
pub fn colors(tab: BrowserTab, within: Str, side: Str) -> List<Shade> {
  face = "{within} [data-side={side}]"
  fill = tab.attribute(css("{face} .surface"), "fill") else panic("{face} has no fill")
  id = fill.strip_prefix("url(#")?.strip_suffix(")") else panic("{fill} isn't a gradient")
  gradient = "[id='{id}']"
  expect tab.count(css(gradient)) == 1
  expect tab.attribute(css(gradient), "gradientUnits") == "userSpaceOnUse"

  // Any of these would turn or shift the paint.
  expect tab.count(css("{gradient}:is([y1], [y2], [gradientTransform])")) == 0
  expect tab.count(css("{face}[transform], {face} [transform]")) == 0

  (from, to) = (number(tab, gradient, "x1"), number(tab, gradient, "x2"))
  List.filled_by(9, strip => {
    // A face runs from -50 to 50.
    stop = "{gradient} stop:nth-child({strip + 1})"
    x = from + (to - from) * number(tab, stop, "offset")
    expect x.is_near(100.0 * (F64(strip) - 4.0) / 9.0, 0.01)
    parts = numbers(tab, stop, "stop-color", "rgb").map(part => part.to_int_clamped())
    Shade { red: parts[0], green: parts[1], blue: parts[2] }
  })
}

pub fn place(tab: BrowserTab, selector: Str) -> Vector {
  parts = numbers(tab, selector, "transform", "translate")
  Vector { x: parts[0], y: parts[1] }
}

// The rider's lean, in degrees. They're drawn sitting 5.7 degrees further back.
pub fn lean(tab: BrowserTab) -> F64 { numbers(tab, ".body", "transform", "rotate")[0] + 5.7 }

// Points this far from the wheel. In a window of 1280 by 800, the wheel is at 360, 430.
pub fn aim(tab: BrowserTab, x: F64, y: F64) {
  tab.point_at(role(:img, "The high wire"), 360.0 + x, 430.0 + y)
}

// Follows the dotted line, with the pan at one height. Each step of a test in Chromium is slow, so
// the pointer moves only twice a second.
pub fn balance(tab: BrowserTab, time: Duration, height: F64 = -70.0) {
  for _ in 0..time.ms() / 500 {
    aim(tab, place(tab, ".balance-line").x, height)
    wait(500ms)
  }
}

// Pedals forward in balance. The rider covers 150 a second, and then coasts a little.
pub fn ride(tab: BrowserTab, time: Duration, height: F64 = -70.0) {
  tab.key_down("d")
  balance(tab, time, height: height)
  tab.key_up("d")
}

// Pedals until the crossing is over, and waits for the verdict.
pub fn ride_to_the_end(tab: BrowserTab, height: F64) {
  tab.key_down("d")
  while tab.count(css(".balance-line")) == 1 { balance(tab, 500ms, height: height) }
  tab.key_up("d")
  wait(1s)
}
