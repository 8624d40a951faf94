// Reading back what the page shows.
import test_tabs { BrowserTab, css, role }
import ../rules/dish { Side }
import ../rules/vector { Vector }
import ../scene/shade { Shade }

// The numbers that an attribute passes to a function, such as "translate" or "rgb".
pub fn numbers(tab: BrowserTab, selector: Str, attribute: Str, name: Str) -> List<F64> {
  text = tab.attribute(css(selector), attribute) else panic("{selector} has no {attribute}")
  (_, some(rest)) = text.cut_text("{name}(") else panic("{selector} has no {name}")
  rest.cut(')').0.split(' ').list().map(word => word.to_float() else panic("{word} isn't a number"))
}

pub fn number(tab: BrowserTab, selector: Str, attribute: Str) -> F64 {
  tab.attribute(css(selector), attribute)?.to_float() else panic("{attribute} isn't a number")
}

pub fn place(tab: BrowserTab, selector: Str) -> Vector {
  parts = numbers(tab, selector, "transform", "translate")
  Vector { x: parts[0], y: parts[1] }
}

// The rider's lean, in degrees. They're drawn sitting 5.7 degrees further back.
pub fn lean(tab: BrowserTab) -> F64 { numbers(tab, ".body", "transform", "rotate")[0] + 5.7 }

// Where the wheel is in the picture while the rope is still. The gauge hangs from there.
pub fn anchor(tab: BrowserTab) -> Vector { place(tab, "g:has(> .lean-gauge)") }

// How far the pan is from the wheel.
pub fn reach(tab: BrowserTab) -> Vector { place(tab, ".pan") - place(tab, ".rider") }

// The color that one side is painted at the middle of each strip, from left to right. This finds
// the paint as a browser does, by following the surface's fill to the gradient with that id.
pub fn colors(tab: BrowserTab, within: Str, side: Str) -> List<Shade> {
  face = "{within} [data-side={side}]"
  fill = tab.attribute(css("{face} .surface"), "fill") else panic("{face} has no fill")
  id = fill.strip_prefix("url(#")?.strip_suffix(")") else panic("{fill} isn't a gradient")
  gradient = "[id='{id}']"
  expect tab.count(css(gradient)) == 1
  expect tab.attribute(css(gradient), "gradientUnits") == "userSpaceOnUse"

  // Any of these would turn or shift the paint.
  expect tab.count(css("{gradient}:is([y1], [y2], [gradientTransform])")) == 0
  expect tab.count(css("{face}[transform], {face} [transform]")) == 0

  (from, to) = (number(tab, gradient, "x1"), number(tab, gradient, "x2"))
  List.filled_by(9, strip => {
    // A face runs from -50 to 50.
    stop = "{gradient} stop:nth-child({strip + 1})"
    x = from + (to - from) * number(tab, stop, "offset")
    expect x.is_near(100.0 * (F64(strip) - 4.0) / 9.0, 0.01)
    parts = numbers(tab, stop, "stop-color", "rgb").map(part => part.to_int_clamped())
    Shade { red: parts[0], green: parts[1], blue: parts[2] }
  })
}

// Where an item's side is in the receipt. Rows and items count from 1.
pub fn side_in_receipt(row: Int, item: Int, side: Side) -> Text {
  "tbody tr:nth-child({row}) li:nth-child({item}) figure:nth-child({Int(side) + 1})"
}

// The card's count of guests, its takings and its complaints.
pub fn standing(tab: BrowserTab) -> List<Text> {
  tab.texts(css(".guest-card hgroup p, .guest-card dl div:not(:first-child)"))
}

// The menu's highest takings, its counts and the chosen act's best score, where it has them.
pub fn tally(tab: BrowserTab) -> List<Text> { tab.texts(css(".tally > *, .record")) }

// The rider has to be on the near platform, with the game on and nothing in front of it.
pub fn expect_at_the_start(tab: BrowserTab) {
  expect place(tab, ".rider").x == -50.0
  expect tab.texts(role(:status)) == ["Hold the pan on the dotted line, and pedal forward."]
  expect tab.count(css("dialog, .countdown")) == 0
}
