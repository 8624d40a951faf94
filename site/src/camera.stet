// Which part of the world the window shows.
import ./layout { Margins }
import ./rules/crossing { Crossing }
import ./rules/vector { Vector }

// However the window is shaped, it shows at least this much.
const least_width = 600.0
const least_height = 700.0

// What a crossing has to keep in sight, from the wheel: the gauge behind it and below it, the pan
// at its highest, and the food from a still pan at its highest and farthest.
const gauge_behind = 110.0
const gauge_below = 160.0
const pan_above = 268.0
const food_above = 430.0
const food_ahead = 585.0

// `anchor` is where the wheel is in the picture while the rope is still, and `origin` is the point
// of the world at the picture's top left corner. `scale` is the pixels in one of its units.
pub data Camera { size: Vector, anchor: Vector, origin: Vector, scale: F64 }

// The menu covers the left of a window that's on its side, so the understudy performs further
// right. It covers the bottom of an upright one, so there he performs just under the title.
pub fn Camera.behind_menu(trip: Crossing, window: Vector) -> Camera {
  scale = closest_scale(window)
  Vector { x, y } = usual_anchor(window / scale, if window.x > window.y { 0.7 } else { 0.5 })
  Camera.following(trip, window, scale, Vector { x, y: min(y, 545.0) })
}

// Draws back and moves over, just as far as it takes to keep the crossing inside the margins.
pub fn Camera.for_crossing(trip: Crossing, window: Vector) -> Camera {
  margins = margins_to_keep(window)
  Margins { left, bar, notes, bottom } = margins
  scale = min(scale_to_fit(window, margins), closest_scale(window))
  size = window / scale
  usual = usual_anchor(size, 0.5)
  highest = max(bar / scale + food_above, notes / scale + pan_above)
  Camera.following(trip, window, scale, Vector {
    x: max(min(usual.x, size.x - food_ahead), left / scale + gauge_behind),
    y: min(max(usual.y, highest), size.y - bottom / scale - gauge_below),
  })
}

// In a window that's too small to support, the margins may leave little room or none. Sooner than
// shrink to half its size, the picture then goes behind them.
fn margins_to_keep(window: Vector) -> Margins {
  margins = Margins.of(window)
  if scale_to_fit(window, margins) > closest_scale(window) / 2.0 { margins } else { Margins {} }
}

fn scale_to_fit(window: Vector, margins: Margins) -> F64 {
  Margins { left, bar, notes, bottom } = margins
  across = (window.x - left) / (gauge_behind + food_ahead)
  under_bar = (window.y - bar - bottom) / (food_above + gauge_below)
  under_notes = (window.y - notes - bottom) / (pan_above + gauge_below)
  min(across, min(under_bar, under_notes))
}

fn closest_scale(window: Vector) -> F64 { min(window.x / least_width, window.y / least_height) }

// The wheel is a little below the middle, with the pan near `focus`, which is a share of the width.
fn usual_anchor(size: Vector, focus: F64) -> Vector {
  Vector { x: max(size.x * focus - 200.0, 135.0), y: size.y / 2.0 + 80.0 }
}

fn Camera.following(trip: Crossing, window: Vector, scale: F64, anchor: Vector) -> Camera {
  wheel = Vector { x: trip.rider.x, y: trip.rope.sag(trip.rider.x) }
  Camera { size: window / scale, anchor, origin: wheel - anchor, scale }
}

// How far a point of the window is from the wheel. The point is given as shares of the window's
// width and height.
pub fn Camera.from_wheel(self, share: Vector) -> Vector {
  Vector { x: share.x * @size.x, y: share.y * @size.y } - @anchor
}

// Where a point of the world is in the window, in pixels.
pub fn Camera.in_window(self, point: Vector) -> Vector { (point - @origin) * @scale }
