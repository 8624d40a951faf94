// Which part of the world the window shows.
import ./rules/crossing { Crossing }
import ./rules/vector { Vector }

// However the window is shaped, it shows at least this much.
const least_width = 600.0
const least_height = 700.0

// What a crossing has to keep in sight, from the wheel: the gauge behind it and below it, the pan
// at its highest, and the food from a still pan at its highest and farthest.
const gauge_behind = 110.0
const gauge_below = 160.0
const pan_above = 268.0
const food_above = 430.0
const food_ahead = 585.0

// A window's shape settles where hud.css puts things.
// - `wide` has room for the pads behind the rider, and for the clock beyond any food.
// - `narrow` is laid out in the same way, without that room.
// - `squat` is upright, with the ticket below the clock, and the hint beside the pads.
// - `tall` has the hint below the ticket.
pub type Shape = wide | narrow | squat | tall

pub fn Shape.of(window: Vector) -> Shape {
  spare = window.x - window.y
  if spare >= 450.0 {
    :wide
  } else if spare > 0.0 {
    :narrow
  } else if spare > -260.0 {
    :squat
  } else {
    :tall
  }
}

// How many pixels in from the window's edges the picture may be covered. `bar` is the row of the
// clock and the buttons. `notes` reaches past the ticket and the hint, which make way for food.
data Margins { left: F64 = 0.0, bar: F64 = 0.0, notes: F64 = 0.0, bottom: F64 = 0.0 }

// These follow hud.css and pads.css, and sight.tests checks that they're enough.
fn Margins.of(window: Vector) -> Margins {
  least = min(window.x, window.y)
  bar = 48.0 + 0.02 * least
  match Shape.of(window) {
    :wide => Margins {}
    :narrow => Margins { left: 160.0, bar, bottom: max(64.0, 0.14 * least) }
    :squat => Margins { bar, notes: 160.0 + 0.08 * least, bottom: 145.0 }
    :tall => Margins { bar, notes: 225.0 + 0.08 * least, bottom: 145.0 }
  }
}

fn Margins.scale_to_fit(self, window: Vector) -> F64 {
  across = (window.x - @left) / (gauge_behind + food_ahead)
  under_bar = (window.y - @bar - @bottom) / (food_above + gauge_below)
  under_notes = (window.y - @notes - @bottom) / (pan_above + gauge_below)
  min(across, min(under_bar, under_notes))
}

// `anchor` is where the wheel is in the picture while the rope is still, and `origin` is the point
// of the world at the picture's top left corner. `scale` is the pixels in one of its units.
pub data Camera { size: Vector, anchor: Vector, origin: Vector, scale: F64 }

// The menu covers the left of a window that's on its side, so the understudy performs further
// right. It covers the bottom of an upright one, so there he performs just under the title.
pub fn Camera.behind_menu(trip: Crossing, window: Vector) -> Camera {
  scale = closest_scale(window)
  Vector { x, y } = usual_anchor(window / scale, if window.x > window.y { 0.7 } else { 0.5 })
  Camera.following(trip, window, scale, Vector { x, y: min(y, 545.0) })
}

// Draws back and moves over, just as far as it takes to keep the crossing inside the margins.
pub fn Camera.for_crossing(trip: Crossing, window: Vector) -> Camera {
  // In a window that's too small to support, the margins may leave no room at all.
  wanted = Margins.of(window)
  margins = if wanted.scale_to_fit(window) > closest_scale(window) / 2.0 {
    wanted
  } else {
    Margins {}
  }

  Margins { left, bar, notes, bottom } = margins
  scale = min(margins.scale_to_fit(window), closest_scale(window))

  size = window / scale
  usual = usual_anchor(size, 0.5)
  highest = max(bar / scale + food_above, notes / scale + pan_above)
  Camera.following(trip, window, scale, Vector {
    x: max(min(usual.x, size.x - food_ahead), left / scale + gauge_behind),
    y: min(max(usual.y, highest), size.y - bottom / scale - gauge_below),
  })
}

fn closest_scale(window: Vector) -> F64 { min(window.x / least_width, window.y / least_height) }

// The wheel is a little below the middle, with the pan near `focus`, which is a share of the width.
fn usual_anchor(size: Vector, focus: F64) -> Vector {
  Vector { x: max(size.x * focus - 200.0, 135.0), y: size.y / 2.0 + 80.0 }
}

fn Camera.following(trip: Crossing, window: Vector, scale: F64, anchor: Vector) -> Camera {
  wheel = Vector { x: trip.rider.x, y: trip.rope.sag(trip.rider.x) }
  Camera { size: window / scale, anchor, origin: wheel - anchor, scale }
}

// How far a point of the window is from the wheel. The point is given as shares of the window's
// width and height.
pub fn Camera.from_wheel(self, share: Vector) -> Vector {
  Vector { x: share.x * @size.x, y: share.y * @size.y } - @anchor
}

// Where a point of the world is in the window, in pixels.
pub fn Camera.in_window(self, point: Vector) -> Vector { (point - @origin) * @scale }
