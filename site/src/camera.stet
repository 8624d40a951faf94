// Which part of the world the window shows.
import ./rules/crossing { Crossing }
import ./rules/vector { Vector }

// However the window is shaped, it shows at least this much.
const least_width = 600.0
const least_height = 700.0

// `anchor` is where the wheel is in the picture while the rope is still, and `origin` is the point
// of the world at the picture's top left corner.
pub data Camera { size: Vector, anchor: Vector, origin: Vector }

// Follows the rider, and keeps the pan near `focus`, which is a share of the picture's width.
// The wheel is a little below the middle, but never further down than `lowest`.
pub fn Camera.following(trip: Crossing, window: Vector, focus: F64, lowest: F64? = none) -> Camera {
  size = window * max(least_width / window.x, least_height / window.y)
  level = size.y / 2.0 + 80.0
  anchor = Vector { x: max(size.x * focus - 200.0, 135.0), y: min(level, lowest else level) }
  wheel = Vector { x: trip.rider.x, y: trip.rope.sag(trip.rider.x) }
  Camera { size, anchor, origin: wheel - anchor }
}

// How far a point of the window is from the wheel. The point is given as shares of the window's
// width and height.
pub fn Camera.from_wheel(self, share: Vector) -> Vector {
  Vector { x: share.x * @size.x, y: share.y * @size.y } - @anchor
}
