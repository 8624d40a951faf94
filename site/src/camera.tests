import ./rules/act { Act }
import ./rules/arm
import ./rules/motion { pan_radius }

type Pixels = Int where 200 <= it <= 5000

test "the pan's whole reach is in the picture, in any window" (width: Pixels, height: Pixels) {
  window = Vector { x: F64(width), y: F64(height) }
  camera = Camera.following(Crossing(Act.first_light.course()), window, 0.5)
  top_left = camera.from_wheel(Vector {})
  bottom_right = camera.from_wheel(Vector { x: 1.0, y: 1.0 })
  expect top_left.x < -100.0 and top_left.y < arm.nearest.y - 150.0
  expect bottom_right.x > arm.farthest.x + pan_radius and bottom_right.y > arm.farthest.y + 150.0
  expect (camera.size.x / camera.size.y).is_near(window.x / window.y, 1e-9)
}
