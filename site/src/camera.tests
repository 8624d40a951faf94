import ./rules/act { Act }
import ./rules/arm
import ./rules/dish { Dish }
import ./rules/food { Food }
import ./rules/motion { Pan, pan_radius }
import ./rules/rope { Rope }

type Pixels = Int where 200 <= it <= 5000

test "the pan's whole reach is in the picture, in any window" (width: Pixels, height: Pixels) {
  window = Vector { x: F64(width), y: F64(height) }
  camera = Camera.for_crossing(Crossing(Act.first_light.course()), window)
  top_left = camera.from_wheel(Vector {})
  bottom_right = camera.from_wheel(Vector { x: 1.0, y: 1.0 })
  expect top_left.x < -100.0 and top_left.y < arm.nearest.y - 150.0
  expect bottom_right.x > arm.farthest.x + pan_radius and bottom_right.y > arm.farthest.y + 150.0
  expect (camera.size.x / camera.size.y).is_near(window.x / window.y, 1e-9)
}

// The hardest throw that bouncing gives, at any rhythm.
fn hardest_throw() -> F64 {
  var hardest = 0.0
  for gap in 100..200 {
    var rope = Rope(2000.0)
    for tick in 0..5 * gap {
      if tick % gap == 0 { rope.push(1.0) }
      hardest = max(hardest, rope.swing(1000.0) else 0.0)
    }
  }

  hardest
}

// Each place that food goes, from the wheel, until it's back down at the pan. It's thrown as hard
// as it can be, from either rim at each corner of the pan's reach, in the worst gusts.
fn wildest_flights() -> List<Vector> {
  strength = hardest_throw()
  gust = Act.all.map(act => act.course().gusts).max() else panic("there are acts")
  room = pan_radius - Dish.bacon.width / 2.0
  var places = List<Vector>()
  for x in [arm.nearest.x, arm.farthest.x] {
    for y in [arm.nearest.y, arm.farthest.y] {
      for way in [-1.0, 1.0] {
        var food = Food(:bacon, way * room)
        motion.toss(edit food, Pan { from: Vector { x, y }, to: Vector { x, y } }, strength)
        :in_air(thrown) = food.place else panic("it was thrown")
        var flight = copy thrown
        while flight.position.y <= y {
          places.push(flight.position)
          flight = motion.flown(flight, way * gust)
        }
      }
    }
  }

  places
}

const flights = wildest_flights()

type Width = Int where 360 <= it <= 1920
type Height = Int where 320 <= it <= 1080

test "a bounce from a still pan stays in the picture, in any supported window" (
  width: Width,
  height: Height,
) {
  if width < 568 and height < 550 { return }
  window = Vector { x: F64(width), y: F64(height) }
  camera = Camera.for_crossing(Crossing(Act.first_light.course()), window)
  for place in flights {
    Vector { x, y } = camera.anchor + place
    expect 10.0 < x < camera.size.x - 10.0 and 20.0 < y < camera.size.y

    // The clock and the buttons take up 215 by 47 pixels, and never make way.
    padding = (0.02 * min(window.x, window.y)).clamp(8.0, 16.0)
    expect y * camera.scale > padding + 47.0 or x * camera.scale < window.x - padding - 215.0
  }
}
