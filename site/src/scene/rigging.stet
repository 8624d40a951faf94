// The wire, with its flags and knots, and the tower at each end.
import ../rules/rope { Rope }
import ../rules/vector { Vector }
import ./svg { line_through, rotate, translate }

const flag_spacing = 40

pub view Wire(rope: Rope, wheel_x: F64, knots: List<F64>, wind: F64) {
  live path = line_through(bends(rope, wheel_x).map(x => point_at(rope, x, wheel_x)))
  live flag_count = rope.length.to_int_clamped() / flag_spacing

  for i in 1..@flag_count {
    point = point_at(rope, F64(i * flag_spacing), wheel_x)
    <path
      class="flag color-{i % 3}"
      transform="{translate(point)} {rotate(-2.0 * wind)}"
      d="M -7 0 h 14 l -7 17 Z"
    />
  }
  <path class="wire" d={@path}/>
  <path class="twist" d={@path}/>
  for i, x in knots key i {
    <g class="knot" transform={translate(point_at(rope, x, wheel_x))}>
      <path d="M -3 4 q -9 14 -6 26 M 3 4 q 8 10 7 22"/>
      <ellipse cx="-7" rx="5" ry="8"/>
      <ellipse cx="7" rx="5" ry="8"/>
      <ellipse rx="6" ry="11"/>
    </g>
  }
}

fn point_at(rope: Rope, x: F64, wheel_x: F64) -> Vector { Vector { x, y: rope.height(x, wheel_x) } }

// Where to measure the wire, from left to right. One place is under the wheel, where it's sharpest.
fn bends(rope: Rope, wheel_x: F64) -> List<F64> {
  steps = rope.length.to_int_clamped() / flag_spacing
  var places = List.filled_by(steps + 1, i => rope.length * F64(i) / F64(steps))
  wheel = wheel_x.clamp(0.0, rope.length)
  places.insert(places.partition_point(x => x < wheel), wheel)
  places
}

// A platform whose deck runs from `left` for `width`, level with the wire's ends.
pub view Tower(left: F64, width: Int) {
  live braces = List.filled_by(9, i => brace(width, 44 + i * 130)).join(" ")
  live scallops = " q 10 18 20 0".repeat(width / 20)

  <g transform="translate({left})">
    <path class="braces" d={@braces}/>
    <path class="legs" d="M 30 10 V 1300 M {width - 30} 10 V 1300"/>
    <path class="valance" d="M 0 10 v 24 {@scallops} v -24 Z"/>
    <path class="valance-stripes" d="M 0 22 h {width}"/>
    <rect class="deck" x="-4" width={width + 8} height="12" rx="3"/>
  </g>
}

fn brace(width: Int, top: Int) -> Text { "M 30 {top} l {width - 60} 130 H 30 l {width - 60} -130" }
