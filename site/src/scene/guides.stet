// Chalk marks that help the player, drawn with the bottom of the wheel at the origin.
import ../rules/arm
import ../rules/crossing { Crossing }
import ../rules/rider { tipping_lean, worrying_lean }
import ../rules/vector { Vector }
import ./svg { pair, rotate, translate }

// The gauge is narrow enough for an upright phone, and hangs just below the pan's reach.
const gauge_radius = 130.0
const gauge_center = Vector { y: gauge_radius + 106.0 }

// The line marks where the pan would bring the rider upright.
pub view BalanceLine(trip: Crossing) {
  live steady = trip.rider.steadying_reach(trip.forces()).clamp(arm.nearest.x, arm.farthest.x)
  live top = arm.nearest.y - 26.0
  live line = "M 0 {@top} V {arm.farthest.y + 30.0}"

  <g
    class="balance-line"
    class.held={(@steady - trip.arm.reach.x).abs() < 24.0}
    transform={translate(Vector { x: @steady })}
  >
    <path class="dots shadow" d={@line}/>
    <path class="dots" d={@line}/>
    <path class="pointer" d="M -9 {@top - 16.0} h 18 l -9 13 Z"/>
  </g>
}

// A dial under the wheel, where the ticket and the hint leave room. The rider falls when the bead
// reaches either end.
pub view LeanGauge(lean: F64) {
  live scale = "{arc(-tipping_lean, tipping_lean)} M 0 {-gauge_radius - 9.0} v 18"

  <g
    class="lean-gauge"
    class.worrying={lean.abs() > worrying_lean}
    transform={translate(gauge_center)}
  >
    <path class="edge" d={@scale}/>
    <path class="safe" d={@scale}/>
    <path class="danger" d="{arc(-tipping_lean, -0.55)} {arc(0.55, tipping_lean)}"/>
    <circle cy={-gauge_radius} r="10" transform={rotate(lean)}/>
  </g>
}

fn arc(from: F64, to: F64) -> Text {
  "M {pair(on_gauge(from))} A {gauge_radius} {gauge_radius} 0 0 1 {pair(on_gauge(to))}"
}

fn on_gauge(lean: F64) -> Vector { Vector { x: lean.sin(), y: -lean.cos() } * gauge_radius }
