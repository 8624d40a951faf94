// The frying pan, drawn with the middle of its floor at the origin. It's seen from a little above,
// and its near wall is low, so that the food shows.
import ../rules/motion { pan_radius }
import ../rules/torch { Torch, heat_at }
import ../rules/vector { Vector }

const glow_stops = 13

// The iron glows wherever there's heat under it. `at` is where the pan is in the world.
pub view FryingPan(at: Vector, torches: List<Torch>) {
  live rim = pan_radius + 11.0
  live wall =
    "M {-@rim} -8 L {-pan_radius} 10 A {pan_radius} 17 0 0 0 {pan_radius} 10 L {@rim} -8 Z"

  <linearGradient id="glow" gradientUnits="userSpaceOnUse" x1={-@rim} x2={@rim}>
    for i in 0..glow_stops {
      share = F64(i) / F64(glow_stops - 1)
      heat = heat_at(torches, at + Vector { x: @rim * (2.0 * share - 1.0) })
      <stop offset={share} stop-color="#ff6a2a" stop-opacity={min(F64(heat) / 70.0, 1.0)}/>
    }
  </linearGradient>
  <path class="iron" d={@wall}/>
  <path fill="url(#glow)" d={@wall}/>
  <ellipse class="rim" cy="-8" rx={@rim} ry="22"/>
  <ellipse class="floor" cy="-3" rx={pan_radius} ry="15"/>
  <ellipse fill="url(#glow)" opacity="0.35" cy="-3" rx={pan_radius} ry="15"/>
}
