// Food on the stage: sliding in the pan, steaming, or turning in the air.
import math { pi }
import ../rules/cooking { is_overdone, is_sizzling }
import ../rules/crossing { Crossing }
import ../rules/dish { Side }
import ../rules/food { Food }
import ../rules/vector { Vector }
import ./face { Face }
import ./meter { Meter }
import ./svg { rotate, translate }

pub view Morsel(item: Food, trip: Crossing) {
  match item.place {
    :in_pan(slide) => {
      <g class="morsel in-pan" transform={translate(trip.pan() + Vector { x: slide.offset })}>
        <Slab item={item} side_down={item.side_down}/>
        <g transform="translate(-22 18) scale(0.44 0.62)">
          <Meter item={item} side={item.side_down}/>
        </g>
        if is_sizzling(trip, item) { <Steam is_smoke={is_overdone(item)}/> }
      </g>
    }
    :in_air(flight) => {
      tilt = (flight.turn() - flight.turn().round()) * pi
      side_down = if flight.is_upside_down() { item.side_down.other() } else { item.side_down }
      <g class="morsel in-air" transform="{translate(flight.position)} {rotate(tilt)}">
        <Slab item={item} side_down={side_down}/>
      </g>
    }
    :served | :dropped => {}
  }
}

// The underside shows as an edge below the top. Food that has turned over is mirrored, as its
// strips are.
pub view Slab(item: Food, side_down: Side) {
  live across = item.dish.width / 100.0 * (if side_down == :first { 1.0 } else { -1.0 })

  <g transform="translate(0 -2) scale({@across} 0.24)"><Face item={item} side={side_down}/></g>
  <g transform="translate(0 -6) scale({@across} 0.24)"><Face item={item} side={side_down}/></g>
  <g transform="translate(0 -11) scale({@across} 0.24)">
    <Face item={item} side={side_down.other()}/>
  </g>
}

view Steam(is_smoke: Bool) {
  <g class="steam" class.smoke={is_smoke}>
    for i in 0..3 {
      <path d="M {i * 16 - 16} -24 q -7 -8 0 -15 t 0 -15" style.animation-delay="{i * -370}ms"/>
    }
  </g>
}
