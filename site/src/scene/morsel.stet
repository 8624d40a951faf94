// Food on the stage: sliding in the pan, steaming, or turning in the air.
import math { pi }
import ../rules/dish { Side }
import ../rules/food { Food }
import ../rules/torch { Torch, heat_at }
import ../rules/vector { Vector }
import ../rules/verdict { mean_doneness }
import ./face { Face }
import ./svg { rotate, translate }

// Food starts to smoke at this doneness.
const smoke_point = 125

pub view Morsel(item: Food, pan: Vector, torches: List<Torch>) {
  match item.place {
    :in_pan(slide) => {
      at = pan + Vector { x: slide.offset }
      <g class="morsel in-pan" transform={translate(at)}>
        <Slab item={item} side_down={item.side_down}/>
        if heat_at(torches, at) > 8 {
          <Steam is_smoke={mean_doneness(item, item.side_down) >= smoke_point}/>
        }
      </g>
    }
    :in_air(flight) => {
      tilt = (flight.turn - flight.turn.round()) * pi
      <g class="morsel in-air" transform="{translate(flight.position)} {rotate(tilt)}">
        <Slab
          item={item}
          side_down={if flight.is_upside_down() { item.side_down.other() } else { item.side_down }}
        />
      </g>
    }
    :served | :dropped => {}
  }
}

// The underside shows as an edge below the top. Food that has turned over is mirrored, as its
// strips are.
view Slab(item: Food, side_down: Side) {
  live across = item.dish.width / 100.0 * (if side_down == :first { 1.0 } else { -1.0 })

  <g transform="translate(0 -2) scale({@across} 0.24)"><Face item={item} side={side_down}/></g>
  <g transform="translate(0 -6) scale({@across} 0.24)"><Face item={item} side={side_down}/></g>
  <g transform="translate(0 -11) scale({@across} 0.24)">
    <Face item={item} side={side_down.other()}/>
  </g>
}

view Steam(is_smoke: Bool) {
  <g class="steam" class.smoke={is_smoke}>
    for i in 0..3 {
      <path d="M {i * 16 - 16} -24 q -7 -8 0 -15 t 0 -15" style.animation-delay="{i * -370}ms"/>
    }
  </g>
}
