// One side of a piece of food, seen from above. It's 100 across, with its middle at the origin. The
// pan, the ticket and the plate all draw food with this, so they can't disagree.
import ../rules/dish { Dish, Side }
import ../rules/food { Food, strip_count }
import ./shade { shade }

pub table outline(dish: Dish) -> Str {
  :pancake => "M -50 0 C -51 -29 -27 -49 1 -48 C 29 -49 51 -27 50 1 C 50 28 28 49 -1 48 C -28 49 -49 27 -50 0 Z"
  :egg     => "M -50 2 C -52 -18 -36 -24 -28 -36 C -16 -52 6 -44 18 -42 C 42 -40 42 -22 48 -8 C 55 12 40 22 34 32 C 22 52 0 42 -14 44 C -38 46 -48 22 -50 2 Z"
  :bacon   => "M -50 -18 q 12 -13 25 -3 t 25 0 t 25 0 t 25 -3 v 42 q -12 13 -25 3 t -25 0 t -25 0 t -25 3 Z"
  :toast   => "M -42 -14 C -60 -26 -48 -48 -22 -48 H 22 C 48 -48 60 -26 42 -14 L 45 40 q 0 8 -8 8 H -37 q -8 0 -8 -8 Z"
}

pub view Face(item: Food, side: Side) {
  // A gradient is found by an id, which no other face on the page may share.
  var id = Random.below(1 << 50)

  <g class="face {item.dish.name}" data-side={side.name}>
    <linearGradient id="browning-{@id}" gradientUnits="userSpaceOnUse" x1="-50" x2="50">
      for strip in 0..strip_count {
        color = shade(item.dish, item.doneness(side, strip))
        <stop
          offset={(F64(strip) + 0.5) / F64(strip_count)}
          stop-color="rgb({color.red} {color.green} {color.blue})"
        />
      }
    </linearGradient>
    <path class="surface" d={outline(item.dish)} fill="url(#browning-{@id})"/>
    <Markings dish={item.dish} side={side}/>
  </g>
}

// These are faint or small, so that the browning shows through.
view Markings(dish: Dish, side: Side) {
  match dish {
    :pancake => {
      <circle class="ring" r="39"/>
      <Bubbles/>
    }
    :egg if side == :second => {
      <circle class="yolk" cx="2" cy="-2" r="20"/>
      <path class="shine" d="M -9 -6 q 2 -8 10 -9"/>
    }
    :egg | :toast => <Bubbles/>
    :bacon => <path
      class="fat"
      d="M -48 -6 q 11 -11 23 -2 t 25 0 t 25 0 t 23 -3 M -48 11 q 11 -11 23 -2 t 25 0 t 25 0 t 23 -3"
    />
  }
}

view Bubbles() {
  <path
    class="bubbles"
    d="M -22 -18 h 1 M 6 -27 h 0.1 M 24 -10 h 1 M -4 -4 h 0.1 M -27 9 h 0.1 M 13 12 h 1 M -9 24 h 1 M 22 24 h 0.1"
  />
}
