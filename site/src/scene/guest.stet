// The breakfast table on the far platform, drawn with the foot of its leg at the origin.
import ../rules/food { Food }
import ../rules/guests { Outfit }
import ./morsel { Slab }

pub view BreakfastTable(outfit: Outfit, served: List<Food>) {
  <g class="guest {outfit.name}">
    <g transform="translate(84)"><Guest outfit={outfit} is_served={not served.is_empty()}/></g>
    <path class="wood" d="M -20 0 h 40 l -16 -8 v -60 h -8 v 60 Z"/>
    <path
      class="white"
      d="M -52 -82 h 104 l 4 30 q -14 8 -28 0 q -14 8 -28 0 q -14 8 -28 0 q -14 8 -28 0 Z"
    />
    <path class="trim" d="M -53 -64 h 106"/>
    <ellipse class="white" cx="-6" cy="-85" rx="40" ry="7"/>
  </g>
  for i, item in served key i {
    <g class="on-table" transform="translate(-6 {-86 - 10 * i})">
      <Slab item={item} side_down={item.side_down}/>
    </g>
  }
}

// A guest's head and shoulders.
pub view Portrait(outfit: Outfit) {
  <svg class="guest {outfit.name}" viewBox="-60 -206 116 116" aria-hidden="true">
    <Guest outfit={outfit} is_served={false}/>
  </svg>
}

// The guest faces left, and waves a fork once breakfast has come.
view Guest(outfit: Outfit, is_served: Bool) {
  <path class="chair" d="M -16 0 v -44 M 30 0 v -120 M -18 -44 h 48"/>
  <path class="trousers" d="M 6 -54 h -36 v 48 h -12"/>
  <path class="coat" d="M -18 -48 q -12 -44 6 -72 h 24 q 18 30 12 72 Z"/>
  <path class="white" d="M -14 -119 h 16 l -16 30 q -8 -16 0 -30 Z"/>
  <circle class="skin" cx="-2" cy="-139" r="20"/>
  if outfit == :peaked_cap {
    <path class="white" d="M -21 -133 q 14 8 26 -8 q 8 22 -20 30 q -10 -8 -6 -22 Z"/>
  }
  <ellipse class="skin" cx="-23" cy="-138" rx="5" ry="4.5"/>
  <circle class="ink" cx="-11" cy="-144" r="1.2"/>
  <path d={if is_served { "M -16 -129 q 6 5 11 -2" } else { "M -16 -128 h 8" }}/>
  <Hat outfit={outfit}/>
  <g class="forearm" class.waving={is_served}>
    <path class="fork" d="M -36 -96 v -26 m -5 -10 v 10 h 10 v -10 m -5 0 v 10"/>
    <path class="coat" d="M 10 -110 q 4 22 -10 24 l -34 -4 v -12 l 26 2 q 4 -18 18 -10 Z"/>
    <circle class="skin" cx="-36" cy="-97" r="6.5"/>
  </g>
}

view Hat(outfit: Outfit) {
  match outfit {
    :flat_cap => <path class="coat" d="M -32 -151 l 12 -4 q 6 -14 26 -10 q 16 4 13 16 Z"/>
    :white_cap => {
      <path class="wood" d="M -18 -153 q 30 -14 37 10 a 9 9 0 1 1 -5 14 q -8 -20 -32 -24 Z"/>
      <path class="white" d="M -17 -155 l -3 -17 q 18 -7 36 1 l -3 17 q -15 -6 -30 -1 Z"/>
      <path class="trim" d="M -7 -166 h 10 m -5 -5 v 10"/>
    }
    :stovepipe => <path
      class="coat"
      d="M -29 -152 h 54 l -10 -5 l 8 -30 l -16 3 l -20 -6 l -5 33 Z"
    />
    :peaked_cap => {
      <path class="white" d="M -20 -158 l -5 -11 q 24 -9 48 2 l -6 9 Z"/>
      <path class="ink" d="M -32 -150 l 12 -8 h 37 v 6 Z"/>
    }
    :top_hat => {
      <path class="ink" d="M -30 -152 h 56 l -11 -5 l 4 -42 h -42 l 4 42 Z"/>
      <path class="trim" d="M -19 -163 h 34"/>
    }
  }
}
