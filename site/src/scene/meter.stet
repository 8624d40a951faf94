// A bar that shows how done one side is, against the band that's wanted. It's 100 wide, and its
// right end is charcoal. The band below it runs from the side's palest strip to its darkest.
import ../rules/dish { Side }
import ../rules/food { Food }
import ../rules/verdict { doneness_span, mean_doneness, perfect_within }

pub view Meter(item: Food, side: Side) {
  live wanted = item.wanted_doneness(side)
  live low = across(@wanted - perfect_within)
  live done = across(mean_doneness(item, side))
  live span = doneness_span(item, side)
  live palest = across(@span.0)

  <g class="meter">
    <rect class="track" width="100" height="14" rx="3"/>
    <rect class="wanted" x={@low} width={across(@wanted + perfect_within) - @low} height="14"/>
    <rect class="done" y="4" width={@done} height="6"/>
    <rect class="span" x={@palest} y="14" width={across(@span.1) - @palest} height="9"/>
    <rect class="needle" x={@done - 2.0} y="-3" width="4" height="20" rx="2"/>
  </g>
}

fn across(doneness: Int) -> F64 { F64(doneness.clamp(0, 200)) / 2.0 }
