// What's shown over the stage during a crossing.
import icons { Icon }
import ../game
import ../rules/dish { Side, side_name }
import ../rules/food { Food }
import ../rules/hint { hint, tone, words }
import ../rules/verdict { mean_doneness }
import ../scene/face { Face }
import ../scene/meter { Meter }
import ./sound_switch { SoundSwitch }

pub view Hud() {
  live advice = hint(game.trip)

  <div class="hud">
    <ul class="ticket paper" aria-label="The order">
      for i, item in game.trip.foods key i { <TicketItem item={item}/> }
    </ul>
    <div class="corner">
      <Progress/>
      // The focus goes back to the game, or Space would press the switch again.
      <SoundSwitch on.toggle={Window.focus("game")}/>
      <button aria-label="Pause" on.click={game.pause()}><Icon name={icons.pause}/></button>
    </div>
    <p class="hint {tone(@advice).name}" role="status">{words(@advice)}</p>
  </div>
}

view TicketItem(item: Food) {
  <li class.dropped={item.is_dropped()}>
    <b>
      {item.dish.title} if item.is_dropped() { ", dropped" }
    </b>
    if game.turn is not none { <small class="wish">" {item.wish.title}"</small> }
    for side in Side.all {
      <svg
        class.down={item.is_in_pan() and item.side_down == side}
        viewBox="-62 -60 124 146"
        role="img"
        aria-label="{side_name(item.dish, side)}: {mean_doneness(item, side)}% done"
      >
        // While the second side is underneath, it's mirrored as in the pan, so that the end which
        // the hint calls left is on the left here too.
        <g
          transform={if side == :second and item.side_down == side { "scale(-1 1)" } else { none }}
        >
          <Face item={item} side={side}/>
        </g>
        <g transform="translate(-50 61)"><Meter item={item} side={side}/></g>
      </svg>
    }
  </li>
}

// A small map of the wire, with a dot for each torch, and the time that's left.
view Progress() {
  live length = game.trip.course.length
  live seconds_left = game.trip.course.patience - game.trip.seconds()

  <div class="progress paper">
    <svg viewBox="-6 -9 112 20" role="img" aria-label="The way across">
      <path d="M 0 9 V 0 H 100 V 9"/>
      for i, post in game.trip.course.posts key i {
        <circle class="flame" cx={100.0 * post.x / @length} cy="6" r="2.6"/>
      }
      <circle
        class="wheel"
        cx={(100.0 * game.trip.rider.x / @length).clamp(0.0, 100.0)}
        cy="-4"
        r="3.6"
      />
    </svg>
    <span class="clock" class.late={@seconds_left < 0}>
      if @seconds_left >= 0 { "Due in {@seconds_left} s" } else { "{-@seconds_left} s late" }
    </span>
  </div>
}
