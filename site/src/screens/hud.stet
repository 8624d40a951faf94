// What's shown over the stage during a crossing.
import icons { Icon }
import page { Rect }
import ../game
import ../rules/dish { Side, side_name }
import ../rules/food { Food }
import ../rules/hint { hint, tone, words }
import ../rules/vector { Vector }
import ../rules/verdict { mean_doneness }
import ../scene/face { Face }
import ../scene/meter { Meter }
import ./sound_switch { SoundSwitch }

// The parts that make way for food in the air, by their classes.
type Part = ticket | hint | progress

// They do that once its middle is this near, in the picture's units.
const elbow_room = 45.0

pub view Hud() {
  live advice = hint(game.trip)
  live flying = game.trip.foods.filter_map(room_for)

  // A part stays aside until all the food is down, so that it doesn't blink.
  var aside = Set<Part>()

  task make_way {
    restart on @flying

    if @flying.is_empty() { @aside.clear() }
    for room in @flying {
      for part in Part.all {
        if page.rect(".hud .{part.name}") is some(box) and box.overlaps(room) { @aside.add(part) }
      }
    }
  }

  <div class="hud {game.shape.name}">
    <ul class="ticket paper" class.aside={@aside.has(:ticket)} aria-label="The order">
      for i, item in game.trip.foods key i { <TicketItem item={item}/> }
    </ul>
    <div class="corner">
      <Progress is_aside={@aside.has(:progress)}/>
      <TimeLeft/>
      // The focus goes back to the game, or Space would press the switch again.
      <SoundSwitch on.toggle={Window.focus("game")}/>
      <button aria-label="Pause" on.click={game.pause()}><Icon name={icons.pause}/></button>
    </div>
    <p class="hint {tone(@advice).name}" class.aside={@aside.has(:hint)} role="status">
      {words(@advice)}
    </p>
  </div>
}

// The part of the window that an item needs to itself, if it's in the air.
fn room_for(item: Food) -> Rect? {
  :in_air(flight) = item.place else return none
  Vector { x, y } = game.camera.in_window(flight.position)
  room = elbow_room * game.camera.scale
  Rect { x: x - room, y: y - room, width: 2.0 * room, height: 2.0 * room }
}

view TicketItem(item: Food) {
  <li class.dropped={item.is_dropped()}>
    <b>
      {item.dish.title} if item.is_dropped() { ", dropped" }
    </b>
    if game.is_in_shift { <small class="wish">" {item.wish.title}"</small> }
    for side in Side.all {
      <svg
        class.down={item.is_in_pan() and item.side_down == side}
        viewBox="-62 -60 124 146"
        role="img"
        aria-label="{side_name(item.dish, side)}: {mean_doneness(item, side)}% done"
      >
        // While the second side is underneath, it's mirrored as in the pan, so that the end which
        // the hint calls left is on the left here too.
        <g
          transform={if side == :second and item.side_down == side { "scale(-1 1)" } else { none }}
        >
          <Face item={item} side={side}/>
        </g>
        <g transform="translate(-50 61)"><Meter item={item} side={side}/></g>
      </svg>
    }
  </li>
}

// A small map of the wire, with a dot for each torch.
view Progress(is_aside: Bool) {
  live length = game.trip.course.length

  <div class="progress paper" class.aside={is_aside}>
    <svg viewBox="-6 -9 112 20" role="img" aria-label="The way across">
      <path d="M 0 9 V 0 H 100 V 9"/>
      for i, post in game.trip.course.posts key i {
        <circle class="flame" cx={100.0 * post.x / @length} cy="6" r="2.6"/>
      }
      <circle
        class="wheel"
        cx={(100.0 * game.trip.rider.x / @length).clamp(0.0, 100.0)}
        cy="-4"
        r="3.6"
      />
    </svg>
  </div>
}

view TimeLeft() {
  live seconds_left = game.trip.course.patience - game.trip.seconds()

  <span class="clock paper" class.late={@seconds_left < 0}>
    if @seconds_left >= 0 { "Due in {@seconds_left} s" } else { "{-@seconds_left} s late" }
  </span>
}
