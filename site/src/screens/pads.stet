// Buttons for a thumb, which stand in for the keys on a touch screen.
import icons { Icon }
import ../controls
import ../rules/rider { Pedal }

pub view Pads() {
  // A touch here mustn't open a menu, or end in a click on a dialog that has opened under it.
  <div class="pads" on.contextmenu.prevent={} on.touchstart.prevent={}>
    <PedalPad pedal={:back}/>
    <PedalPad pedal={:forward}/>
    <button class="bounce" tabindex="-1" on.pointerdown={controls.bounce()}>"Bounce"</button>
  </div>
}

view PedalPad(pedal: Pedal) {
  <button
    id="pedal-{pedal.name}"
    class.held={controls.has_thumb_on(pedal)}
    aria-label="Pedal {pedal.name}"
    tabindex="-1"
    on.pointerdown={controls.thumb_down(event, pedal)}
    on.pointermove={controls.thumb_move(event)}
  >
    if pedal == :back {
      <Icon name={icons.chevrons_left}/>
    } else {
      <Icon name={icons.chevrons_right}/>
    }
  </button>
}
