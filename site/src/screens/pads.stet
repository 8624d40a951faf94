// Buttons for a thumb, which stand in for the keys on a touch screen.
import icons { Icon }
import ../controls
import ../rules/rider { Pedal }

pub view Pads() {
  <div class="pads" on.contextmenu.prevent={}>
    <PedalPad pedal={:back}/>
    <PedalPad pedal={:forward}/>
    <button class="bounce" tabindex="-1" on.pointerdown={controls.bounce()}>"Bounce"</button>
  </div>
}

view PedalPad(pedal: Pedal) {
  <button
    aria-label="Pedal {pedal.name}"
    tabindex="-1"
    on.pointerdown={controls.hold(pedal.name, pedal)}
    on.pointerup={controls.release(pedal.name)}
    on.pointercancel={controls.release(pedal.name)}
    on.pointerleave={controls.release(pedal.name)}
  >
    if pedal == :back {
      <Icon name={icons.chevrons_left}/>
    } else {
      <Icon name={icons.chevrons_right}/>
    }
  </button>
}
