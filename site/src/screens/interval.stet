// Pausing, and coming back from a pause.
import widgets/dialog { Dialog }
import ../game
import ../keyboard
import ../rules/vector { Vector }

pub view PauseDialog() {
  <Dialog
    class="interval paper"
    aria-label="Paused"
    on.close={game.resume()}
    on.keydown={keyboard.in_dialog(event)}
  >
    <h2>"Interval"</h2>
    <p>"Nothing cooks, and nobody falls. When you go on, put the pointer back on the pan."</p>
    <div class="choices">
      <button class="primary" autofocus on.click={game.resume()}>"Go on"</button>
      if game.can_start_again {
        <button on.click={game.start_again()}>"Start again"</button>
      }
      <button on.click={game.give_up()}>"Give up"</button>
    </div>
    <small>
      "Giving up drops the order" if game.is_in_shift { ", and is a complaint." } else { "." }
    </small>
  </Dialog>
}

// The count stands behind the rider's back, where no pan or food goes.
pub view Countdown() {
  live scale = game.camera.scale
  live place = (game.camera.anchor + Vector { x: -105.0, y: -215.0 }) * @scale

  if game.countdown is some(count) {
    <p
      class="countdown"
      role="timer"
      style.left="{@place.x}px"
      style.top="{@place.y}px"
      style.font-size="{110.0 * @scale}px"
    >
      {count}
    </p>
  }
}
