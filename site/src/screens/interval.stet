// Pausing, and coming back from a pause.
import widgets/dialog { Dialog }
import ../controls
import ../game

pub view PauseDialog() {
  <Dialog
    class="interval paper"
    aria-label="Paused"
    on.close={game.resume()}
    on.keydown={
      controls.note_press(event)
      controls.ignore_repeat(event)
      game.start_again_on_r(event)
    }
  >
    <h2>"Interval"</h2>
    <p>"Nothing cooks, and nobody falls. When you go on, put the pointer back on the pan."</p>
    <div class="choices">
      <button class="primary" autofocus on.click={game.resume()}>"Go on"</button>
      if game.can_start_again {
        <button on.click={game.start_again()}>"Start again"</button>
      }
      <button on.click={game.give_up()}>"Give up"</button>
    </div>
    <small>
      "Giving up drops the order" if game.turn is none { "." } else { ", and is a complaint." }
    </small>
  </Dialog>
}

pub view Countdown() {
  if game.countdown is some(count) {
    <p class="countdown" role="timer">{count}</p>
  }
}
