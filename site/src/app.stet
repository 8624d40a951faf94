// Breakfast on the High Wire: ride a unicycle along a tightrope, and cook on the way.
import widgets/dialog { ConfirmDialog }
import ./controls
import ./game
import ./scene/stage { Stage }
import ./screens/bill { Bill }
import ./screens/card { Card }
import ./screens/hud { Hud }
import ./screens/interval { Countdown, PauseDialog }
import ./screens/pads { Pads }
import ./screens/receipt { Receipt }
import ./screens/serving { Serving }
import ./taps

view Page() {
  <main
    id="game"
    class="light act-{game.sky.name}"
    tabindex="-1"
    on.mount={taps.listen()}
    on.keydown={press_key(event)}
    on.contextmenu={if game.is_riding { event.prevent_default() }}
    on.keyup={controls.release(event.code)}
    // A thumb may outlast its pad.
    on.pointerup={controls.lift_thumb(event)}
    on.pointercancel={controls.lift_thumb(event)}
  >
    <Stage
      outfit={game.guest.outfit}
      trip={game.trip}
      camera={game.camera}
      shows_guides={game.is_riding}
      on.pointermove={if game.is_riding { controls.point(event) }}
      on.pointerdown={if game.is_riding { controls.press(event) }}
      on.pointerup={controls.lift(event)}
      on.pointercancel={controls.lift(event)}
      on.pointerleave={controls.lift(event)}
      // A touch that holds the pan mustn't end in a click, on a dialog that has opened under it.
      on.touchstart={if game.phase != :choosing { event.prevent_default() }}
    />
    match game.phase {
      :choosing => <Bill/>
      :greeting => <Card/>
      :serving => <Serving/>
      :receipt => <Receipt/>
      else => {
        <Hud/>
        <Pads/>
        <Countdown/>
        if game.phase == :paused { <PauseDialog/> }
      }
    }
    <ConfirmDialog/>
  </main>
}

// Space would press any button that had kept the focus.
task take_the_keys {
  restart on game.is_riding

  await next_draw()
  if game.is_riding { Window.focus("game") }
}

fn press_key(event: KeyEvent) {
  controls.note_press(event)
  if game.phase == :choosing { controls.ignore_repeat(event) }
  game.start_again_on_r(event)
  if not game.is_riding or controls.is_for_browser(event) { return }
  if controls.pedal_for(event.code) is some(pedal) {
    controls.hold_key(event.code, pedal)
  } else if event.code == "Space" {
    if not event.repeat { controls.bounce() }
  } else if event.code == "Escape" {
    if not event.repeat { game.pause() }
  } else {
    return
  }

  event.prevent_default()
}
