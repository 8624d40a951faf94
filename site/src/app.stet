// Breakfast on the High Wire: ride a unicycle along a tightrope, and cook on the way.
import widgets/dialog { ConfirmDialog }
import ./controls
import ./game
import ./keyboard
import ./scene/stage { Stage }
import ./screens/bill { Bill }
import ./screens/card { Card }
import ./screens/hud { Hud }
import ./screens/interval { Countdown, PauseDialog }
import ./screens/pads { Pads }
import ./screens/receipt { Receipt }
import ./screens/verdict_dialog { VerdictDialog }
import ./taps

view Page() {
  <main
    id="game"
    class="light act-{game.sky.name}"
    tabindex="-1"
    on.mount={taps.listen()}
    on.keydown={keyboard.on_page(event)}
    on.contextmenu={if game.is_riding { event.prevent_default() }}
    on.keyup={controls.key_up(event)}
    // A thumb may outlast its pad.
    on.pointerup={controls.thumb_up(event)}
    on.pointercancel={controls.thumb_up(event)}
  >
    <Stage
      outfit={game.guest.outfit}
      trip={game.trip}
      camera={game.camera}
      shows_guides={game.is_riding}
      on.pointermove={if game.is_riding { controls.pointer_move(event) }}
      on.pointerdown={if game.is_riding { controls.pointer_down(event) }}
      on.pointerup={controls.pointer_up(event)}
      on.pointercancel={controls.pointer_up(event)}
      on.pointerleave={controls.pointer_up(event)}
      // A touch that holds the pan mustn't end in a click, on a dialog that has opened under it.
      on.touchstart={if game.phase != :choosing { event.prevent_default() }}
    />
    match game.phase {
      :choosing => <Bill/>
      :card => <Card/>
      :verdict => <VerdictDialog/>
      :receipt => <Receipt/>
      else => {
        <Hud/>
        <Pads/>
        <Countdown/>
        if game.phase == :paused { <PauseDialog/> }
      }
    }
    <ConfirmDialog/>
  </main>
}

// Space would press any button that had kept the focus.
task take_the_keys {
  restart on game.is_riding

  await next_draw()
  if game.is_riding { Window.focus("game") }
}
