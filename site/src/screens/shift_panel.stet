// The menu's offer of a shift: to go back to the one that's kept, or to start another.
import icons { Icon }
import widgets/dialog
import ../game
import ../rules/roster { ShiftNumber, parse_shift_number }

pub view ShiftPanel() {
  var typed = "{1 + Random.below(9999)}"
  var is_refused = false
  var is_open = false

  fn submit() {
    number = parse_shift_number(@typed)
    @is_refused = number is none
    if number is some(chosen) { start(chosen) }
  }

  // On a phone the form would hide the understudy, so there it's folded behind a button.
  <div class="shift" class.folded={not @is_open}>
    <button class="fold" aria-expanded={@is_open} on.click={@is_open = not @is_open}>
      "Work a shift"
      if @is_open { <Icon name={icons.chevron_up}/> } else { <Icon name={icons.chevron_down}/> }
    </button>
    <form class="paper" aria-label="Shift" on.submit={submit()}>
      <h2>"A breakfast shift " <small>"Ten guests, one try at each"</small></h2>
      if game.book.shift is some(kept) {
        <button type="button" class="primary" on.click={game.go_on()}>
          if kept.is_over() { "See the receipt" } else { "Go on with shift {kept.number}" }
        </button>
      }
      <div class="start">
        <label>
          "Number"
          <input
            inputmode="numeric"
            autocomplete="off"
            aria-invalid={@is_refused}
            value={edit @typed}
          />
        </label>
        <button>"Start the shift"</button>
      </div>
      if @is_refused {
        <p class="refusal" role="alert">"A shift's number is from 1 to 9999."</p>
      }
      if game.book.record is some(best) {
        <p class="record">"Highest takings: {best.takings}, on shift {best.shift}"</p>
      }
    </form>
  </div>
}

action start(number: ShiftNumber) {
  skip if running

  if game.has_unfinished_shift() {
    is_sure = await dialog.confirm(
      "Start shift {number}?",
      detail: "It replaces the shift that you haven't finished.",
      accept: "Replace it",
      decline: "Keep it",
      is_destructive: true,
    )

    if not is_sure { return }
  }

  game.start_shift(number)
}
