// The card that comes before each crossing of a shift.
import widgets/dialog { AlertDialog }
import ../game
import ../keyboard
import ../rules/dish { Item }
import ../rules/roster { guest_count }
import ../rules/shift { most_complaints }
import ../scene/guest { Portrait }

pub view Card() {
  :offered(turn) = game.job else return
  kept = game.book.shift else return

  <AlertDialog
    class="guest-card paper"
    aria-label="The next guest"
    on.close={game.back_to_menu()}
    on.keydown={keyboard.in_dialog(event)}
  >
    <header>
      <div class="portrait"><Portrait outfit={game.guest.outfit}/></div>
      <hgroup>
        <p>"Guest {turn.number} of {guest_count}"</p>
        <h2>{game.guest.title}</h2>
      </hgroup>
    </header>
    <ul aria-label="The order">
      for i, item in game.trip.course.order key i { <Wanted item={item}/> }
    </ul>
    <dl>
      <div><dt>"Shift"</dt><dd>{kept.number}</dd></div>
      <div><dt>"Takings"</dt><dd>{kept.takings()}</dd></div>
      <div><dt>"Complaints"</dt><dd>"{kept.complaints()} of {most_complaints}"</dd></div>
    </dl>
    <div class="choices">
      <button class="primary" autofocus on.click={game.take_order()}>"Take the order"</button>
      <button on.click={game.back_to_menu()}>"Menu"</button>
    </div>
  </AlertDialog>
}

view Wanted(item: Item) {
  <li>
    <b>"{item.dish.title} "</b>
    <span>
      "{item.wish.title} ({item.wish.doneness})" if item.dish == :egg { ", runny top" }
    </span>
  </li>
}
