// The playbill, where the player chooses an act or a shift.
import ../game
import ../rules/act { Act }
import ../rules/verdict { stars }
import ./shift_panel { ShiftPanel }
import ./star_row { StarRow }

pub view Bill() {
  <div class="bill">
    <header>
      <h1>"Breakfast " <small>"on the "</small> "High Wire"</h1>
      <p>"One wheel, one rope, and a frying pan for balance."</p>
    </header>
    <ShiftPanel/>
    <form class="paper" on.submit={game.start_act()}>
      <fieldset aria-label="Acts">
        for act in Act.all { <ActChoice act={act}/> }
      </fieldset>
      <div class="pitch">
        <h2>{game.act.title}</h2>
        <p>{game.act.pitch}</p>
      </div>
      <button class="primary" autofocus>"Take the order"</button>
      <Instructions/>
      if game.book.ordered > 0 { <Tally/> }
    </form>
  </div>
}

view ActChoice(act: Act) {
  <label>
    <input
      type="radio"
      name="act"
      aria-label="Act {act.number()}: {act.title}"
      checked={game.act == act}
      on.change={game.choose(act)}
    />
    <b>{act.number()}</b>
    <StarRow count={stars(game.book.best_for(act))}/>
  </label>
}

view Tally() {
  live best = game.book.best_for(game.act)

  <p class="tally">
    <span>
      "{game.book.ordered} ordered, {game.book.served} served, {game.book.dropped()} dropped"
    </span>
    if @best > 0 { <b>"Best here: {@best}"</b> }
  </p>
}

view Instructions() {
  <dl class="for-keys">
    <div><dt>"Pointer"</dt><dd>"Move the pan in or out to balance"</dd></div>
    <div><dt><kbd>"A"</kbd><kbd>"D"</kbd></dt><dd>"Pedal back and forward, or use ← →"</dd></div>
    <div><dt><kbd>"Space"</kbd></dt><dd>"Bounce the rope to flip, or click"</dd></div>
    <div><dt><kbd>"R"</kbd></dt><dd>"Start the act again"</dd></div>
  </dl>
  <dl class="for-touch">
    <div><dt>"Finger"</dt><dd>"Move the pan in or out to balance"</dd></div>
    <div><dt>"Thumb"</dt><dd>"Pedal, and bounce the rope to flip"</dd></div>
  </dl>
}
