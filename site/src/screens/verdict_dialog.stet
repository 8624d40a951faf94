// The verdict on a crossing: each item on its plate, with both sides shown as they cooked.
import widgets/dialog { AlertDialog }
import ../game
import ../keyboard
import ../rules/dish { Side, side_name }
import ../rules/food { Food }
import ../rules/remark { headline, remark }
import ../rules/shift { Outcome }
import ../rules/verdict { Verdict, food_score, look_words, mean_doneness, stars }
import ../scene/face { Face }
import ./star_row { StarRow }

pub view VerdictDialog() {
  <AlertDialog
    class="paper"
    aria-label="The verdict"
    on.close={game.back_to_menu()}
    on.keydown={keyboard.in_dialog(event)}
  >
    // The focus starts here, so that a late press of Space doesn't choose a button.
    <h2 tabindex="-1" autofocus>{game.trip.ending.map(ending => headline(ending)) else ""}</h2>
    <blockquote>
      <p>"“{remark(game.trip)}”"</p>
      <cite>{game.guest.title}</cite>
    </blockquote>
    <ul>
      for i, item in game.trip.foods key i { <PlatedFood item={item}/> }
    </ul>
    <div class="outcome">
      if game.trip.ending == :arrived { <Reckoning/> }
      if game.job is :settled(_, outcome) { <Gratuity outcome={outcome}/> } else { <Choices/> }
    </div>
  </AlertDialog>
}

view PlatedFood(item: Food) {
  <li class="plate">
    if item.is_served() {
      <h3>"{item.dish.title} " <small>"{food_score(item)} of 100"</small></h3>
      <div class="china">
        for side in Side.all { <PlatedSide item={item} side={side}/> }
      </div>
    } else {
      <h3>{item.dish.title}</h3>
      <div class="china bare"><p class="stamp">"Dropped"</p></div>
    }
    if game.is_in_shift { <p class="wish">"Wanted {item.wish.words}"</p> }
  </li>
}

pub view PlatedSide(item: Food, side: Side) {
  live name = side_name(item.dish, side)

  <figure>
    <svg viewBox="-56 -56 112 112" role="img" aria-label="{item.dish.title}, {@name}">
      <Face item={item} side={side}/>
    </svg>
    <figcaption>
      <small>"{@name} "</small>
      <b>"{look_words(item, side)}, {mean_doneness(item, side)}%"</b>
    </figcaption>
  </figure>
}

view Reckoning() {
  live judged = Verdict.of(game.trip)

  <div class="reckoning">
    <div class="rating"><StarRow count={stars(@judged.score())}/></div>
    <dl>
      <div><dt>"Cooking"</dt><dd>{@judged.cooking}</dd></div>
      <div>
        <dt>"Took {game.trip.seconds()} s"</dt>
        <dd>
          if @judged.lateness == 0 { "On time" } else { "−{@judged.lateness}" }
        </dd>
      </div>
      <div class="total"><dt>"Score"</dt><dd>{@judged.score()}</dd></div>
    </dl>
  </div>
}

view Choices() {
  live next = if stars(Verdict.of(game.trip).score()) > 0 { game.act.next() } else { none }

  <div class="choices">
    if @next is some(act) {
      <button class="primary" on.click={game.choose(act)}>"Next act"</button>
    }
    <button class.primary={@next is none} on.click={game.start_again()}>"Try again"</button>
    <button on.click={game.back_to_menu()}>"All acts"</button>
  </div>
}

// What a shift's guest leaves. There's no trying again.
view Gratuity(outcome: Outcome?) {
  match outcome {
    some(:tip(amount)) => {
      bonus = amount - Verdict.of(game.trip).score()
      <p class="gratuity">
        "A tip of {amount}"
        if bonus > 0 { <small>" with {bonus} for three stars twice running"</small> }
      </p>
    }
    some(:complaint) => <p class="gratuity none">"A complaint, and no tip"</p>
    none => <p class="gratuity none">
      "No tip" <small>" since the shift went on without this order, which counts as dropped"</small>
    </p>
  }
  <div class="choices">
    if game.book.shift is some(kept) {
      <button class="primary" on.click={game.go_on()}>
        if kept.is_over() { "See the receipt" } else { "Next guest" }
      </button>
    }
    <button on.click={game.back_to_menu()}>"Menu"</button>
  </div>
}
