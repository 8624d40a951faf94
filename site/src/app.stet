// Breakfast on the High Wire: ride a unicycle along a tightrope, and cook on the way.
import ./game
import ./scene/stage { Stage }

view Page() {
  <main class="act-{game.act.name}">
    <Stage trip={game.trip} camera={game.camera}/>
  </main>
}
