import ./rules/duel { Duel, Setup }
import ./scene/scene { Scene }

var duel = Duel(Setup {})

view Page() {
  <main class="light page">
    <div class="stage">
      <div class="picture"><Scene yard={@duel.game.yard}/></div>
    </div>
  </main>
}
