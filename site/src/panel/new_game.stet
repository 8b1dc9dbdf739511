import widgets/dialog
import ../rules/duel { Opponent, Setup }
import ../rules/yard { Player }
import ../session
import ../words

pub view NewGame(on.close) {
  var opponent = session.duel.setup.opponent
  var starter = Player.clay

  fn begin() {
    session.begin(@opponent, @starter)
    on.close()
  }

  <dialog.Dialog class="new-game" aria-labelledby="new-game-title" on.close={on.close()}>
    <form on.submit={begin()}>
      <h2 id="new-game-title">"New game"</h2>
      <fieldset class="opponents">
        <legend>"Who do you play?"</legend>
        for choice in Opponent.all {
          <label>
            <input
              type="radio"
              name="opponent"
              aria-label={choice.title}
              checked={@opponent == choice}
              on.change={@opponent = choice}
            />
            <span><b>{choice.title}</b><small>{choice.about}</small></span>
          </label>
        }
      </fieldset>
      <fieldset class="starters">
        <legend>"Who moves first?"</legend>
        for player in Player.all {
          <label>
            <input
              type="radio"
              name="starter"
              value={player.name}
              checked={@starter == player}
              on.change={@starter = player}
            />
            {words.name(Setup { opponent: @opponent }, player)}
          </label>
        }
      </fieldset>
      if not session.duel.turns.is_empty() and session.duel.game.winner() is none {
        <p class="muted">"This ends the game that you're playing."</p>
      }
      <footer>
        <button type="button" on.click={on.close()}>"Cancel"</button>
        <button class="primary">"Begin"</button>
      </footer>
    </form>
  </dialog.Dialog>
}
