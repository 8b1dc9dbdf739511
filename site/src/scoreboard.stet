import ./rules/game { points_to_win, strokes_each }
import ./rules/yard { Player }
import ./scene/mortar { MortarShape, StarShape }
import ./session
import ./words

pub view Scoreboard() {
  <header class="scoreboard">
    for player in Player.all { <PlayerCard player={player}/> }
  </header>
}

view PlayerCard(player: Player) {
  game = session.shown_game
  tally = game.tally(player)
  name = words.name(session.duel.setup, player)

  <section
    class="player {player.name}"
    class.active={(game.winner() else game.turn) == player}
    aria-label={name}
  >
    <svg class="token" viewBox="-38 -48 76 52" aria-hidden="true">
      <MortarShape owner={player}/>
    </svg>
    <h2>{name}</h2>
    <div class="points" role="img" aria-label="{tally.points} of {points_to_win} points">
      for nth in 1..=points_to_win {
        <svg viewBox="-11 -11 22 22" class.won={nth <= tally.points}><StarShape/></svg>
      }
    </div>
    <div class="strokes">
      <svg viewBox="0 0 30 22" aria-hidden="true">
        for nth in 1..=strokes_each {
          <path class.spent={nth > tally.strokes} d="M{nth * 10 - 6} 1h2l.5 14l2 6h-7l2-6Z"/>
        }
      </svg>
      <span>{tally.strokes.with_noun("stroke", "strokes")}</span>
    </div>
  </section>
}
