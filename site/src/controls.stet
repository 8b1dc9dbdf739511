// The strip of earth under the yard, which says what's happening and has the buttons for a turn.
import icons { Icon }
import ./session
import ./words

live status = match session.showing {
  none => words.situation(session.duel)
  some(showing) if showing.beat is :scoring | :tumbling =>
    words.scorers(session.duel.setup, showing.turn) else ""
  some(showing) => words.deed(session.duel.setup, showing.turn)
}

pub view Controls() {
  <div class="controls">
    <p role="status">{@status}</p>
    <div class="choices"><BumpButton/></div>
  </div>
}

view BumpButton() {
  game = session.shown_game
  can_bump = session.is_persons_turn and game.refusal(game.turn, :bump) is none

  <button class="choice bump" disabled={not can_bump} on.click={session.play(:bump)}>
    <Icon name={icons.arrow_up_to_line}/>
    <span>
      "Bump the sky"
      if session.is_persons_turn {
        <small>{words.forecast(session.duel.setup, game, :bump)}</small>
      }
    </span>
  </button>
}
