// The strip of earth under the yard, which says what's happening and has the buttons for a turn.
import icons { Icon }
import ./session

pub view Controls() {
  <div class="controls">
    <div class="choices"><BumpButton/></div>
  </div>
}

view BumpButton() {
  game = session.shown_game
  can_bump = session.is_persons_turn and game.refusal(game.turn, :bump) is none

  <button class="choice bump" disabled={not can_bump} on.click={session.play(:bump)}>
    <Icon name={icons.arrow_up_to_line}/>
    "Bump the sky"
  </button>
}
