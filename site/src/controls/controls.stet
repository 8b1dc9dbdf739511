// The strip of earth under the yard, which has the status line and the buttons.
import ../looking_back
import ../session
import ./look_back { LookBackButtons, Remarks }
import ./rematch { RematchButtons }
import ./status { StatusLine }
import ./turn { TurnButtons }

pub view Controls() {
  <div class="controls">
    <StatusLine/>
    if looking_back.turn is some(turn) { <Remarks turn={turn}/> }
    <div class="choices" class.after-game={session.is_over}>
      if looking_back.is_open {
        <LookBackButtons/>
      } else if session.is_over {
        <RematchButtons/>
      } else {
        <TurnButtons/>
      }
    </div>
  </div>
}
