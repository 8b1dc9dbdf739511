// Puts the whole picture together.
import ../looking_back
import ../rules/yard { Player }
import ../session
import ./geometry
import ./places { Places, Previews }
import ./pointers { Pointers }
import ./pounder { Pounder }
import ./sky { ScoringLine, SkyCloth }
import ./towers { Towers }
import ./village { Village }

live striker: Player? = match session.showing {
  some(showing) if showing.beat == :winding_up and showing.turn.move == :bump =>
    showing.turn.player()
  else => if looking_back.turn is some(turn) and turn.move == :bump { turn.player() } else { none }
}

pub view Scene() {
  yard = session.shown_yard

  <svg
    class="scene"
    viewBox="0 0 {geometry.width} {geometry.height}"
    preserveAspectRatio="xMidYMax meet"
    role="group"
    aria-label="The yard"
  >
    <Village/>
    <ScoringLine sky={yard.sky}/>
    <SkyCloth sky={yard.sky} has_banner={session.has_banner}/>
    for player in Player.all {
      <Pounder
        player={player}
        sky={yard.sky}
        is_striking={@striker == player}
        has_strokes={session.shown_game.tally(player).strokes > 0}
        is_boy={player == :ebony and session.duel.setup.opponent == :kofi}
      />
    }
    <Previews/>
    <Towers/>
    if looking_back.turn is some(turn) { <Pointers turn={turn}/> }
    <Places/>
  </svg>
}
