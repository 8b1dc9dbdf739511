// Puts the whole picture together.
import ../rules/yard { Player, place_count }
import ../session
import ../words { letter }
import ./geometry { ground, middle_of, spots, top_of }
import ./mortar { MortarShape }
import ./pounder { Pounder }
import ./sky { ScoringLine, SkyCloth }
import ./village { Village }

live striker: Player? = match session.showing {
  some(showing) if showing.beat == :winding_up and showing.turn.move == :bump =>
    showing.turn.player()
  else => none
}

pub view Scene() {
  yard = session.shown_yard

  <svg
    class="scene"
    viewBox="0 0 {geometry.width} {geometry.height}"
    preserveAspectRatio="xMidYMax meet"
    role="group"
    aria-label="The yard"
  >
    <Village/>
    <ScoringLine sky={yard.sky}/>
    <SkyCloth sky={yard.sky}/>
    for player in Player.all {
      <Pounder
        player={player}
        sky={yard.sky}
        is_striking={@striker == player}
        has_strokes={session.shown_game.tally(player).strokes > 0}
        is_boy={player == :ebony and session.duel.setup.opponent == :kofi}
      />
    }
    for place in 0..place_count {
      <text class="letter" x={middle_of(place)} y={ground + 38}>{letter(place)}</text>
    }
    <g>
      for spot in spots(yard) key spot.mortar.id {
        <g class="mortar" style.translate="{middle_of(spot.place)}px">
          <g class="rise" style.translate="0 {top_of(spot.level)}px">
            <MortarShape owner={spot.mortar.owner}/>
          </g>
        </g>
      }
    </g>
  </svg>
}
