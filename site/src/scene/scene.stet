// Puts the whole picture together.
import ../rules/yard { Yard, place_count }
import ../words { letter }
import ./geometry { ground, middle_of, spots, top_of }
import ./mortar { MortarShape }
import ./sky { ScoringLine, SkyCloth }
import ./village { Village }

pub view Scene(yard: Yard) {
  <svg
    class="scene"
    viewBox="0 0 {geometry.width} {geometry.height}"
    preserveAspectRatio="xMidYMax meet"
    role="group"
    aria-label="The yard"
  >
    <Village/>
    <ScoringLine sky={yard.sky}/>
    <SkyCloth sky={yard.sky}/>
    for place in 0..place_count {
      <text class="letter" x={middle_of(place)} y={ground + 38}>{letter(place)}</text>
    }
    <g>
      for spot in spots(yard) key spot.mortar.id {
        <g class="mortar" style.translate="{middle_of(spot.place)}px">
          <g class="rise" style.translate="0 {top_of(spot.level)}px">
            <MortarShape owner={spot.mortar.owner}/>
          </g>
        </g>
      }
    </g>
  </svg>
}
