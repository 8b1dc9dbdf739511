// Draws the mortars. Each is told only where it belongs, and towers.css takes it there.
import ../hand { Load }
import ../rules/yard { place_count }
import ../session
import ./dragging
import ./geometry { Spot, lift_height, middle_of, spots, top_of }
import ./mortar { MortarShape, StarShape }

live lifted: Load? = match session.showing {
  some(showing) if showing.beat == :winding_up and showing.turn.move is :carry(carry) => Load {
    from: carry.from,
    count: carry.count,
  }
  else => hand.held
}

pub view Towers() {
  <g class="towers" class.tumbling={session.showing?.beat == :tumbling}>
    for spot in spots(session.shown_yard) key spot.mortar.id { <StandingMortar spot={spot}/> }
  </g>
  for place in 0..place_count {
    if session.shown_yard.is_wedged(place) {
      <g class="wedge" transform="translate({middle_of(place)} {top_of(session.shown_yard.sky)})">
        <rect x="-38" y="-20" width="76" height="21" rx="10"/>
        <text y="-4.5">"wedged"</text>
      </g>
    }
  }
  if session.showing is some(showing) and showing.beat == :scoring {
    for place in showing.turn.scoring_places() {
      <g
        class="prize"
        transform="translate({middle_of(place)} {top_of(session.shown_yard.sky) + 22})"
      >
        <g class="halo"><circle r="30"/></g>
        <g class="star"><StarShape/></g>
      </g>
    }
  }
}

view StandingMortar(spot: Spot) {
  is_lifted =
    @lifted is some(load) and load.reaches_down_to(session.shown_yard, spot.place, spot.level)
  dragged_by = if is_lifted { dragging.offset } else { none }
  (dx, dy) = dragged_by else (0, 0)
  rise = if is_lifted { lift_height - dy } else { 0 }

  <g
    class="mortar"
    class.lifted={is_lifted}
    class.dragged={dragged_by is not none}
    style.translate="{middle_of(spot.place) + dx}px"
  >
    <g class="rise" style.translate="0 {top_of(spot.level) - rise}px">
      <g class="spin" class.scored={has_scored(spot)}><MortarShape owner={spot.mortar.owner}/></g>
    </g>
  </g>
}

// Whether this mortar is in a tower that's scoring or tumbling.
fn has_scored(spot: Spot) -> Bool {
  showing = session.showing else return false
  if showing.beat is :winding_up | :landing { return false }
  built = showing.turn.built()
  showing.turn.scoring_places().any(place => built.towers[place].has(spot.mortar))
}
