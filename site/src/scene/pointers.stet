// Points out the move that's being looked back at, in the yard as it stood before that move.
import ../rules/duel { Turn }
import ../rules/game { Carry }
import ../rules/yard { Sky, place_count }
import ./geometry { level_height, middle_of, place_width, top_of }

pub view Pointers(turn: Turn) {
  <g class="pointers" aria-hidden="true">
    match turn.move {
      :carry(carry) => <CarryPointer turn={turn} carry={carry}/>
      :bump => <BumpPointer sky={turn.before.yard.sky}/>
    }
  </g>
}

// Rings the load, and draws an arrow from there to the side of its preview.
view CarryPointer(turn: Turn, carry: Carry) {
  top = top_of(turn.before.yard.height(carry.from))
  depth = top_of(turn.built().height(carry.from)) - top
  facing = if carry.to < carry.from { -1 } else { 1 }
  (from_x, from_y) = (middle_of(carry.from), top + level_height / 2)
  to_x = middle_of(carry.to) - facing * 26
  to_y = top_of(turn.built().height(carry.to)) + level_height / 2
  head = "m{-facing * 14} -12l{facing * 14} 12l{-facing * 14} 12"

  <rect class="ring" x={from_x - 39} y={top - 4} width="78" height={depth + 5} rx="10"/>
  <Arrow outline="M{from_x} {from_y}Q{from_x + facing * 14} {to_y} {to_x} {to_y}{head}"/>
}

// The arrows rise between the places, where even a wedged tower leaves room.
view BumpPointer(sky: Sky) {
  for place in 0..place_count by 2 {
    <Arrow outline="M{middle_of(place) + place_width / 2} {top_of(sky) + 42}v-56m-12 14l12-14l12 14"/>
  }
}

view Arrow(outline: Str) {
  <g class="arrow"><path class="casing" d={outline}/><path class="core" d={outline}/></g>
}
