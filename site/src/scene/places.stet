// The columns that hear the pointer, and the outlines that show where a load can go, or went.
import ../hand { Side }
import ../looking_back
import ../rules/game { Carry }
import ../rules/yard { Place, place_count }
import ../session
import ../words
import ./aiming { Point }
import ./dragging
import ./geometry { footing, ground, level_height, middle_of, place_width, top_of }
import ./mortar { MortarShape }

// These are the carries that the load in hand could make, or the one that's being looked back at.
live previewed: List<Carry> = if looking_back.turn?.move is some(:carry(carry)) {
  [carry]
} else {
  Side.all.filter_map(side => hand.carry_to(side)).filter(carry => hand.refusal(carry) is none)
}

pub view Places() {
  for place in 0..place_count { <Column place={place}/> }
}

view Column(place: Place) {
  yard = session.shown_yard

  <g
    class="place"
    class.own={hand.can_lift(place)}
    class.lit={hand.can_carry_from(place)}
    transform="translate({middle_of(place)} 0)"
  >
    <circle class="badge-disc" cy={ground + 31} r="16"/>
    <text class="letter" y={ground + 32}>{words.letter(place)}</text>
    if shows_height(place) {
      <text class="height" y={top_of(yard.height(place)) - 14} aria-hidden="true">
        "{yard.height(place)}"
      </text>
    }
    <rect
      id="place-{place}"
      class="column"
      x={-place_width / 2}
      y={top_of(yard.sky)}
      width={place_width}
      height={yard.sky * level_height + footing}
      rx="8"
      role="button"
      tabindex="0"
      aria-label={words.tower(yard, place)}
      aria-pressed={hand.held?.from == place}
      on.pointerdown={dragging.begin(event, Point.of(event, place))}
      on.pointermove={dragging.follow(event)}
      on.pointerup={dragging.finish(event)}
      on.pointercancel={dragging.cancel()}
      on.lostpointercapture={dragging.cancel()}
      on.click={dragging.click(Point.of(event, place))}
      on.keydown.enter.prevent={if not event.repeat { hand.tap(place, :whole_tower) }}
      on.keydown.space.prevent={if not event.repeat { hand.tap(place, :whole_tower) }}
    />
  </g>
}

// The number would be in the way of a load, a preview or an arrow, and a wedged tower has no room.
fn shows_height(place: Place) -> Bool {
  yard = session.shown_yard
  is_previewed = @previewed.any(carry => carry.from == place or carry.to == place)
  is_covered = hand.held?.from == place or is_previewed
  session.showing is none and not is_covered and 0 < yard.height(place) < yard.sky
}

pub view Previews() {
  for carry in @previewed key carry.to { <Preview carry={carry}/> }
}

view Preview(carry: Carry) {
  game = session.shown_game

  if game.refusal(game.turn, :carry(carry)) is not none { return }

  built = game.built_by(game.turn, :carry(carry))
  height = built.height(carry.to)

  <g
    class="preview"
    class.scores={height == built.scoring_height()}
    transform="translate({middle_of(carry.to)} 0)"
  >
    <rect
      class="beam"
      x="-39"
      y={top_of(height) - 4}
      width="78"
      height={height * level_height + 4}
      rx="10"
    />
    for level in height - carry.count..height {
      <g class="ghost-mortar" transform="translate(0 {top_of(level)})">
        <MortarShape owner={built.towers[carry.to][level].owner}/>
      </g>
    }
    <g transform="translate(0 {top_of(height - 1) - 24})">
      <circle class="tag" r="15"/>
      <text class="tag-text" y="1">"{height}"</text>
    </g>
  </g>
}
