// A player stands at each end of the yard, with the pestle that bumps the sky.
import ../rules/yard { Player, Sky }
import ./geometry { ground, level_height, width }

const pestle_length = 196

pub view Pounder(player: Player, sky: Sky, is_striking: Bool, has_strokes: Bool, is_boy: Bool) {
  (x, facing) = if player == :clay { (46, 1) } else { (width - 46, -1) }
  throw = if is_striking { sky * level_height - pestle_length } else { 0 }

  <g
    class="pounder {player.name}"
    class.striking={is_striking}
    transform="translate({x} {ground}) scale({facing} 1)"
  >
    <g transform={if is_boy { "translate(6 0) scale(0.82)" } else { "scale(1)" }}>
      if is_boy { <Boy/> } else { <Woman/> }
      <circle class="eye" cx="8" cy="-154" r="1.5"/>
      <path class="arms" d="M-6-126L12-106L33-112M6-128L22-126L33-142"/>
    </g>
    <g class="pestle" class.spent={not has_strokes} style.translate="0 {-throw}px">
      <path d="M31-{pestle_length - 3}q3-6 6 0L38-30Q45-8 43 0H25Q23-8 30-30Z"/>
    </g>
  </g>
}

view Woman() {
  <path
    class="skin"
    d="M-11-16h7v11l8 5h-15ZM5-16h7v11l9 5H5ZM-13-112V-126Q-12-132-3-134V-144H6V-134Q13-132 13-126V-112Z"
  />
  <circle class="skin" cx="2" cy="-153" r="13"/>
  <path class="cloth" d="M-14-118H15Q18-106 12-94Q22-60 18-14H-20Q-26-70-12-94Z"/>
  <path class="band" d="M-12-93H12M-20-24H18"/>
  <path class="weave" d="M-19-42l6-8l6 8l6-8l6 8l6-8l6 8M-18-62l5.5-8l6 8l6-8l6 8l6-8l4.5 7"/>
  <path class="cloth" d="M-12-148Q-24-166-14-180Q-2-188 12-178Q18-170 14-160Q-2-162-12-148Z"/>
  <path class="weave" d="M-15-163Q-2-174 13-168"/>
  <circle class="earring" cx="-3" cy="-144" r="3"/>
}

view Boy() {
  <path class="skin" d="M-12-60h9V-5l8 5h-17ZM3-60h9V-5l9 5H3ZM-3-130V-144H6V-130Z"/>
  <circle class="skin" cx="2" cy="-153" r="15"/>
  <path class="hair" d="M-13-150Q-16-170 2-170Q14-170 16-160Q-2-164-6-150Z"/>
  <path class="cloth" d="M-14-126Q0-138 14-126L19-50H-19Z"/>
  <path class="band" d="M-18-58H18"/>
  <path class="weave" d="M-15-76l5-8l5 8l5-8l5 8l5-8l5 8"/>
}
