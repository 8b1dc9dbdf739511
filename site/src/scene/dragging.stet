// Tells a drag from a click, and keeps a dragged load between its neighbors and under the sky.
import ../hand { Load, Side }
import ../rules/yard { Place }
import ../session
import ./geometry { level_height, place_width, width }

// A press has to move this many pixels sideways to become a drag.
const slack = 8.0

pub type Distance = Int where -width <= it <= width

data Press { pointer: Int, place: Place, level: Int?, x: F64, y: F64, can_drag: Bool }

var press: Press? = none

// This is how far the load has been dragged, in the picture's units.
pub var offset: (Distance, Distance)? = none

// The browser follows a drag with a click, which mustn't count as a tap.
var has_dragged = false

pub fn begin(event: PointerEvent, place: Place, level: Int?) {
  if event.button != 0 or @offset is not none { return }

  // A finger that's more than one level above the top mortar is there to tap or to scroll. Over a
  // raised load, `level` already allows for the rise.
  is_in_the_air = level is some(under) and under > session.shown_yard.height(place)
  can_drag = not (event.touch and is_in_the_air)
  @press = Press { pointer: event.id, place, level, x: event.client_x, y: event.client_y, can_drag }
  @has_dragged = false
}

// The event comes from a column, whose width on the screen gives the picture's scale.
pub fn follow(event: PointerEvent) {
  start = @press else return
  (dx, dy) = (event.client_x - start.x, event.client_y - start.y)
  if event.id != start.pointer or (not @has_dragged and dx.abs() < slack) { return }
  if not @has_dragged {
    @has_dragged = true
    if not start.can_drag { return cancel() }
    hand.grab(start.place, start.level)
  }

  load = hand.held else return cancel()
  scale = F64(place_width) / event.width
  @offset = (
    (dx * scale).to_int_clamped(reach(:left), reach(:right)),
    (dy * scale).to_int_clamped(-headroom(load), 0),
  )
}

fn reach(side: Side) -> Distance {
  carry = hand.carry_to(side) else return 0
  (carry.to - carry.from) * place_width
}

fn headroom(load: Load) -> Distance {
  yard = session.duel.game.yard
  if yard.is_wedged(load.from) { panic("a wedged tower is never held") }
  (yard.scoring_height() - yard.height(load.from)) * level_height
}

pub fn finish(event: PointerEvent) {
  if @press?.pointer != event.id { return }
  if @offset is some((across, _)) and across.abs() > place_width / 2 {
    hand.set_down(if across < 0 { :left } else { :right })
  }

  cancel()
}

// Ends a drag without a move. The load goes back over its own tower, still held.
pub fn cancel() {
  @press = none
  @offset = none
}

pub fn click(place: Place, level: Int?) {
  if not @has_dragged { hand.tap(place, level) }
  @has_dragged = false
}
