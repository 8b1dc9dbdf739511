// Tells a drag from a click, and keeps a dragged load between its neighbors and under the sky.
import ../hand { Load, Side }
import ../session
import ./aiming { Point }
import ./geometry { level_height, place_width, width }

// A press has to move this many pixels sideways to become a drag.
const slack = 8.0

pub type Distance = Int where -width <= it <= width

data Press { pointer: Int, point: Point, x: F64, y: F64, can_drag: Bool }

var press: Press? = none

// This is how far the load has been dragged, in the picture's units.
pub var offset: (Distance, Distance)? = none

// The browser follows a drag with a click, which mustn't count as a tap.
var has_dragged = false

pub fn begin(event: PointerEvent, point: Point) {
  if event.button != 0 or @offset is not none { return }

  // A finger that's high above a tower is there to tap or to scroll.
  can_drag = not (event.touch and point.aim() == :high_above)
  @press = Press { pointer: event.id, point, x: event.client_x, y: event.client_y, can_drag }
  @has_dragged = false
}

// The event comes from a column, whose width on the screen gives the picture's scale.
pub fn follow(event: PointerEvent) {
  start = @press else return
  (dx, dy) = (event.client_x - start.x, event.client_y - start.y)
  if event.id != start.pointer or (not @has_dragged and dx.abs() < slack) { return }
  if not @has_dragged {
    @has_dragged = true
    if not start.can_drag { return cancel() }
    hand.grab(start.point.place, start.point.aim())
  }

  load = hand.held else return cancel()
  scale = F64(place_width) / event.width
  @offset = (
    (dx * scale).to_int_clamped(reach(:left), reach(:right)),
    (dy * scale).to_int_clamped(-headroom(load), 0),
  )
}

fn reach(side: Side) -> Distance {
  carry = hand.carry_to(side) else return 0
  (carry.to - carry.from) * place_width
}

fn headroom(load: Load) -> Distance {
  yard = session.duel.game.yard
  if yard.is_wedged(load.from) { panic("a wedged tower is never held") }
  (yard.scoring_height() - yard.height(load.from)) * level_height
}

pub fn finish(event: PointerEvent) {
  if @press?.pointer != event.id { return }
  if @offset is some((across, _)) and across.abs() > place_width / 2 {
    hand.set_down(if across < 0 { :left } else { :right })
  }

  cancel()
}

// Ends a drag without a move. The load goes back over its own tower, still held.
pub fn cancel() {
  @press = none
  @offset = none
}

pub fn click(point: Point) {
  if not @has_dragged { hand.tap(point.place, point.aim()) }
  @has_dragged = false
}
