// Works out what a pointer is on, from how high it is in a tower's column.
import ../hand { Aim }
import ../rules/yard { Place }
import ../session
import ./geometry { footing, level_height, lift_height, place_width }

// `level` is how many mortars would be under the pointer, if the tower reached it and none were
// raised. It's negative in the ground, and none if the column has no size to measure by.
pub type Point { pub readonly place: Place, level: Int? }

// The event comes from the place's column.
pub fn Point.of(event: PointerEvent, place: Place) -> Point {
  Point { place, level: level_under(event, place) }
}

// Says what's at this point now. That can change while a pointer is held down.
pub fn Point.aim(self) -> Aim {
  level = @level else return :whole_tower
  yard = session.shown_yard
  height = yard.height(@place)
  if level < 0 { return :letter }
  if level == height { return :just_above }
  if level > height { return :high_above }
  is_raised = hand.held is some(load) and load.reaches_down_to(yard, @place, level)
  if is_raised { :raised(height - level) } else { :standing(height - level) }
}

fn level_under(event: PointerEvent, place: Place) -> Int? {
  if event.width <= 0.0 { return none }
  above_ground = (event.height - event.y) * F64(place_width) / event.width - F64(footing)
  level = try level_at(above_ground)
  load = hand.held else return level
  if not load.reaches_down_to(session.shown_yard, place, level) { return level }

  // A raised load is drawn higher up. The gap under it counts as its lowest mortar, which was there
  // a moment ago.
  max(load.lowest_level(session.shown_yard), try level_at(above_ground - F64(lift_height)))
}

fn level_at(above_ground: F64) -> Int? { (above_ground / F64(level_height)).floor().to_int() }
