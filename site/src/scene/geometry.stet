// Where things are in the picture, in the units of its viewBox.
import ../rules/yard { Height, Mortar, Place, Yard, place_count }

pub const width = 860
pub const height = 660
pub const ground = 604
pub const place_width = 82
pub const level_height = 46
pub const yard_left = (width - place_count * place_width) / 2
pub const yard_right = width - yard_left

// A load that's in hand is drawn this far above its tower.
pub const lift_height = 18

// A tower's column reaches this far into the ground, to take in its letter.
pub const footing = 56

// The scenery runs this far past the viewBox, so that it fills a window of any shape.
pub const overhang = 2000

pub fn middle_of(place: Place) -> Int { yard_left + place * place_width + place_width / 2 }

// Gives the y of the top of a tower that's this many mortars high.
pub fn top_of(level: Height) -> Int { ground - level * level_height }

// `level` counts the mortars that are under this one.
pub data Spot { mortar: Mortar, place: Place, level: Height }

// The order is always the same, because an element that's moved in the page loses its transition.
pub fn spots(yard: Yard) -> List<Spot> {
  var found = List<Spot>()
  for place in 0..place_count {
    for level, mortar in yard.towers[place] { found.push(Spot { mortar, place, level }) }
  }

  found.sorted_by(spot => spot.mortar.id)
}
