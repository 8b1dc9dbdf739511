// The yard is a row of towers under the sky. It knows how mortars move, but not whose turn it is.
import json { Json }

must not panic

pub const place_count = 8
pub const mortar_count = 12
pub const first_sky = 5
pub const highest_sky = 11

pub table Player | title: Str {
  clay           | "Clay"
  ebony          | "Ebony"
}

pub Player is Json

pub fn Player.rival(self) -> Player {
  claim result != self

  if self == :clay { :ebony } else { :clay }
}

// The id lets the picture follow one mortar as it moves.
pub data Mortar { key id: Int, owner: Player }

// A tower lists its mortars from the ground up.
pub type Tower = List<Mortar>
pub type Place = Int where 0 <= it < place_count
pub type Height = Int where 0 <= it <= highest_sky
pub type Sky = Int where first_sky <= it <= highest_sky

pub type Yard { pub readonly towers: List<Tower>, pub readonly sky: Sky }
  claim @towers.size == place_count
  claim @towers.sum(tower => tower.size) == mortar_count
  // No tower ever goes through the sky.
  claim every tower in @towers { tower.size <= @sky }

// Returns none if these towers couldn't stand in a yard.
pub fn Yard.of(take towers: List<Tower>, sky: Sky) -> Yard? {
  if towers.size != place_count or towers.any(tower => tower.size > sky) { return none }
  if towers.sum(tower => tower.size) != mortar_count { return none }
  Yard { towers, sky }
}

pub fn Yard.height(self, place: Place) -> Int { @towers[place].size }

pub fn Yard.top(self, place: Place) -> Player? { @towers[place].last()?.owner }

pub fn Yard.scoring_height(self) -> Int { @sky - 1 }

pub fn Yard.is_wedged(self, place: Place) -> Bool { @height(place) == @sky }

// Finds the tower that's next to a place on one side, across any bare ground.
pub fn Yard.left_of(self, place: Place) -> Place? {
  claim (result is none) == (every other in 0..place { @height(other) == 0 })
  claim if result is some(found) { found < place and @are_neighbors(place, found) }

  for other in reverse 0..place {
    if @height(other) > 0 { return other }
  }

  none
}

pub fn Yard.right_of(self, place: Place) -> Place? {
  claim (result is none) == (every other in place + 1..place_count { @height(other) == 0 })
  claim if result is some(found) { found > place and @are_neighbors(place, found) }

  for other in place + 1..place_count {
    if @height(other) > 0 { return other }
  }

  none
}

pub spec fn Yard.are_neighbors(self, from: Place, to: Place) -> Bool {
  is_bare_between = every other in min(from, to) + 1..max(from, to) { @height(other) == 0 }
  from != to and @height(to) > 0 and is_bare_between
}

pub spec fn has_same_mortars(towers: [Tower], others: [Tower]) -> Bool {
  every mortar: Mortar { copies(towers, mortar) == copies(others, mortar) }
}

spec fn copies(towers: [Tower], mortar: Mortar) -> Int {
  towers.sum(tower => tower.count(other => other == mortar))
}

// Moves the top `count` mortars of one tower onto another.
pub fn Yard.carry(edit self, from: Place, to: Place, count: Int) {
  require from != to and 0 <= count <= @height(from) and @height(to) + count <= @sky

  // Both what's carried and what's left keep their order, and nothing else changes.
  spec split = old @height(from) - count
  claim @towers[from] == (old @towers[from])[..split]
  claim @towers[to] == old @towers[to] + (old @towers[from])[split..]
  claim every other in 0..place_count {
    other == from or other == to or @towers[other] == old @towers[other]
  }

  claim @sky == old @sky
  claim has_same_mortars(@towers, old @towers)

  kept = @height(from) - count
  load: Tower = @towers[from][kept..]
  @towers[from].truncate(kept)
  @towers[to].append(load)
}

pub fn Yard.raise_sky(edit self) {
  require @sky < highest_sky
  claim @sky == old @sky + 1 and @towers == old @towers

  @sky += 1
}

// Knocks a tower down. From the bottom up, each of its mortars rolls to the lowest place.
pub fn Yard.tumble(edit self, place: Place) {
  claim @towers == tumbled(old @towers, place)
  claim @sky == old @sky
  claim has_same_mortars(@towers, old @towers)

  // A tumble never builds anything tall, and leaves the other tall towers alone.
  claim @height(place) <= 2
  claim every other in 0..place_count {
    @towers[other] == old @towers[other] or @height(other) <= 2
  }

  claim every other in 0..place_count {
    if other != place and old @height(other) >= 2 { @towers[other] == old @towers[other] }
  }

  fallen = replace(edit @towers[place], [])
  for index, mortar in fallen {
    invariant @towers == scattered(old @towers, place, index)
    invariant @towers.sum(tower => tower.size) == mortar_count - fallen.size + index
    invariant @towers[place].size <= 2
    invariant every other in 0..place_count {
      @towers[other] == old @towers[other] or @towers[other].size <= 2
    }

    invariant every other: Mortar {
      copies(@towers, other) + fallen[index..].count(it => it == other)
        == copies(old @towers, other)
    }

    landing = lowest_place(@towers, place)
    @towers[landing].push(mortar)
  }
}

// This is a tumble as the help gives it, and the code is proved to agree with it.
pub spec fn tumbled(towers: [Tower], place: Place) -> [Tower] {
  require towers.size == place_count
  claim result.size == place_count

  scattered(towers, place, towers[place].size)
}

// Gives the towers once one has been knocked down, and its lowest `count` mortars have landed.
spec fn scattered(towers: [Tower], from: Place, count: Int) -> [Tower] {
  require towers.size == place_count and 0 <= count <= towers[from].size
  claim result.size == place_count

  var yard = if count == 0 { towers } else { scattered(towers, from, count - 1) }
  if count == 0 {
    yard[from] = []
  } else {
    to = landing_place(yard, from)
    yard[to] = yard[to] + [towers[from][count - 1]]
  }

  yard
}

spec fn landing_place(towers: [Tower], from: Place) -> Place {
  require towers.size == place_count
  claim every other: Place { other == result or rolls_sooner(towers, from, result, other) }

  var found: Place = 0
  for place in 1..place_count {
    if rolls_sooner(towers, from, place, found) { found = place }
  }

  found
}

// A mortar prefers the lower place, and then the nearer. If both are as low and as near, it rolls
// to the right from A to D, and to the left from E to H.
spec fn rolls_sooner(towers: [Tower], from: Place, to: Place, other: Place) -> Bool {
  require towers.size == place_count

  if towers[to].size != towers[other].size { return towers[to].size < towers[other].size }
  if (to - from).abs() != (other - from).abs() { return (to - from).abs() < (other - from).abs() }
  if from <= 3 { to > other } else { to < other }
}

// A tie goes to the nearest place, and then to the middle, so neither end of the yard is favored.
fn lowest_place(towers: [Tower], near: Place) -> Place {
  require towers.size == place_count
  claim result == landing_place(towers, near)
  claim every tower in towers { towers[result].size <= tower.size }

  // There aren't enough mortars for every place to have two.
  claim if towers.sum(tower => tower.size) <= mortar_count { towers[result].size <= 1 }

  var best: Place = near
  for place in 0..place_count {
    (height, least) = (towers[place].size, towers[best].size)
    if height < least or (height == least and roll(near, place) < roll(near, best)) { best = place }
  }

  best
}

// Says how hard it is to roll from one place to another.
fn roll(from: Place, to: Place) -> (Int, Int) {
  ((to - from).abs(), (2 * to - (place_count - 1)).abs())
}
