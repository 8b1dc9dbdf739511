// The rules of the duel: who may move what, when a tower scores, and who wins.
// What follows from them is proved in laws.stet.
import json { Json }
import ./yard { Place, Player, Tower, Yard, has_same_mortars, highest_sky, place_count, tumbled }

must not panic

pub const points_to_win = 3
pub const strokes_each = 3

pub type Points = Int where 0 <= it <= points_to_win
pub type Strokes = Int where 0 <= it <= strokes_each
pub data Tally { points: Points = 0, strokes: Strokes = strokes_each }

pub data Carry { from: Place, to: Place, count: Int }
pub type Move = carry(Carry) | bump
pub Carry is Json
pub Move is Json

pub type Refusal =
  | game_over
  | no_strokes
  | not_on_top
  | wedged
  | not_next
  | too_few
  | too_many
  | through_the_sky
  | wedged_for_good

pub type Game {
  pub readonly yard: Yard,
  pub readonly turn: Player,
  pub readonly clay: Tally,
  pub readonly ebony: Tally,
}
  // Each level that the sky has risen was paid for with one stroke.
  claim @yard.sky + @clay.strokes + @ebony.strokes == highest_sky
  claim @clay.points < points_to_win or @ebony.points < points_to_win
  // No tower is left standing at the scoring height, or wedged under a sky that can't rise.
  claim every place in 0..place_count { @yard.height(place) != @yard.sky - 1 }
  claim every place in 0..place_count { @yard.height(place) < highest_sky }

// Returns none if no game could stand like this.
pub fn Game.of(take yard: Yard, turn: Player, clay: Tally, ebony: Tally) -> Game? {
  if yard.sky + clay.strokes + ebony.strokes != highest_sky { return none }
  if clay.points == points_to_win and ebony.points == points_to_win { return none }
  if yard.towers.any(tower => tower.size == yard.scoring_height()) { return none }
  if yard.towers.any(tower => tower.size == highest_sky) { return none }
  Game { yard, turn, clay, ebony }
}

pub fn Game.tally(self, player: Player) -> Tally {
  if player == :clay { @clay } else { @ebony }
}

pub fn Game.winner(self) -> Player? {
  claim every player: Player { (result == player) == (@tally(player).points == 3) }

  Player.all.first_where(player => @tally(player).points == points_to_win)
}

// Says why a player couldn't make a move if it were their turn, or none if they could.
pub fn Game.refusal(self, player: Player, move: Move) -> Refusal? {
  claim (result is none) == @allows(player, move)

  if @winner() is not none { return :game_over }
  match move {
    :bump => if @tally(player).strokes == 0 { :no_strokes } else { none }
    :carry(carry) => carry_refusal(@yard, player, carry)
  }
}

fn carry_refusal(yard: Yard, player: Player, carry: Carry) -> Refusal? {
  Carry { from, to, count } = carry
  if yard.top(from) != player { return :not_on_top }
  if yard.is_wedged(from) { return :wedged }
  if yard.left_of(from) != to and yard.right_of(from) != to { return :not_next }
  if count > yard.height(from) { return :too_many }
  if count < 1 { return :too_few }

  height = yard.height(to) + count
  if height > yard.sky { return :through_the_sky }
  if height == highest_sky { return :wedged_for_good }
  if height <= yard.height(from) { return :too_few }
  none
}

// This is the rule as the help gives it, and the code above is proved to agree with it.
pub spec fn Game.allows(self, player: Player, move: Move) -> Bool {
  is_open = @clay.points < 3 and @ebony.points < 3
  is_open and match move {
    :bump => @tally(player).strokes > 0
    :carry(Carry { from, to, count }) => {
      (source, built) = (@yard.towers[from], @yard.towers[to].size + count)
      can_lift = 1 <= count <= source.size < @yard.sky and source[source.size - 1].owner == player
      can_rise = @clay.strokes + @ebony.strokes > 0
      fits = built < @yard.sky or (built == @yard.sky and can_rise)
      can_lift and @yard.are_neighbors(from, to) and built > source.size and fits
    }
  }
}

// Lists what a player could do if it were their turn.
pub fn Game.moves(self, player: Player) -> List<Move> {
  claim every move in result { @allows(player, move) }
  claim every move: Move {
    if @allows(player, move) { result.has(move) }
  }

  var moves = List<Move>()
  for from in 0..place_count {
    // The list is short, so building it always comes to an end.
    invariant moves.size <= from * 2 * highest_sky
    invariant every carry: Carry {
      if carry.from < from and @allows(player, :carry(carry)) { moves.has(:carry(carry)) }
    }

    if @yard.top(from) != player { continue }
    if @yard.left_of(from) is some(to) { moves.append(@carries(player, from, to)) }
    if @yard.right_of(from) is some(to) { moves.append(@carries(player, from, to)) }
  }

  if @refusal(player, :bump) is none { moves.push(:bump) }
  moves
}

fn Game.carries(self, player: Player, from: Place, to: Place) -> List<Move> {
  claim result.size <= highest_sky
  claim every move in result { @allows(player, move) }
  claim every carry: Carry {
    is_here = carry.from == from and carry.to == to
    if is_here and @allows(player, :carry(carry)) { result.has(:carry(carry)) }
  }

  var moves = List<Move>()
  for count in 1..=@yard.height(from) {
    invariant every carry: Carry {
      is_done = carry.from == from and carry.to == to and carry.count < count
      if is_done and @allows(player, :carry(carry)) { moves.has(:carry(carry)) }
    }

    move = Move.carry(Carry { from, to, count })
    if @refusal(player, move) is none { moves.push(move) }
  }

  moves
}

// Gives the yard as it stands just after a move, before any tower has scored and tumbled.
// allow(slow-guard): testing the move only looks along eight places.
pub fn Game.built_by(self, player: Player, move: Move) -> Yard {
  require @refusal(player, move) is none

  var yard = copy @yard
  match move {
    :carry(carry) => yard.carry(carry.from, carry.to, carry.count)
    :bump => yard.raise_sky()
  }

  yard
}

// Makes a move for the player whose turn it is. This is the only way that a game changes.
// allow(slow-guard): testing the move only looks along eight places.
pub fn Game.after(self, move: Move) -> Game {
  require @refusal(@turn, move) is none
  claim never panics
  claim terminates

  rival = @turn.rival()
  var yard = @built_by(@turn, move), own = @tally(@turn), other = @tally(rival)
  if move == :bump { own.strokes -= 1 }

  // One stroke can free towers of both players. Both score, but only the mover can win a tie.
  own.points = min(own.points + scoring_places(yard, @turn).size, points_to_win)
  most_for_rival = if own.points == points_to_win { points_to_win - 1 } else { points_to_win }
  other.points = min(other.points + scoring_places(yard, rival).size, most_for_rival)

  tumble_scored(edit yard)
  (clay, ebony) = if @turn == :clay { (own, other) } else { (other, own) }
  var next = Game { yard, turn: rival, clay, ebony }
  is_stuck = other.strokes == 0 and next.winner() is none and next.moves(rival).is_empty()
  if is_stuck { next.turn = @turn }
  next
}

// Lists the towers that a player tops, and that stand exactly one short of the sky.
pub fn scoring_places(yard: Yard, player: Player) -> List<Place> {
  claim result.size == towers_scored(yard, player)
  claim every place: Place { result.has(place) == scores_at(yard, player, place) }

  var places = List<Place>()
  for place in 0..place_count {
    if yard.height(place) == yard.scoring_height() and yard.top(place) == player {
      places.push(place)
    }
  }

  places
}

pub spec fn scores_at(yard: Yard, player: Player, place: Place) -> Bool {
  tower = yard.towers[place]
  tower.size == yard.sky - 1 and tower[tower.size - 1].owner == player
}

pub spec fn towers_scored(yard: Yard, player: Player) -> Int {
  yard.towers.count(tower => tower.size == yard.sky - 1 and tower[tower.size - 1].owner == player)
}

// Gives the towers once those one short of the sky, in the places before `end`, have tumbled. They
// go from left to right, so the second still stands while the first one's mortars land.
pub spec fn tumbled_from_the_left(yard: Yard, end: Int) -> [Tower] {
  require 0 <= end <= place_count
  claim result.size == place_count

  if end == 0 { return yard.towers }
  (towers, place) = (tumbled_from_the_left(yard, end - 1), end - 1)
  if yard.towers[place].size == yard.sky - 1 { tumbled(towers, place) } else { towers }
}

fn tumble_scored(edit yard: Yard) {
  claim yard.towers == tumbled_from_the_left(old yard, place_count)
  claim yard.sky == old yard.sky
  claim every place in 0..place_count { yard.height(place) != yard.sky - 1 }
  claim every place in 0..place_count {
    yard.height(place) <= 2 or yard.towers[place] == old yard.towers[place]
  }

  claim every place in 0..place_count {
    if (old yard).is_wedged(place) { yard.towers[place] == old yard.towers[place] }
  }

  claim (old yard).towers.any(tower => tower.size == yard.sky - 1) or yard.towers == old yard.towers
  claim has_same_mortars(yard.towers, old yard.towers)

  for place in 0..place_count {
    invariant yard.towers == tumbled_from_the_left(old yard, place)

    if yard.height(place) == yard.scoring_height() { yard.tumble(place) }
  }
}
