// The mortars that a person has picked up, and hasn't yet set down.
import ./rules/game { Carry, Refusal }
import ./rules/yard { Height, Place }
import ./session

pub data Load { from: Place, count: Height }
pub type Side = left | right
pub type Step = Int where -1 <= it <= 1
pub type Complaint = refused(Refusal) | still_holding

pub var held: Load? = none

// Whatever is held is the top of a tower that the person may move, and it's their turn.
tested claim if @held is some(load) {
  yard = session.duel.game.yard
  can_lift = yard.top(load.from) == session.duel.game.turn and not yard.is_wedged(load.from)
  session.is_persons_turn and can_lift and 1 <= load.count <= yard.height(load.from)
}

// This is why the last thing that the person tried didn't work.
pub var complaint: Complaint? = none

pub fn put_back() {
  @held = none
  @complaint = none
}

// Gives the carry that would take the load to the next tower on one side, allowed or not.
pub fn carry_to(side: Side) -> Carry? {
  load = try @held
  yard = session.duel.game.yard
  to = try if side == :left { yard.left_of(load.from) } else { yard.right_of(load.from) }
  Carry { from: load.from, to, count: load.count }
}

pub fn refusal(carry: Carry) -> Refusal? {
  session.duel.game.refusal(session.duel.game.turn, :carry(carry))
}

// Picks up the mortar at `level` and all that are above it. If that would be too few to go
// anywhere, or there's no mortar to go by, it picks up the fewest that can go.
fn lift(place: Place, level: Int?) {
  if not session.is_persons_turn { return }
  game = session.duel.game
  height = game.yard.height(place)
  put_back()
  if height == 0 { return }
  if game.yard.top(place) != game.turn {
    @complaint = :refused(:not_on_top)
  } else if game.yard.is_wedged(place) {
    @complaint = :refused(:wedged)
  } else {
    pointed_at = if level is some(under) and 0 <= under < height { height - under } else { 1 }
    @held = Load { from: place, count: max(pointed_at, fewest_to_carry(place) else 1) }
  }
}

// Takes hold of something to drag. In a held load's column that's the load, just as it's shown,
// unless `level` is that of a mortar that still stands below it.
pub fn grab(place: Place, level: Int?) {
  load = @held else return lift(place, level)
  kept = session.duel.game.yard.height(load.from) - load.count
  is_on_standing_mortar = level is some(under) and 0 <= under < kept
  if place != load.from or is_on_standing_mortar { lift(place, level) } else { @complaint = none }
}

pub fn can_carry_from(place: Place) -> Bool {
  session.is_persons_turn and fewest_to_carry(place) is not none
}

fn fewest_to_carry(from: Place) -> Height? {
  moves = session.duel.game.moves(session.duel.game.turn)
  moves
    .filter_map(move => if move is :carry(carry) and carry.from == from {
      some(carry.count)
    } else {
      none
    })
    .min()
}

pub fn change_count(step: Step) {
  load = @held else return
  count = load.count + step
  if 1 <= count <= session.duel.game.yard.height(load.from) { @held = Load { ..load, count } }
  @complaint = none
}

pub fn set_down(side: Side) {
  carry = carry_to(side) else return
  match refusal(carry) {
    some(reason) => @complaint = :refused(reason)
    none => session.play(:carry(carry))
  }
}

pub fn bump() {
  if @held is none { session.play(:bump) } else { @complaint = :still_holding }
}

// A tap sets the load down if it can, and otherwise picks up from the tower that was tapped.
pub fn tap(place: Place, level: Int?) {
  load = @held else return lift(place, level)
  game = session.duel.game
  if place == load.from {
    lift(place, level)
    if level is none or @held == load { put_back() }
    return
  }

  side: Side = if place < load.from { :left } else { :right }
  is_own = game.yard.top(place) == game.turn
  if carry_to(side) is some(carry)
      and carry.to == place
      and (refusal(carry) is none or not is_own) {
    set_down(side)
  } else if is_own {
    lift(place, level)
  } else {
    @complaint = :refused(:not_next)
  }
}
