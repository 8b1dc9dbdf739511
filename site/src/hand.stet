// The mortars that a person has picked up, and hasn't yet set down.
import ./rules/game { Carry, Refusal }
import ./rules/yard { Height, Place, Yard }
import ./session

pub data Load { from: Place, count: Height }
pub type Side = left | right
pub type Step = Int where -1 <= it <= 1
pub type Complaint = refused(Refusal) | still_holding

// What a person has picked out in a tower's column. Each mortar comes with the count of it and all
// that are above it.
pub type Aim =
  | whole_tower  // This is all that a key can name.
  | letter
  | standing(count: Height)
  | raised(count: Height)  // This mortar is part of the load that's held.
  | just_above             // This is the first level of air, over the top mortar as it's drawn.
  | high_above

// Counts the mortars that are left standing under a load.
pub fn Load.lowest_level(self, yard: Yard) -> Int { yard.height(@from) - @count }

// Whether a level of some place is in the load, or in the air over it.
pub fn Load.reaches_down_to(self, yard: Yard, place: Place, level: Int) -> Bool {
  place == @from and level >= @lowest_level(yard)
}

pub var held: Load? = none

// Whatever is held is the top of a tower that the person may move, and it's their turn.
tested claim if @held is some(load) {
  yard = session.duel.game.yard
  can_lift = yard.top(load.from) == session.duel.game.turn and not yard.is_wedged(load.from)
  session.is_persons_turn and can_lift and 1 <= load.count <= yard.height(load.from)
}

// This is why the last thing that the person tried didn't work.
pub var complaint: Complaint? = none

pub fn put_back() {
  @held = none
  @complaint = none
}

// Gives the carry that would take the load to the next tower on one side, allowed or not.
pub fn carry_to(side: Side) -> Carry? {
  load = try @held
  yard = session.duel.game.yard
  to = try if side == :left { yard.left_of(load.from) } else { yard.right_of(load.from) }
  Carry { from: load.from, to, count: load.count }
}

pub fn refusal(carry: Carry) -> Refusal? {
  session.duel.game.refusal(session.duel.game.turn, :carry(carry))
}

pub fn can_lift(place: Place) -> Bool { session.is_persons_turn and lift_refusal(place) is none }

fn lift_refusal(place: Place) -> Refusal? {
  game = session.duel.game
  if game.yard.top(place) != game.turn { return :not_on_top }
  if game.yard.is_wedged(place) { :wedged } else { none }
}

// Picks up the mortar that's aimed at, and all that are above it. If that would be too few to go
// anywhere, or there's no mortar to go by, it picks up the fewest that can go.
fn lift(place: Place, aim: Aim) {
  if not session.is_persons_turn { return }
  put_back()
  if session.duel.game.yard.height(place) == 0 { return }
  if lift_refusal(place) is some(reason) {
    @complaint = :refused(reason)
  } else {
    aimed_at = if aim is :standing(count) | :raised(count) { count } else { 1 }
    @held = Load { from: place, count: max(aimed_at, fewest_to_carry(place) else 1) }
  }
}

// Takes hold of something to drag. In a held load's column that's the load, just as it's shown,
// unless the aim is a mortar that still stands below it.
pub fn grab(place: Place, aim: Aim) {
  if @held?.from == place and aim is not :standing(_) {
    @complaint = none
  } else {
    lift(place, aim)
  }
}

pub fn can_carry_from(place: Place) -> Bool {
  session.is_persons_turn and fewest_to_carry(place) is not none
}

fn fewest_to_carry(from: Place) -> Height? {
  moves = session.duel.game.moves(session.duel.game.turn)
  moves
    .filter_map(move => if move is :carry(carry) and carry.from == from {
      some(carry.count)
    } else {
      none
    })
    .min()
}

pub fn change_count(step: Step) {
  load = @held else return
  count = load.count + step
  if 1 <= count <= session.duel.game.yard.height(load.from) { @held = Load { ..load, count } }
  @complaint = none
}

pub fn set_down(side: Side) {
  carry = carry_to(side) else return
  match refusal(carry) {
    some(reason) => @complaint = :refused(reason)
    none => session.play(:carry(carry))
  }
}

pub fn bump() {
  if @held is none { session.play(:bump) } else { @complaint = :still_holding }
}

// A tap sets the load down if it can, and otherwise picks up from the tower that was tapped.
pub fn tap(place: Place, aim: Aim) {
  load = @held else return lift(place, aim)
  game = session.duel.game
  if place == load.from {
    lift(place, aim)
    if aim == :whole_tower or @held == load { put_back() }
    return
  }

  side: Side = if place < load.from { :left } else { :right }
  is_own = game.yard.top(place) == game.turn
  if carry_to(side) is some(carry)
      and carry.to == place
      and (refusal(carry) is none or not is_own) {
    set_down(side)
  } else if is_own {
    lift(place, aim)
  } else {
    @complaint = :refused(:not_next)
  }
}
