// Weighs each move that a person made, one at a time, while the game is being looked back at.
import ./looking_back
import ./rules/marks { Mark, Review, review }
import ./searching
import ./session

// Each is kept under its move's position in the duel's turns.
var reviews = Map<Size, Review>()

// A review is never left over from another duel, or made of an opponent's move.
tested claim every index, found in @reviews {
  session.duel.turns.get(index) is some(turn)
    and session.duel.is_person(turn.player())
    and turn.move == found.made.move
}

pub live shown: Review? = if looking_back.index is some(index) { @reviews.get(index) } else { none }
pub live is_finished = next_to_weigh() is none
pub live has_marks = @reviews.any((_, found) => found.mark is not none)

pub live next_mark: Size? = if looking_back.index is some(shown) {
  @reviews.keys().filter(index => index > shown and mark_at(index) is not none).min()
} else {
  none
}

pub fn mark_at(index: Size) -> Mark? {
  if looking_back.is_open { @reviews.get(index)?.mark } else { none }
}

pub fn forget() { @reviews = Map() }

// They're weighed in order, so Next mark never passes over one that's yet to arrive.
fn next_to_weigh() -> Size? {
  for index, turn in session.duel.turns {
    if session.duel.is_person(turn.player()) and not @reviews.has(index) { return index }
  }

  none
}

task weigh_moves {
  run while looking_back.is_open
  restart on session.duel

  while next_to_weigh() is some(index) {
    turn = copy session.duel.turns[index]
    found = await searching.run(() => review(turn))
    @reviews[index] = found
  }
}
