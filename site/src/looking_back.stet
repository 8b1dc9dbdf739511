// Stepping through a finished duel. This only chooses which of its turns is shown.
import ./rules/duel { Turn }
import ./session

// This is the shown move's position in the duel's turns, or none if nobody is looking back.
pub var index: Size? = none

// Only a finished game is looked back at, and only at a move that it has.
tested claim if @index is some(index) { session.is_over and index < session.duel.turns.size }

pub live is_open = @index is not none
pub live turn: Turn? = if @index is some(index) { session.duel.turns.get(index) } else { none }

pub live previous: Size? = if @index is some(index) and index > 0 { index - 1 } else { none }

pub live next: Size? = if @index is some(index) and index + 1 < session.duel.turns.size {
  index + 1
} else {
  none
}

// With no move to go to, it stays where it is.
pub fn go_to(target: Size?) {
  if session.is_over and target is not none { @index = target }
}

// On a phone the page may be scrolled down to the tale, so this brings the yard back into view.
pub fn open_at(target: Size) {
  go_to(target)
  if @is_open { Window.scroll_into_view("stage") }
}

// Play again would take the focus, where one more press of Enter would lose the finished game.
pub fn done() {
  close()
  Window.focus("look-back")
}

pub fn close() { @index = none }
