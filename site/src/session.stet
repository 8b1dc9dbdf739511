// The duel that's being played, and the showing of each move. A move is made and saved at once,
// and the picture then catches up with it, one beat at a time.
import storage
import ./hand
import ./looking_back
import ./marking
import ./rules/duel { Duel, Opponent, Setup, Turn }
import ./rules/game { Move }
import ./rules/openings { opening_count }
import ./rules/yard { Player }
import ./saved { SavedDuel }
import ./sound

pub type Beat = winding_up | landing | scoring | tumbling
pub data Showing { turn: Turn, beat: Beat }

live saved = storage.slot("duel", SavedDuel {}, on.outside_change: follow_other_tab())

pub var duel = @saved.value.resume()
pub var showing: Showing? = none

// Whether the latest change to the duel was made in another tab.
pub var is_following = false

// The score and the turn change only when the picture has caught up.
pub live shown_game = match @showing {
  some(Showing { turn, beat: :winding_up | :landing }) => turn.before
  else => looking_back.turn?.before else @duel.game
}

pub live shown_yard = match @showing {
  some(Showing { turn, beat: :landing | :scoring }) => turn.built()
  else => @shown_game.yard
}

pub live is_over = @showing is none and @duel.game.winner() is not none
pub live has_banner = @is_over and not looking_back.is_open
pub live is_waiting_for_move = @showing is none and @duel.game.winner() is none
pub live is_persons_turn = @is_waiting_for_move and @duel.is_person(@duel.game.turn)
pub live can_take_back = not looking_back.is_open and @duel.turn_to_take_back() is not none

// Makes a person's move. It does nothing if it isn't their turn, or the rules refuse the move.
pub fn play(move: Move) {
  // A stroke can't be taken back, so no key, button or gesture may spend one from under a load.
  proved require move != :bump or hand.held is none

  if @is_persons_turn { make_move(move) }
}

pub fn play_for_opponent(move: Move) {
  if not @duel.is_person(@duel.game.turn) { make_move(move) }
}

fn make_move(move: Move) {
  var next = @duel
  if next.play(move) and change_to(next) {
    show(@duel.turns.last() else panic("a move that was made is in the list"))
  }
}

pub fn take_back() {
  if not @can_take_back { return }
  var earlier = @duel
  earlier.take_back()
  _ = change_to(earlier)
}

// On a phone the page is scrolled down to the tale, so this brings the yard back into view.
pub fn go_back_to(index: Size) {
  var earlier = @duel
  if earlier.go_back_to(index) and change_to(earlier) { Window.scroll_into_view("stage") }
}

// Starts a new duel, always in a different yard from the last one.
pub fn begin(opponent: Opponent, starter: Player) {
  opening = (@duel.setup.opening + 1 + Random.below(opening_count - 1)) % opening_count
  _ = change_to(Duel(Setup { opponent, opening, starter }))
}

// Replaces the finished duel with a second try from the move that's being looked back at.
pub fn try_from_here() {
  index = looking_back.index else return
  if @duel.try_from(index) is some(second) { _ = change_to(second) }
}

// Makes a change and saves it. A tab that was frozen may have missed another tab's moves, and then
// it catches up instead, and returns false.
fn change_to(take next: Duel) -> Bool {
  before = @duel
  @saved.read_again()
  if @duel != before { return false }
  @saved.set(SavedDuel.of(next))
  start_from(next, is_following: false)
  true
}

// If what's saved has been erased or can't be played, the duel in this tab is all that's left.
fn follow_other_tab() {
  found = @saved.found else return
  newer = Duel.replay(found.setup, found.moves, try_start: found.try_start) else return
  if newer != @duel { start_from(newer, is_following: true) }
}

// Takes up a duel, and drops whatever was going on before it.
fn start_from(take next: Duel, is_following: Bool) {
  @duel = next
  @is_following = is_following
  show.stop()
  @showing = none
  hand.put_back()
  looking_back.close()
  marking.forget()
}

action show(turn: Turn) {
  restart if running

  if turn.move == :bump {
    await hold_beat(turn, :winding_up, 280ms)
  } else if not @duel.is_person(turn.player()) {
    // A person has already lifted their load, but the opponent has yet to.
    await hold_beat(turn, :winding_up, 500ms)
  }

  await hold_beat(turn, :landing, 520ms)
  if not turn.scoring_places().is_empty() {
    await hold_beat(turn, :scoring, 900ms)
    await hold_beat(turn, :tumbling, 750ms)
  }

  @showing = none
}

fn hold_beat(turn: Turn, beat: Beat, time: Duration) {
  @showing = Showing { turn, beat }
  make_sound(turn, beat)
  await sleep(time)
}

fn make_sound(turn: Turn, beat: Beat) {
  match (beat, turn.move) {
    (:winding_up, _) => {}
    (:landing, :carry(carry)) => sound.knock(turn.built().height(carry.to))
    (:landing, :bump) => sound.thump()
    (:scoring, _) => sound.chime()
    (:tumbling, _) => sound.clatter()
  }
}
