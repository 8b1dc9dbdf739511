// The opponent's turns and the person's hints, both of which end up on the scale.
import ./rules/duel { Setup }
import ./rules/game { Game }
import ./rules/weighing { Foresight, Weighing, hint_foresight, weigh }
import ./searching
import ./session

// The setup says who did the weighing, since the same game can come up again with other players.
pub data Verdict { setup: Setup, game: Game, weighing: Weighing }

var latest: Verdict? = none

// A verdict stays on the scale for its own turn. The opponent's also stays while it's answered.
pub live verdict = if @latest is some(latest) and is_recent(latest) { some(latest) } else { none }
pub live is_hint = @verdict is some(verdict) and session.duel.is_person(verdict.game.turn)

fn is_recent(found: Verdict) -> Bool {
  duel = session.duel
  if found.setup != duel.setup { return false }
  if found.game == duel.game { return true }

  // Another tab may have replied first, with a different build of the same worth.
  last = duel.turns.last() else return false
  was_made = last.before == found.game and found.weighing.best()?.move == last.move
  was_made and not duel.is_person(last.player())
}

task take_opponents_turn {
  run while session.is_waiting_for_move and not session.is_persons_turn
  restart on session.duel

  foresight = session.duel.setup.opponent.foresight else return

  // The reply is left to the tab where the person is playing, unless that one has been closed.
  await sleep(if session.is_following { 10s } else { 250ms })
  weighing = await put_on_scale(foresight, luck: Random.below(1000))

  // This gives the scale time to tip before the move is made.
  await sleep(750ms)
  session.play_for_opponent(weighing.best()?.move else panic("the opponent has no move"))
}

pub action ask_for_hint() {
  skip if running

  if session.is_persons_turn and not @is_hint { _ = await put_on_scale(hint_foresight, luck: 0) }
}

// A search for a turn that's over would keep the next hint waiting.
task drop_stale_hint {
  restart on session.duel

  ask_for_hint.stop()
}

fn put_on_scale(foresight: Foresight, luck: Size = 0) -> Weighing {
  (setup, game) = (session.duel.setup, session.duel.game)
  weighing = await searching.run(() => weigh(game, foresight, luck))
  @latest = Verdict { setup, game, weighing }
  weighing
}
