// The buttons for a turn, which depend on whether a load is held.
import icons { Icon }
import ../hand { Load, Side }
import ../panel/scale_words
import ../session
import ../thinking
import ../words

pub view TurnButtons() {
  if hand.held is some(load) {
    <SetDownButton side={:left}/>
    <LoadSize load={load}/>
    <SetDownButton side={:right}/>
  } else {
    <BumpButton/>
    <WeighButton/>
  }
}

view BumpButton() {
  game = session.shown_game
  can_bump = session.is_persons_turn and game.refusal(game.turn, :bump) is none

  <button class="choice quiet bump" disabled={not can_bump} on.click={hand.bump()}>
    <Icon name={icons.arrow_up_to_line}/>
    <span>
      "Bump the sky"
      if session.is_persons_turn {
        <small>{words.forecast(session.duel.setup, game, :bump)}</small>
      }
    </span>
  </button>
}

view WeighButton() {
  <button
    class="choice quiet weigh"
    disabled={not session.is_persons_turn}
    aria-busy={thinking.ask_for_hint.running}
    on.click={thinking.ask_for_hint()}
  >
    <Icon name={icons.scale}/>
    <span>
      "Weigh it"
      if thinking.is_hint and thinking.verdict?.weighing.best() is some(best) {
        <small>"Best: {scale_words.plan(session.duel.game, best.move)}"</small>
      }
    </span>
  </button>
}

view SetDownButton(side: Side) {
  carry = hand.carry_to(side)
  is_allowed = carry is some(found) and hand.refusal(found) is none

  <button
    class="choice set-down to-{side.name}"
    disabled={not is_allowed}
    on.click={hand.set_down(side)}
  >
    <Icon name={if side == :left { icons.arrow_left } else { icons.arrow_right }}/>
    <span>
      if carry is some(found) {
        "Onto {words.letter(found.to)}"
        <small>{words.forecast(session.duel.setup, session.duel.game, :carry(found))}</small>
      } else {
        "No tower this way"
      }
    </span>
  </button>
}

view LoadSize(load: Load) {
  height = session.duel.game.yard.height(load.from)

  <div class="load-size" role="group" aria-label="Mortars held">
    <button
      class="choice"
      aria-label="Hold fewer"
      disabled={load.count == 1}
      on.click={hand.change_count(-1)}
    >
      <Icon name={icons.minus}/>
    </button>
    <b>"{load.count}"</b>
    <button
      class="choice"
      aria-label="Hold more"
      disabled={load.count == height}
      on.click={hand.change_count(1)}
    >
      <Icon name={icons.plus}/>
    </button>
    <button class="choice quiet" on.click={hand.put_back()}>"Put back"</button>
  </div>
}
