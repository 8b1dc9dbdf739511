// The strip of earth under the yard, which says what's happening and has the buttons for a turn.
import icons { Icon }
import ./hand { Load, Side }
import ./looking_back
import ./marking
import ./panel/scale_words
import ./rules/duel { Opponent, Turn }
import ./session
import ./thinking
import ./words

live status = match session.showing {
  none => between_moves()
  some(showing) if showing.beat is :scoring | :tumbling =>
    words.scorers(session.duel.setup, showing.turn) else ""
  some(showing) => words.deed(session.duel.setup, showing.turn)
}

fn between_moves() -> Text {
  if looking_back.index is some(index) and looking_back.turn is some(turn) {
    return words.step(session.duel, index, turn)
  }

  match (hand.complaint, hand.held) {
    (some(:refused(reason)), _) => "{words.refusal(reason)}."
    (some(:still_holding), _) => words.still_holding
    (none, some(load)) => words.holding(session.duel.game.yard, load.from, load.count)
    (none, none) => words.situation(session.duel)
  }
}

pub view Controls() {
  <div class="controls" class.looking-back={looking_back.is_open}>
    <p role="status">{@status}</p>
    if looking_back.turn is some(turn) { <Remarks turn={turn}/> }
    <div class="choices">
      if looking_back.is_open {
        <LookBackButtons/>
      } else if session.is_over {
        <Rematch/>
      } else if hand.held is some(load) {
        <SetDownButton side={:left}/>
        <LoadSize load={load}/>
        <SetDownButton side={:right}/>
      } else {
        <BumpButton/>
        <WeighButton/>
      }
    </div>
  </div>
}

view BumpButton() {
  game = session.shown_game
  can_bump = session.is_persons_turn and game.refusal(game.turn, :bump) is none

  <button class="choice quiet bump" disabled={not can_bump} on.click={hand.bump()}>
    <Icon name={icons.arrow_up_to_line}/>
    <span>
      "Bump the sky"
      if session.is_persons_turn {
        <small>{words.forecast(session.duel.setup, game, :bump)}</small>
      }
    </span>
  </button>
}

view WeighButton() {
  <button
    class="choice quiet weigh"
    disabled={not session.is_persons_turn}
    aria-busy={thinking.ask_for_hint.running}
    on.click={thinking.ask_for_hint()}
  >
    <Icon name={icons.scale}/>
    <span>
      "Weigh it"
      if thinking.is_hint and thinking.verdict?.weighing.best() is some(best) {
        <small>"Best: {scale_words.plan(session.duel.game, best.move)}"</small>
      }
    </span>
  </button>
}

view SetDownButton(side: Side) {
  carry = hand.carry_to(side)
  is_allowed = carry is some(found) and hand.refusal(found) is none

  <button
    class="choice set-down to-{side.name}"
    disabled={not is_allowed}
    on.click={hand.set_down(side)}
  >
    <Icon name={if side == :left { icons.arrow_left } else { icons.arrow_right }}/>
    <span>
      if carry is some(found) {
        "Onto {words.letter(found.to)}"
        <small>{words.forecast(session.duel.setup, session.duel.game, :carry(found))}</small>
      } else {
        "No tower this way"
      }
    </span>
  </button>
}

view LoadSize(load: Load) {
  height = session.duel.game.yard.height(load.from)

  <div class="load-size" role="group" aria-label="Mortars held">
    <button
      class="choice"
      aria-label="Hold fewer"
      disabled={load.count == 1}
      on.click={hand.change_count(-1)}
    >
      <Icon name={icons.minus}/>
    </button>
    <b>"{load.count}"</b>
    <button
      class="choice"
      aria-label="Hold more"
      disabled={load.count == height}
      on.click={hand.change_count(1)}
    >
      <Icon name={icons.plus}/>
    </button>
    <button class="choice quiet" on.click={hand.put_back()}>"Put back"</button>
  </div>
}

view Rematch() {
  setup = session.duel.setup

  <button
    class="choice leading"
    autofocus
    on.click={session.begin(setup.opponent, setup.starter.rival())}
  >
    <Icon name={icons.rotate_cw}/>
    "Play again"
  </button>
  <button id="look-back" class="choice" on.click={looking_back.open_at(0)}>
    <Icon name={icons.history}/>
    "Look back"
  </button>
  if session.duel.game.winner() == :clay and harder_than(setup.opponent) is some(next) {
    <button class="choice" on.click={session.begin(next, :clay)}>"Challenge {next.title}"</button>
  }
}

table harder_than(opponent: Opponent) -> Opponent? {
  :kofi => :esi
  :esi  => :aberewa
  else  => none
}

view Remarks(turn: Turn) {
  <div class="remarks" aria-live="polite">
    if marking.shown is some(review) and review.mark is some(mark) {
      <p><strong>"{mark.title}."</strong> " {scale_words.comparison(turn.before, review)}"</p>
    }
    if not marking.is_finished {
      <p class="arriving">"Marks are still arriving…"</p>
    } else if not marking.has_marks {
      <p>"No mistakes found."</p>
    }
  </div>
}

view LookBackButtons() {
  <button
    class="choice"
    disabled={looking_back.previous is none}
    on.click={looking_back.go_to(looking_back.previous)}
  >
    <Icon name={icons.chevron_left}/>
    "Previous"
  </button>
  <button
    class="choice"
    autofocus
    disabled={looking_back.next is none}
    on.click={looking_back.go_to(looking_back.next)}
  >
    "Next"
    <Icon name={icons.chevron_right}/>
  </button>
  <button
    class="choice"
    disabled={marking.next_mark is none}
    on.click={looking_back.go_to(marking.next_mark)}
  >
    "Next mark"
  </button>
  <button
    class="choice leading try"
    disabled={not (looking_back.index is some(index) and session.duel.can_try_from(index))}
    on.click={session.try_from_here()}
  >
    "Try from here"
  </button>
  <button class="choice quiet" on.click={looking_back.done()}>"Done"</button>
}
