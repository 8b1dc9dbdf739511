// The line that says what's happening.
import ../hand
import ../looking_back
import ../session
import ../words

live status = match session.showing {
  none => between_moves()
  some(showing) if showing.beat is :scoring | :tumbling =>
    words.scorers(session.duel.setup, showing.turn) else ""
  some(showing) => words.deed(session.duel.setup, showing.turn)
}

fn between_moves() -> Text {
  if looking_back.index is some(index) and looking_back.turn is some(turn) {
    return words.step(session.duel, index, turn)
  }

  match (hand.complaint, hand.held) {
    (some(:refused(reason)), _) => "{words.refusal(reason)}."
    (some(:still_holding), _) => words.still_holding
    (none, some(load)) => words.holding(session.duel.game.yard, load.from, load.count)
    (none, none) => words.situation(session.duel)
  }
}

pub view StatusLine() {
  <p role="status">{@status}</p>
}
