// The remarks on a move that's being looked back at, and the buttons that step through the game.
import icons { Icon }
import ../looking_back
import ../marking
import ../panel/scale_words
import ../rules/duel { Turn }
import ../session

pub view Remarks(turn: Turn) {
  <div class="remarks" aria-live="polite">
    if marking.shown is some(review) and review.mark is some(mark) {
      <p><strong>"{mark.title}."</strong> " {scale_words.comparison(turn.before, review)}"</p>
    }
    if not marking.is_finished {
      <p class="arriving">"Marks are still arriving…"</p>
    } else if not marking.has_marks {
      <p>"No mistakes found."</p>
    }
  </div>
}

pub view LookBackButtons() {
  <button
    class="choice"
    disabled={looking_back.previous is none}
    on.click={looking_back.go_to(looking_back.previous)}
  >
    <Icon name={icons.chevron_left}/>
    "Previous"
  </button>
  <button
    class="choice"
    autofocus
    disabled={looking_back.next is none}
    on.click={looking_back.go_to(looking_back.next)}
  >
    "Next"
    <Icon name={icons.chevron_right}/>
  </button>
  <button
    class="choice"
    disabled={marking.next_mark is none}
    on.click={looking_back.go_to(marking.next_mark)}
  >
    "Next mark"
  </button>
  <button
    class="choice leading try"
    disabled={not (looking_back.index is some(index) and session.duel.can_try_from(index))}
    on.click={session.try_from_here()}
  >
    "Try from here"
  </button>
  <button class="choice quiet" on.click={looking_back.done()}>"Done"</button>
}
