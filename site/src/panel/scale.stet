// A brass scale for gold dust, with the best build in one pan and the bump in the other.
import ../looking_back
import ../marking
import ../rules/weighing { Choice }
import ../scene/mortar { MortarShape }
import ../session
import ../thinking { Verdict }
import ../words
import ./scale_words { Tilt }

live shown: Verdict? = match looking_back.turn {
  some(turn) => marking.shown.map(review => Verdict {
    setup: session.duel.setup,
    game: turn.before,
    weighing: review.weighing,
  })
  none => thinking.verdict
}

pub view Scale() {
  verdict = @shown

  <section class="scale" aria-labelledby="scale-title">
    <h2 id="scale-title">"Build or bump?"</h2>
    <Balance verdict={verdict}/>
    <dl class="pans">
      <Reading title="Build" choice={verdict?.weighing.build} lacking="nothing to carry"/>
      <Reading title="Bump" choice={verdict?.weighing.bump} lacking="no strokes left"/>
    </dl>
    if verdict is some(found) and found.weighing.best() is some(best) {
      <p class="reasoning">{scale_words.reasoning(session.duel, found.game, best.move)}</p>
      <small>"The figures estimate the lead in points for {whom(found)}."</small>
    } else {
      <p class="reasoning">"Every turn is a choice between piling higher and spending a stroke."</p>
      if looking_back.turn is some(turn) and not session.duel.is_person(turn.player()) {
        <small>"{session.duel.setup.opponent.title}'s moves aren't weighed."</small>
      } else if looking_back.is_open {
        <small>"This move is yet to be weighed."</small>
      } else if not session.is_over {
        <small>"Press Weigh it to put your own choices in the pans."</small>
      }
    }
  </section>
}

fn whom(verdict: Verdict) -> Text {
  name = words.name(session.duel.setup, verdict.game.turn)
  if name == "You" { "you" } else { name }
}

view Balance(verdict: Verdict?) {
  tilt = verdict.map(found => scale_words.tilt(found.weighing)) else 0

  <svg viewBox="-150 -30 300 142" aria-hidden="true">
    <path class="brass" d="M-3 0H3V92Q5 100 30 104V109H-30V104Q-5 100-3 92Z"/>
    <g class="beam" style.rotate="{tilt}deg">
      <path class="brass" d="M-88-2L0-4.5L88-2V2L0 4.5L-88 2ZM-3-4L0-24L3-4Z"/>
      <Pan x={-86} tilt={tilt}>
        <g
          class="load"
          class.missing={verdict?.weighing.build is none}
          transform="translate(0 62) scale(0.56)"
        >
          <MortarShape owner={verdict?.game.turn else :clay}/>
        </g>
      </Pan>
      <Pan x={86} tilt={tilt}>
        <path
          class="load pestle"
          class.missing={verdict?.weighing.bump is none}
          d="M-2 0h4l1-40h-6ZM-3-2Q-8 12-7 18H7Q8 12 3-2Z"
          transform="translate(-6 50) rotate(58)"
        />
      </Pan>
    </g>
    <circle class="brass" r="7"/>
  </svg>
}

// A pan turns back by the beam's tilt, so that it always hangs straight down.
view Pan(x: Int, tilt: Tilt, children: view()) {
  <g transform="translate({x} 0)">
    <g class="pan" style.rotate="{-tilt}deg">
      <path class="cords" d="M-38 62L0 0L38 62"/>
      children()
      <path class="brass" d="M-40 62H40Q32 78 0 78Q-32 78-40 62Z"/>
      <circle class="brass" r="4"/>
    </g>
  </g>
}

view Reading(title: Str, choice: Choice?, lacking: Str) {
  <div class.heavier={choice is not none and choice == @shown?.weighing.best()}>
    <dt>{title}</dt>
    if @shown is some(verdict) {
      if choice is some(found) {
        <dd class="worth">{scale_words.worth(found)}</dd>
        <dd class="plan">{scale_words.plan(verdict.game, found.move)}</dd>
      } else {
        <dd class="plan">{lacking}</dd>
      }
    }
  </div>
}
