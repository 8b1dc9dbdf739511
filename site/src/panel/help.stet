// The rules, each with a picture that the real rules work out from a yard and a move.
import widgets/dialog
import ../keys { KeySheet }
import ../rules/game { Carry, Game, Move, Tally }
import ../rules/notation { read_yard }
import ../rules/yard { Yard, first_sky }
import ../scene/geometry { level_height, place_width }
import ../scene/mortar { MortarShape, StarShape }

// The pictures show only this many places, from the left.
const places_shown = 2

pub view Help(on.close) {
  <dialog.Dialog class="help" aria-labelledby="help-title" on.close={on.close()}>
    <header>
      <h2 id="help-title">"How to play"</h2>
      <button class="primary" on.click={on.close()}>"Got it"</button>
    </header>
    <p>
      "A tower belongs to whoever's mortar is on top. On your turn, either carry or bump. "
      <b>"The first to score three times wins."</b>
    </p>
    <div class="lessons">
      <Lesson title="Carry" yard="ec e . . ece cec c ec" move={carry(2)}>
        "Lift any number of mortars from the top of a tower of yours. Set them, in the same order, "
        "on the next tower to the left or right. It must end up taller than yours was."
      </Lesson>
      <Lesson title="Score" yard="cec ce . . ece e c ec" move={carry(2)}>
        "A tower that comes exactly one short of the sky is a point for its owner. Then it tumbles: "
        "from the bottom up, each mortar rolls to the lowest place that's nearest."
      </Lesson>
      <Lesson title="Bump" yard="ce ce . . ece cec c c" move={:bump}>
        "You have three pestle strokes. Each lifts the sky one level, for good. Here Ebony was "
        "about to make 4, and now needs 5."
      </Lesson>
      <Lesson title="Wedge" yard="ceeec . . . ece c c ce" move={:bump}>
        "A tower that's built right up to the sky doesn't score, and can't move. But the next "
        "stroke, by either player, leaves it one short, and then it scores."
      </Lesson>
    </div>
    <section class="going-back">
      <h3>"Going back"</h3>
      <p>
        "During a game, press "
        <b>"Back to here"</b>
        " beside a person's move in the tale to return "
        "to just before it. That move and the later ones are dropped at once. The sky never comes "
        "down, so only moves since the last bump have the button, and none from before a second try."
      </p>
    </section>
    <section class="afterward">
      <h3>"After a game"</h3>
      <p>
        "Once someone has won, press " <b>"Look back"</b> " or choose a move in the tale. "
        "Previous and Next step through the game, and Done returns to its end. Each move that a "
        "person made is weighed against the best one, and Next mark goes to the next mistake."
      </p>
      <ul>
        <li><b>"Gave the game away:"</b> " it loses, and the best move doesn't."</li>
        <li><b>"Missed a sure win:"</b> " the best move wins, and it doesn't."</li>
        <li><b>"Slip:"</b> " neither wins or loses, but it's worth at least 0.50 less."</li>
      </ul>
      <p>
        <b>"Try from here"</b> " replaces the finished game with a second try from the position "
        "that's shown. The moves from before that can't be taken back."
      </p>
    </section>
    <details>
      <summary>"Rare cases"</summary>
      <ul>
        <li>"Mortars pass over bare ground to reach the next tower, and never through the sky."</li>
        <li>
          "You must move if you can, even if only a bump is left. If you can't, you're skipped."
        </li>
        <li>"Once all six strokes are spent, no tower may be wedged."</li>
        <li>
          "A tumbling mortar may land where its tower stood. Between two places that are as low and "
          "as near, it rolls right from towers A to D, and left from E to H."
        </li>
        <li>"If one stroke frees two towers, both score, and then the left one tumbles first."</li>
        <li>"If one stroke would bring both players to three, whoever struck it wins."</li>
        <li>"A move can be taken back, unless the sky has risen since."</li>
      </ul>
    </details>
    <details>
      <summary>"Keyboard"</summary>
      <p>"Press a tower's letter to lift from it, or to set down on it."</p>
      <KeySheet/>
    </details>
  </dialog.Dialog>
}

fn carry(count: Int) -> Move { :carry(Carry { from: 0, to: 1, count }) }

fn built_by_clay(yard: Yard, move: Move) -> Yard {
  game = Game.of(yard, :clay, Tally {}, Tally {}) else panic("a lesson has no game")
  if game.refusal(:clay, move) is not none { panic("a lesson's move isn't allowed") }
  game.built_by(:clay, move)
}

view Lesson(title: Str, yard: Str, move: Move, children: view()) {
  before = read_yard(yard, first_sky) else panic("a lesson has no yard")

  <section class="lesson">
    <svg viewBox="0 -320 470 334" aria-hidden="true">
      <Sketch yard={before} x={0}/>
      <path class="arrow" d="M214-130h40m-14-14l14 14l-14 14"/>
      <Sketch yard={built_by_clay(before, move)} x={270}/>
    </svg>
    <div><h3>{title}</h3><p>children()</p></div>
  </section>
}

view Sketch(yard: Yard, x: Int) {
  hem = -yard.sky * level_height

  <g class="sketch" transform="translate({x} 0)">
    <rect class="daylight" y="-320" width="200" height="320"/>
    <rect class="cloth" y="-320" width="200" height={320 + hem}/>
    <rect class="hem" y={hem - 8} width="200" height="8"/>
    <path class="line" d="M6 {hem + level_height}H196"/>
    <rect class="earth" width="200" height="14"/>
    for place in 0..places_shown {
      <g transform="translate({59 + place * place_width} 0)">
        for level, mortar in yard.towers[place] key mortar.id {
          <g transform="translate(0 {-level * level_height})">
            <MortarShape owner={mortar.owner}/>
          </g>
        }
        if yard.height(place) == yard.scoring_height() {
          <g class="star" transform="translate(0 {hem + 22}) scale(2.2)"><StarShape/></g>
        }
      </g>
    }
  </g>
}
