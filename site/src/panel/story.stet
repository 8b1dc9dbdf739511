import ../session
import ../words

// Lists the moves so far, newest first.
pub view Story() {
  duel = session.duel

  // The move that's being shown is left out, so as not to give away how it ends.
  told = duel.turns.size - if session.showing is none { 0 } else { 1 }

  <section class="story" aria-labelledby="story-title">
    <h2 id="story-title">"The tale so far"</h2>
    if told == 0 {
      <p>
        "Long ago the sky hung close to the earth. A woman pounding fufu knocked it with her pestle, "
        "again and again, until it drew away. So the people piled up their mortars to reach it, "
        "and came just one short."
      </p>
    } else {
      <ol reversed tabindex="0" aria-label="Moves">
        for index in reverse 0..told {
          turn = duel.turns[index]
          <li class={turn.player().name}>
            {words.deed(duel.setup, turn)}
            if words.scorers(duel.setup, turn) is some(news) { " " <strong>{news}</strong> }
            if words.skipped(duel.setup, turn) is some(reason) { " {reason}" }
          </li>
        }
      </ol>
    }
  </section>
}
