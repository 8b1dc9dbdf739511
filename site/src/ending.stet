// The banner that's shown once someone has won.
import ./rules/game { points_to_win }
import ./scene/mortar { StarShape }
import ./session
import ./words

pub view Banner() {
  duel = session.duel

  <div class="ending">
    <div class="stars" aria-hidden="true">
      for nth in 0..points_to_win {
        <svg viewBox="-11 -11 22 22" style.animation-delay="{nth * 180}ms"><StarShape/></svg>
      }
    </div>
    <h2>{words.situation(duel)}</h2>
    <p>{words.epilogue(duel.game)}</p>
  </div>
}
