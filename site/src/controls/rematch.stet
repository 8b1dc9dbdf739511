// The buttons that are offered once someone has won.
import icons { Icon }
import ../looking_back
import ../rules/duel { Opponent }
import ../session

pub view RematchButtons() {
  setup = session.duel.setup

  <button
    class="choice leading"
    autofocus
    on.click={session.begin(setup.opponent, setup.starter.rival())}
  >
    <Icon name={icons.rotate_cw}/>
    "Play again"
  </button>
  <button id="look-back" class="choice" on.click={looking_back.open_at(0)}>
    <Icon name={icons.history}/>
    "Look back"
  </button>
  if session.duel.game.winner() == :clay and harder_than(setup.opponent) is some(next) {
    <button class="choice" on.click={session.begin(next, :clay)}>"Challenge {next.title}"</button>
  }
}

table harder_than(opponent: Opponent) -> Opponent? {
  :kofi => :esi
  :esi  => :aberewa
  else  => none
}
