import worker
import ./controls/controls { Controls }
import ./ending { Banner }
import ./keys
import ./looking_back
import ./panel/panel { Panel }
import ./scene/scene { Scene }
import ./scoreboard { Scoreboard }
import ./searching
import ./session

must only panic explicitly

// A worker's script may never come, and searching.stet is what limits the wait for it.
claim never uses worker.Workers except [searching.run]

// From this level up, style.css makes room for the sky's label under the scoreboard.
const first_high_sky = 10

view Page() {
  <main class="light page" on.mount={keys.ignore_repeated_presses()} on.keydown={keys.press(event)}>
    <h1 class="sr-only">"The Sky Moves Up"</h1>
    <div id="stage" class="stage" class.looking-back={looking_back.is_open}>
      <Scoreboard/>
      <div class="picture" class.high-sky={session.shown_yard.sky >= first_high_sky}><Scene/></div>
      if session.has_banner { <Banner/> }
      <Controls/>
    </div>
    <Panel/>
  </main>
}
