import ./controls { Controls }
import ./ending { Banner }
import ./keys
import ./panel/panel { Panel }
import ./scene/scene { Scene }
import ./scoreboard { Scoreboard }
import ./session

must only panic explicitly

view Page() {
  <main class="light page" on.keydown={keys.press(event)}>
    <h1 class="sr-only">"The Sky Moves Up"</h1>
    <div class="stage">
      <Scoreboard/>
      <div class="picture"><Scene/></div>
      if session.is_over { <Banner/> }
      <Controls/>
    </div>
    <Panel/>
  </main>
}
