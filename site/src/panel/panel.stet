// The column beside the yard, or under it on a phone.
import icons { Icon }
import widgets/tooltips
import ../looking_back
import ../session
import ../sound
import ../words
import ./help { Help }
import ./new_game { NewGame }
import ./scale { Scale }
import ./story { Story }

pub type Popup = help | new_game

var popup: Popup? = none

pub fn open(chosen: Popup) { @popup = chosen }

pub view Panel() {
  <aside class="panel">
    <div class="tools">
      <button class="primary" on.click={open(:help)}>"How to play"</button>
      <button on.click={open(:new_game)}>"New game"</button>
      <TakeBackButton/>
      <SoundButton/>
    </div>
    <Scale/>
    <Story/>
    match @popup {
      some(:help) => <Help on.close={@popup = none}/>
      some(:new_game) => <NewGame on.close={@popup = none}/>
      none => {}
    }
    <tooltips.Tooltips/>
  </aside>
}

// This stays in reach when it can't be used, so that its tooltip can say why.
view TakeBackButton() {
  <button
    class="icon"
    aria-label="Take back"
    aria-disabled={not session.can_take_back}
    data-tip={words.take_back_tip(session.duel, is_looking_back: looking_back.is_open)}
    on.click={session.take_back()}
  >
    <Icon name={icons.undo_2}/>
  </button>
}

view SoundButton() {
  label = if sound.is_muted { "Turn sound on" } else { "Turn sound off" }

  <button class="icon" aria-label={label} data-tip={label} on.click={sound.toggle()}>
    <Icon name={if sound.is_muted { icons.volume_x } else { icons.volume_2 }}/>
  </button>
}
