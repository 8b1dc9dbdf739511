// The keyboard's commands.
import widgets/shortcuts { Command }
import ./hand { Side, Step }
import ./panel/panel { Popup }
import ./rules/yard { Place, place_count }
import ./session
import ./thinking
import ./words

pub type Action =
  | tap(Place)
  | hold(step: Step)
  | set_down(Side)
  | put_back
  | bump
  | weigh
  | take_back
  | open(Popup)

const holding_commands: List<Command<Action>> = [
  Command { id: :hold(1), label: "Hold more", keys: "up" },
  Command { id: :hold(-1), label: "Hold fewer", keys: "down" },
  Command { id: :set_down(:left), label: "Set down on the left", keys: "left" },
  Command { id: :set_down(:right), label: "Set down on the right", keys: "right" },
  Command { id: :put_back, label: "Put back", keys: "escape" },
]

const game_commands: List<Command<Action>> = [
  Command { id: :bump, label: "Bump the sky", keys: "s" },
  Command { id: :weigh, label: "Weigh it", keys: "w" },
  Command { id: :take_back, label: "Take back", keys: "u" },
  Command { id: :open(:new_game), label: "New game", keys: "n" },
  Command { id: :open(:help), label: "How to play", keys: "?" },
]

var listener = shortcuts.Listener()

pub fn press(event: KeyEvent) {
  // With nothing held, the arrows are left to scroll the page.
  var commands = place_commands() + game_commands
  if hand.held is not none { commands.extend(holding_commands) }
  chosen = @listener.press(event, commands) else return

  // A key that's held down would otherwise put back what it lifted, or spend a second stroke.
  if not event.repeat or chosen is :hold(_) { run(chosen) }
}

fn place_commands() -> List<Command<Action>> {
  List.filled_by(place_count, place => {
    letter = words.letter(place)
    Command { id: Action.tap(place), label: "Tower {letter}", keys: letter.lower_ascii() }
  })
}

fn run(chosen: Action) {
  match chosen {
    :tap(place) => hand.tap(place, none)
    :hold(step) => hand.change_count(step)
    :set_down(side) => hand.set_down(side)
    :put_back => hand.put_back()
    :bump => hand.bump()
    :weigh => thinking.ask_for_hint()
    :take_back => session.take_back()
    :open(popup) => panel.open(popup)
  }
}

pub view KeySheet() {
  <shortcuts.Sheet commands={holding_commands + game_commands}/>
}
