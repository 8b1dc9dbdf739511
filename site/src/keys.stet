// The keyboard's commands.
import browser
import widgets/shortcuts { Command }
import ./hand { Side, Step }
import ./looking_back
import ./panel/panel { Popup }
import ./rules/yard { Place, place_count }
import ./session
import ./thinking
import ./words

pub type Action =
  | tap(Place)
  | hold(step: Step)
  | set_down(Side)
  | put_back
  | bump
  | weigh
  | take_back
  | look_back
  | previous_move
  | next_move
  | done_looking
  | open(Popup)

const holding_commands: List<Command<Action>> = [
  Command { id: :hold(1), label: "Hold more", keys: "up" },
  Command { id: :hold(-1), label: "Hold fewer", keys: "down" },
  Command { id: :set_down(:left), label: "Set down on the left", keys: "left" },
  Command { id: :set_down(:right), label: "Set down on the right", keys: "right" },
  Command { id: :put_back, label: "Put back", keys: "escape" },
]

const looking_commands: List<Command<Action>> = [
  Command { id: :previous_move, label: "Looking back: previous move", keys: "left" },
  Command { id: :next_move, label: "Looking back: next move", keys: "right" },
  Command { id: :done_looking, label: "Looking back: done", keys: "escape" },
]

const game_commands: List<Command<Action>> = [
  Command { id: :bump, label: "Bump the sky", keys: "s" },
  Command { id: :weigh, label: "Weigh it", keys: "w" },
  Command { id: :take_back, label: "Take back", keys: "u" },
  Command { id: :open(:new_game), label: "New game", keys: "n" },
  Command { id: :open(:help), label: "How to play", keys: "?" },
  Command { id: :look_back, label: "Look back", keys: "l" },
]

var listener = shortcuts.Listener()

pub fn press(event: KeyEvent) {
  // With nothing to carry or step through, the arrows are left to scroll the page.
  var commands = place_commands() + game_commands
  if hand.held is not none { commands.extend(holding_commands) }
  if looking_back.is_open { commands.extend(looking_commands) }
  chosen = @listener.press(event, commands) else return

  // A key that's held down would otherwise put back what it lifted, or spend a second stroke.
  if not event.repeat or chosen is :hold(_) { run(chosen) }
}

// The focus can move while Space or Enter is down, as it does to Play again, and a repeat would
// then press the control that it came to. This listens on the document to hear dialogs' keys too.
pub fn ignore_repeated_presses() {
  document.on_keydown(event => ignore_repeat(event), capture: true)
}

fn ignore_repeat(event: KeyboardEvent) {
  if not event.repeat or event.key is not " " | "Enter" { return }

  // Anywhere else, a held Space is left to scroll.
  if event.target_element?.matches("button, input, summary") == true { event.prevent_default() }
}

fn place_commands() -> List<Command<Action>> {
  List.filled_by(place_count, place => {
    letter = words.letter(place)
    Command { id: Action.tap(place), label: "Tower {letter}", keys: letter.lower_ascii() }
  })
}

fn run(chosen: Action) {
  match chosen {
    :tap(place) => hand.tap(place, :whole_tower)
    :hold(step) => hand.change_count(step)
    :set_down(side) => hand.set_down(side)
    :put_back => hand.put_back()
    :bump => hand.bump()
    :weigh => thinking.ask_for_hint()
    :take_back => session.take_back()
    :look_back => if not looking_back.is_open { looking_back.open_at(0) }
    :previous_move => looking_back.go_to(looking_back.previous)
    :next_move => looking_back.go_to(looking_back.next)
    :done_looking => looking_back.done()
    :open(popup) => panel.open(popup)
  }
}

pub view KeySheet() {
  <shortcuts.Sheet commands={holding_commands + game_commands + looking_commands}/>
}
