// Opens the page on a duel, by saving that duel before the page loads.
import json
import test_tabs { BrowserTab, open_blank_tab }
import ../rules/duel { Duel, Opponent, Setup }
import ../rules/helpers { moves_in }
import ../rules/yard { Player }
import ../saved { SavedDuel }

// Gives what the browser keeps for a duel.
pub fn saved_text(duel: Duel) -> Text { json.encode(SavedDuel.of(duel)) }

// Opens the page on a duel that began from "ec e ec e c ce c ce".
pub fn open_duel(opponent: Opponent, moves: Str = "", starter: Player = :clay) -> BrowserTab {
  open_saved(json.encode(SavedDuel { setup: Setup { opponent, starter }, moves: moves_in(moves) }))
}

pub fn open_played(duel: Duel) -> BrowserTab { open_saved(saved_text(duel)) }

pub fn open_saved(text: Str) -> BrowserTab {
  tab = open_blank_tab()
  tab.store(:local, "duel", text)
  tab.set_frame_rate(4)
  tab.visit("/")
  tab
}

// A touch screen has to be there before the page loads.
pub fn open_on_phone(duel: Duel, width: Int = 390, height: Int = 750) -> BrowserTab {
  tab = open_blank_tab()
  tab.add_touch_screen()
  tab.resize(width, height)
  tab.store(:local, "duel", saved_text(duel))
  tab.visit("/")
  tab
}
