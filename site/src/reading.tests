// Helpers for page tests, which set up a duel and read the yard back from where its shapes are
// drawn.
import json
import test_tabs { BrowserTab, css, open_blank_tab, wait }
import ./rules/duel { Duel, Opponent, Setup }
import ./rules/game { Game, Move }
import ./rules/helpers { moves_in }
import ./rules/notation { write_yard }
import ./rules/yard { Player }
import ./saved { SavedDuel }

// Opens the page on a duel that began from "ec e ec e c ce c ce".
pub fn open_duel(opponent: Opponent, moves: Str = "", starter: Player = :clay) -> BrowserTab {
  open_saved(json.encode(SavedDuel { setup: Setup { opponent, starter }, moves: moves_in(moves) }))
}

pub fn open_played(duel: Duel) -> BrowserTab { open_saved(json.encode(SavedDuel.of(duel))) }

pub fn open_saved(text: Str) -> BrowserTab {
  tab = open_blank_tab()
  tab.store(:local, "duel", text)
  tab.set_frame_rate(4)
  tab.visit("/")
  tab
}

// Gives the stars and the pestles that are lit on a player's card.
pub fn drawn_tally(tab: BrowserTab, player: Str) -> (Int, Int) {
  card = ".player.{player}"
  (tab.count(css("{card} .won")), tab.count(css("{card} .strokes path:not(.spent)")))
}

// Gives the last number in an element's style, as in "translate: 0 558px".
pub fn shift(tab: BrowserTab, selector: Str) -> Int {
  style = tab.attribute(css(selector), "style") else panic("{selector} has no style")
  number = style.replace("px", "").replace(";", "").words().list().last()?.to_int()
  number else panic("can't read {style}")
}

// Writes the drawn yard in the notation of rules/notation.stet.
pub fn drawn_yard(tab: BrowserTab) -> Text {
  var towers = List.filled(8, List<(Int, Text)>())
  for nth in 1..=tab.count(css(".mortar")) {
    mortar = ".mortar:nth-child({nth})"
    place = (shift(tab, mortar) - 143) / 82
    level = (604 - shift(tab, "{mortar} .rise")) / 46
    towers[place].push((level, if tab.count(css("{mortar} .clay")) == 1 { "c" } else { "e" }))
  }

  towers.map(write_tower).join(" ")
}

fn write_tower(mortars: List<(Int, Text)>) -> Text {
  if mortars.is_empty() { return "." }
  sorted = mortars.sorted()
  for level, mortar in sorted { expect mortar.0 == level }
  sorted.map(mortar => mortar.1).join("")
}

pub fn drawn_sky(tab: BrowserTab) -> Int { (604 - shift(tab, ".sky")) / 46 }

pub fn drawn_scoring_line(tab: BrowserTab) -> Int { (604 - shift(tab, ".scoring-line")) / 46 }

// The game has to be between friends.
pub fn expect_drawn(tab: BrowserTab, game: Game) {
  expect drawn_yard(tab) == write_yard(game.yard) and drawn_sky(tab) == game.yard.sky
  expect drawn_tally(tab, "clay") == (game.clay.points, game.clay.strokes)
  expect drawn_tally(tab, "ebony") == (game.ebony.points, game.ebony.strokes)
  expect tab.texts(css(".player.active h2")) == [(game.winner() else game.turn).title]
}

// Moves the pointer to the mortar that has `level` others under it.
pub fn point_at_mortar(tab: BrowserTab, place: Int, level: Int) {
  tab.point_at(css(".scene"), F64(143 + place * 82), F64(581 - level * 46))
}

pub fn click_mortar(tab: BrowserTab, place: Int, level: Int) {
  point_at_mortar(tab, place, level)
  tab.pointer_down()
  tab.pointer_up()
}

// Makes a move by the keyboard.
pub fn key_in(tab: BrowserTab, move: Move) {
  :carry(carry) = move else return tab.press("s")
  tab.press("abcdefgh"[carry.from..carry.from + 1])
  while tab.texts(css(".load-size b")) != ["{carry.count}"] { tab.press("up") }
  tab.press(if carry.to < carry.from { "left" } else { "right" })
}

// Asks the scale for the best move, and makes it by the keyboard.
pub fn follow_the_scale(tab: BrowserTab) {
  tab.press("w")
  wait(100ms)
  match tab.texts(css(".heavier .plan")).join("").lower_ascii().words().list() {
    [count, "from", from, "to", to] => {
      tab.press(from)
      while tab.texts(css(".load-size b")) != [count] { tab.click("Hold more") }
      tab.press(to)
    }
    else => tab.press("s")
  }
}

pub fn status(tab: BrowserTab) -> Text { tab.texts(css(".controls [role=status]")).join("") }

// Lists the marks in the tale as in "1 Slip", from the first move on.
pub fn told_marks(tab: BrowserTab) -> List<Text> {
  var found = List<Text>()
  for index in 0..tab.count(css(".story li")) {
    for mark in tab.texts(css("#entry-{index} .mark")) { found.push("{index + 1} {mark}") }
  }

  found
}
