// Reads back what the page shows. The yard is read from where its shapes are drawn, by measures
// that are kept apart from those in scene/geometry.stet.
import test_tabs { BrowserTab, css }
import ../rules/game { Game }
import ../rules/notation { write_yard }

// Gives the stars and the pestles that are lit on a player's card.
pub fn drawn_tally(tab: BrowserTab, player: Str) -> (Int, Int) {
  card = ".player.{player}"
  (tab.count(css("{card} .won")), tab.count(css("{card} .strokes path:not(.spent)")))
}

// Gives the last number in an element's style, as in "translate: 0 558px".
pub fn shift(tab: BrowserTab, selector: Str) -> Int {
  style = tab.attribute(css(selector), "style") else panic("{selector} has no style")
  number = style.replace("px", "").replace(";", "").words().list().last()?.to_int()
  number else panic("can't read {style}")
}

// Writes the drawn yard in the notation of rules/notation.stet.
pub fn drawn_yard(tab: BrowserTab) -> Text {
  var towers = List.filled(8, List<(Int, Text)>())
  for nth in 1..=tab.count(css(".mortar")) {
    mortar = ".mortar:nth-child({nth})"
    place = (shift(tab, mortar) - 143) / 82
    level = (604 - shift(tab, "{mortar} .rise")) / 46
    towers[place].push((level, if tab.count(css("{mortar} .clay")) == 1 { "c" } else { "e" }))
  }

  towers.map(write_tower).join(" ")
}

fn write_tower(mortars: List<(Int, Text)>) -> Text {
  if mortars.is_empty() { return "." }
  sorted = mortars.sorted()
  for level, mortar in sorted { expect mortar.0 == level }
  sorted.map(mortar => mortar.1).join("")
}

pub fn drawn_sky(tab: BrowserTab) -> Int { (604 - shift(tab, ".sky")) / 46 }

pub fn drawn_scoring_line(tab: BrowserTab) -> Int { (604 - shift(tab, ".scoring-line")) / 46 }

// The game has to be between friends.
pub fn expect_drawn(tab: BrowserTab, game: Game) {
  expect drawn_yard(tab) == write_yard(game.yard) and drawn_sky(tab) == game.yard.sky
  expect drawn_tally(tab, "clay") == (game.clay.points, game.clay.strokes)
  expect drawn_tally(tab, "ebony") == (game.ebony.points, game.ebony.strokes)
  expect tab.texts(css(".player.active h2")) == [(game.winner() else game.turn).title]
}

pub fn status(tab: BrowserTab) -> Text { tab.texts(css(".controls [role=status]")).join("") }

// Gives the words of each entry in the tale, from the first move on.
pub fn tale(tab: BrowserTab) -> List<Text> { tab.texts(css(".telling")).reversed() }

// Gives the tip of Take back.
pub fn tip(tab: BrowserTab) -> Text? { tab.attribute("Take back", "data-tip") }

// Lists the marks in the tale as in "1 Slip", from the first move on.
pub fn told_marks(tab: BrowserTab) -> List<Text> {
  var found = List<Text>()
  for index in 0..tab.count(css(".story li")) {
    for mark in tab.texts(css("#entry-{index} .mark")) { found.push("{index + 1} {mark}") }
  }

  found
}
