// Makes moves on the page, as a person would.
import test_tabs { BrowserTab, css, wait }
import ../rules/game { Move }

// Moves the pointer to the mortar that has `level` others under it.
pub fn point_at_mortar(tab: BrowserTab, place: Int, level: Int) {
  tab.point_at(css(".scene"), F64(143 + place * 82), F64(581 - level * 46))
}

pub fn click_mortar(tab: BrowserTab, place: Int, level: Int) {
  point_at_mortar(tab, place, level)
  tab.pointer_down()
  tab.pointer_up()
}

// Makes a move by the keyboard.
pub fn key_in(tab: BrowserTab, move: Move) {
  :carry(carry) = move else return tab.press("s")
  tab.press("abcdefgh"[carry.from..carry.from + 1])
  while tab.texts(css(".load-size b")) != ["{carry.count}"] { tab.press("up") }
  tab.press(if carry.to < carry.from { "left" } else { "right" })
}

// Asks the scale for the best move, and makes it by the keyboard.
pub fn follow_the_scale(tab: BrowserTab) {
  tab.press("w")
  wait(100ms)
  match tab.texts(css(".heavier .plan")).join("").lower_ascii().words().list() {
    [count, "from", from, "to", to] => {
      tab.press(from)
      while tab.texts(css(".load-size b")) != [count] { tab.click("Hold more") }
      tab.press(to)
    }
    else => tab.press("s")
  }
}
