import test_tabs { BrowserTab, css, wait }
import ../testing/opening { open_duel }
import ../testing/reading { drawn_yard, status }

with test_tabs

fn lit_letters(tab: BrowserTab) -> Text { tab.texts(css(".lit .letter")).join("") }

test "a tower that has no carry isn't lit, though it can still be picked up" {
  tab = open_duel(:friend, "2 AB, 1 DC, 2 BC")
  expect drawn_yard(tab) == ". e eceec . c ce c ce" and lit_letters(tab) == "FH"
  tab.press("b")
  expect status(tab) == "Holding 1 from B. The new tower must be taller than 1."
}

test "no letter is lit when there's nothing to carry" {
  tab = open_duel(:friend, "2 CB, 1 DE, 3 BE, 2 FG")
  expect status(tab) == "Clay's turn. There's nothing to carry, so bump the sky."
  expect lit_letters(tab) == ""
}

test "no letter is lit while a move is shown, or on the opponent's turn" {
  tab = open_duel(:kofi)
  expect lit_letters(tab) == "ACEG"
  for key in ["a", "b"] { tab.press(key) }
  expect lit_letters(tab) == ""
  wait(1s)
  expect status(tab) == "Kofi is weighing it up…" and lit_letters(tab) == ""
}

// Gives the number over each place from A to H, with a dash where there's none.
fn heights(tab: BrowserTab) -> Text {
  numbers = List.filled_by(8, place => tab.texts(css(".place:has(#place-{place}) .height")))
  numbers.map(found => if found.is_empty() { "-" } else { found.join("") }).join(" ")
}

test "heights stay while a load is held, except under it and where a preview has the new one" {
  tab = open_duel(:friend)
  tab.press("a")
  expect heights(tab) == "- - 2 1 1 2 1 2" and tab.texts(css(".preview")) == ["3"]
  tab.press("c")
  expect heights(tab) == "2 - - - 1 2 1 2" and tab.texts(css(".preview")) == ["3", "3"]

  // One mortar is too few to go either way.
  tab.press("down")
  expect heights(tab) == "2 1 - 1 1 2 1 2" and tab.count(css(".preview")) == 0
  tab.press("escape")
  expect heights(tab) == "2 1 2 1 1 2 1 2"
}

test "a wedged tower and bare ground have no number, whether or not a load is held" {
  tab = open_duel(:friend, "2 AB, 1 DC, 2 BC")
  expect heights(tab) == "- 1 - - 1 2 1 2"
  tab.press("b")
  expect heights(tab) == "- - - - 1 2 1 2" and tab.texts(css(".wedge")) == ["wedged"]
}
