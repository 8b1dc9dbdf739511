import test_tabs { BrowserTab, css, wait }
import ../reading { drawn_yard, open_duel, status }
import ../rules/helpers { carry }

with test_tabs

fn lit_letters(tab: BrowserTab) -> Text { tab.texts(css(".lit .letter")).join("") }

test "a tower that has no carry isn't lit, though it can still be picked up" {
  tab = open_duel(:friend, [carry(2, 0, 1), carry(1, 3, 2), carry(2, 1, 2)])
  expect drawn_yard(tab) == ". e eceec . c ce c ce" and lit_letters(tab) == "FH"
  tab.press("b")
  expect status(tab) == "Holding 1 from B. The new tower must be taller than 1."
}

test "no letter is lit when there's nothing to carry" {
  tab = open_duel(:friend, [carry(2, 2, 1), carry(1, 3, 4), carry(3, 1, 4), carry(2, 5, 6)])
  expect status(tab) == "Clay's turn. There's nothing to carry, so bump the sky."
  expect lit_letters(tab) == ""
}

test "no letter is lit while a move is shown, or on the opponent's turn" {
  tab = open_duel(:kofi)
  expect lit_letters(tab) == "ACEG"
  for key in ["a", "b"] { tab.press(key) }
  expect lit_letters(tab) == ""
  wait(1s)
  expect status(tab) == "Kofi is weighing it up…" and lit_letters(tab) == ""
}
