import test_tabs { css, open_tab, role, wait }
import ./reading { drawn_scoring_line, drawn_sky, drawn_tally, drawn_yard, open_duel }

with test_tabs

test "the first screen shows the opening yard under a low sky" {
  tab = open_tab("/")
  expect drawn_yard(tab) == "ec e ec e c ce c ce"
  expect drawn_sky(tab) == 5 and drawn_scoring_line(tab) == 4
  expect tab.is_visible("The sky stands at 5") and tab.is_visible("a tower of 4 scores")
}

test "a bump raises the sky one level, and costs its player one stroke" {
  tab = open_duel(:friend)
  expect tab.texts(css(".bump small")) == ["Lifts it to 6"]
  tab.click(css(".bump"))
  expect tab.texts(role(:status)) == ["Clay bumped the sky up to 6."]
  wait(1s)
  expect drawn_sky(tab) == 6 and drawn_scoring_line(tab) == 5
  expect drawn_tally(tab, "clay") == (0, 2) and drawn_tally(tab, "ebony") == (0, 3)
  expect tab.texts(css(".strokes")) == ["2 strokes", "3 strokes"]
  expect tab.texts(css(".player.active h2")) == ["Ebony"]
}

test "a double click doesn't spend the other player's stroke" {
  tab = open_duel(:friend)
  tab.double_click(css(".bump"))
  wait(3s)
  expect drawn_sky(tab) == 6
}

test "with no strokes left, the sky can't be bumped" {
  tab = open_duel(:friend, List.filled(6, :bump))
  expect drawn_sky(tab) == 11 and tab.is_disabled(css(".bump"))
}

test "a reload in the middle of a move keeps the move" {
  tab = open_duel(:friend)
  tab.click(css(".bump"))
  tab.reload()
  expect drawn_sky(tab) == 6 and tab.is_enabled(css(".bump"))
}

test "a saved duel that breaks the rules starts afresh" {
  tab = open_duel(:friend, List.filled(7, :bump))
  expect drawn_sky(tab) == 5 and tab.texts(css(".player h2")) == ["Clay", "Ebony"]
}
