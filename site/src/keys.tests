import test_tabs { wait }
import ./reading { drawn_sky, drawn_yard, open_duel, status }

with test_tabs

test "a game can be played by the keyboard" {
  tab = open_duel(:friend)
  for key in ["c", "down", "left"] { tab.press(key) }
  expect status(tab) == "Too few to beat the old height."
  for key in ["up", "left"] { tab.press(key) }
  wait(1s)
  tab.press("s")
  wait(1s)
  tab.press_in("E: 1 high, clay", "enter")
  tab.press("f")
  wait(1s)
  expect drawn_yard(tab) == "ec eec . e . cec c ce" and drawn_sky(tab) == 6
}

test "a key that's held down bumps only once" {
  tab = open_duel(:friend)
  tab.key_down("s")
  wait(1s)
  tab.key_repeat("s")
  wait(1s)
  expect drawn_sky(tab) == 6
}

test "a tower's letter that's pressed for too long still lifts it" {
  tab = open_duel(:friend)
  tab.key_down("c")
  wait(500ms)
  tab.key_repeat("c")
  tab.key_up("c")
  expect status(tab) == "Holding 2 from C. The new tower must be taller than 2."
}
