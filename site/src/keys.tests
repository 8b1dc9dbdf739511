import test_tabs { BrowserTab, becomes_true, css, role, wait }
import ./rules/samples { before_narrow_win, narrow_win }
import ./testing/opening { open_duel, open_played }
import ./testing/reading { drawn_sky, drawn_tally, drawn_yard, status }

with test_tabs

test "a game can be played by the keyboard" {
  tab = open_duel(:friend)
  for key in ["c", "down", "left"] { tab.press(key) }
  expect status(tab) == "Too few to beat the old height."
  for key in ["up", "left"] { tab.press(key) }
  wait(1s)
  tab.press("s")
  wait(1s)
  tab.press_in("E: 1 high, clay", "enter")
  tab.press("f")
  wait(1s)
  expect drawn_yard(tab) == "ec eec . e . cec c ce" and drawn_sky(tab) == 6
}

test "a key that's held down bumps only once" {
  tab = open_duel(:friend)
  tab.key_down("s")
  wait(1s)
  tab.key_repeat("s")
  wait(1s)
  expect drawn_sky(tab) == 6
}

test "a tower's letter that's pressed for too long still lifts it" {
  tab = open_duel(:friend)
  tab.key_down("c")
  wait(500ms)
  tab.key_repeat("c")
  tab.key_up("c")
  expect status(tab) == "Holding 2 from C. The new tower must be taller than 2."
}

test "a key that's held down does just what one press does, whatever is in hand" {
  set_time_limit(2m)
  key = each("a", "b", "c", "d", "e", "left", "right", "escape", "s", "w", "u", "enter", "space")
  is_holding = each(false, true)
  tab = open_duel(:friend, "1 GF, 1 BA")
  tab.click("Turn sound off")  // Without sound, this doesn't need Chromium.
  if is_holding { tab.press("c") }
  tab.focus(css("#place-4"))
  tab.key_down(key)
  wait(3s)
  after_one = tab.screen()
  for _ in 0..2 {
    tab.key_repeat(key)
    wait(3s)
    expect tab.screen() == after_one
  }
}

test "Up and Down do repeat, to run through a tall tower" {
  tab = open_duel(:friend, "2 AB, 1 DE")
  tab.press("b")
  for (key, count) in [("down", "1"), ("up", "3"), ("down", "1")] {
    tab.key_down(key)
    tab.key_repeat(key)
    tab.key_up(key)
    expect tab.texts(css(".load-size b")) == [count]
  }
}

test "S makes no move while a load is held, and bumps once it's put back" {
  tab = open_duel(:friend)
  for key in ["a", "s"] { tab.press(key) }
  wait(1s)
  expect drawn_sky(tab) == 5 and drawn_tally(tab, "clay") == (0, 3)
  expect tab.count(css(".lifted")) == 2 and tab.attribute(css("#place-0"), "aria-pressed") == "true"
  expect status(tab) == "Put the load back before you bump the sky."
  for key in ["escape", "s"] { tab.press(key) }
  wait(1s)
  expect drawn_sky(tab) == 6 and drawn_tally(tab, "clay") == (0, 2)
  expect status(tab).starts_with("Ebony's turn.")
}

test "a key that's held on the winning move leaves the win up, and a fresh press plays again" {
  key = each("space", "enter")
  tab = open_played(before_narrow_win())
  tab.press("e")
  while not tab.is_focused(css("#place-3")) { tab.press("tab") }
  tab.key_down(key)
  for _ in 0..8 {
    wait(500ms)
    tab.key_repeat(key)
  }

  tab.key_up(key)
  for _ in 0..2 {
    wait(1s)
    expect status(tab) == "Clay wins, 3 to 2." and drawn_yard(tab) == "ce c c ee cc ee c e"
    expect tab.count(css(".story li")) == 9
    tab.reload()
  }

  expect tab.is_focused("Play again")
  tab.press("space")
  expect tab.count(css(".story li")) == 0 and drawn_tally(tab, "clay") == (0, 3)
}

type Screen = turn | holding | finished | looking_back | help | new_game

fn open_at(screen: Screen) -> BrowserTab {
  tab = open_played(
    if screen is :finished | :looking_back { narrow_win() } else { before_narrow_win() }
  )
  match screen {
    :turn | :finished => {}
    :holding => tab.press("a")
    :looking_back => tab.press("l")
    :help => tab.press("?")
    :new_game => tab.press("n")
  }

  wait(1s)
  tab
}

// Names everything that Tab comes to.
fn tab_stops(tab: BrowserTab) -> Set<Text> {
  var names = Set<Text>()
  loop {
    tab.press("tab")
    if tab.count(css(":focus")) == 1 and not names.add(tab.name_of(css(":focus"))) { return names }
  }
}

// A tooltip is left out, since any key puts it away.
fn shown_and_saved(tab: BrowserTab) -> (Text, Text?) {
  tips = tab.texts(role(:tooltip))
  (tab.screen().lines().filter(line => not tips.has(line)).join("\n"), tab.stored(:local, "duel"))
}

test "a held key presses no control that got the focus after it went down, on any screen" {
  set_time_limit(2m)
  (key, screen) = (each("space", "enter"), each(Screen.all))
  tab = open_at(screen)
  before = shown_and_saved(tab)

  // The key goes down where there's nothing to press.
  start = if screen is :help | :new_game { css("dialog") } else { "Moves" }
  controls = tab_stops(tab)
  expect controls.size >= 3
  for control in controls {
    tab.focus(start)
    tab.key_down(key)
    tab.focus(control)
    for _ in 0..2 { tab.key_repeat(key) }
    tab.key_up(key)
    expect shown_and_saved(tab) == before
  }
}

test "a held key does press the button that had the focus, once" {
  key = each("space", "enter")
  tab = open_played(before_narrow_win())
  tab.focus("Take back")
  tab.key_down(key)
  for _ in 0..2 { tab.key_repeat(key) }
  tab.key_up(key)
  expect tab.count(css(".story li")) == 7
}

test "Space that's held with no control in focus goes on scrolling the page" {
  tab = open_played(before_narrow_win())
  tab.resize(320, 320)
  tab.key_down("space")
  wait(1s)
  after_one = tab.bounding_box(css(".stage")).y
  tab.key_repeat("space")
  expect becomes_true(2s, () => tab.bounding_box(css(".stage")).y < after_one - 200.0)
}
