import test_tabs { css, open_tab, wait }
import ./rules/helpers { move_of }
import ./rules/openings { new_game }
import ./rules/samples { before_narrow_win, kofis_win, narrow_win, win_after_slips }
import ./testing/opening { open_played }
import ./testing/playing { key_in, point_at_mortar }
import ./testing/reading { drawn_sky, drawn_tally, drawn_yard, expect_drawn, status, tip }

with test_tabs

test "Look back opens at move 1, and puts the banner away" {
  tab = open_played(kofis_win())
  expect tab.count(css(".ending")) == 1
  tab.press("l")
  expect status(tab) == "Move 1 of 6. You carried 1 from G to F, making 3."
  expect tab.is_disabled("Previous") and tab.count(css(".ending")) == 0
  tab.click("Next")
  expect drawn_yard(tab) == "ce e ec c e cec . ec"
  expect drawn_tally(tab, "clay") == (0, 3) and drawn_tally(tab, "ebony") == (0, 3)
  expect status(tab) == "Move 2 of 6. Kofi carried 1 from E to F, making 4. Kofi scored on F!"
  tab.press("l")
  expect status(tab).starts_with("Move 2 of 6.")
}

test "each step shows the game as it stood before that move, with its entry from the tale" {
  set_time_limit(2m)
  played = each(narrow_win(), win_after_slips())
  tab = open_played(played)
  told = tab.texts(css(".story li")).reversed()
  tab.click("Look back")
  var game = new_game(played.setup.opening, :clay)
  for position, step in played.turns {
    expect_drawn(tab, game)
    expect status(tab) == "Move {position + 1} of {told.size}. {told[position]}"
    game = game.after(step.move)
    tab.press("right")
  }
}

test "the buttons and the arrows stop at the first and last moves" {
  tab = open_played(kofis_win())
  for key in ["l", "left"] { tab.press(key) }
  expect status(tab).starts_with("Move 1 of 6.")
  for _ in 0..5 { tab.click("Next") }
  tab.press("right")
  expect status(tab).starts_with("Move 6 of 6.") and tab.is_disabled("Next")
  tab.press("left")
  tab.click("Previous")
  expect status(tab).starts_with("Move 4 of 6.") and tab.is_enabled("Next")
}

type WayOut = escape | done | reload

test "nothing moves while looking back, and afterward the finished game is as it was" {
  tab = open_played(narrow_win())
  saved = tab.stored(:local, "duel")
  for key in ["l", "right", "right", "right", "right", "d", "s", "u"] { tab.press(key) }
  tab.click("Take back")
  point_at_mortar(tab, 3, 0)
  tab.pointer_down()
  point_at_mortar(tab, 4, 2)
  expect tab.count(css(".lifted, .lit")) == 0
  tab.pointer_up()
  wait(2s)
  expect drawn_yard(tab) == "ce c ce c ce ee c e" and drawn_sky(tab) == 5
  expect drawn_tally(tab, "clay") == (1, 3) and drawn_tally(tab, "ebony") == (2, 3)
  match each(WayOut.escape, :done, :reload) {
    :escape => tab.press("escape")
    :done => tab.click("Done")
    :reload => tab.reload()
  }

  expect tab.texts(css(".ending h2")) == ["Clay wins, 3 to 2."]
  expect drawn_yard(tab) == "ce c c ee cc ee c e" and drawn_sky(tab) == 6
  expect tab.stored(:local, "duel") == saved
}

test "Take back says why it's off while looking back, and works again afterward" {
  tab = open_played(narrow_win())
  tab.press("l")
  expect tip(tab) == "Nothing can be taken back while you look back"
  expect tab.attribute("Take back", "aria-disabled") == "true"
  for key in ["escape", "u"] { tab.press(key) }
  expect tab.count(css(".story li")) == 8
}

test "there's no looking back until the winning move has been shown" {
  tab = open_played(before_narrow_win())
  tab.press("l")
  expect not tab.is_visible("Look back") and status(tab).starts_with("Clay's turn.")
  key_in(tab, move_of("1 ED"))
  tab.press("l")
  expect not tab.is_visible("Look back")
  wait(3s)
  expect tab.is_visible("Look back") and status(tab) == "Clay wins, 3 to 2."
}

test "the focus goes to Next, and back to Look back and not to Play again" {
  tab = open_played(narrow_win())
  tab.press_in("Look back", "enter")
  expect tab.is_focused("Next")
  tab.press_in("Done", "enter")
  expect tab.is_focused("Look back")
}

test "a new game ends the looking back, but thinking better of one doesn't" {
  tab = open_played(narrow_win())
  for key in ["l", "right", "n", "escape"] { tab.press(key) }
  expect status(tab).starts_with("Move 2 of 9.") and not tab.is_visible("Begin")
  tab.press("n")
  tab.click("Begin")
  expect status(tab).starts_with("Clay's turn.") and not tab.is_visible("Done")
}

test "a change in another tab ends the looking back, but looking back there doesn't" {
  first = open_played(narrow_win())
  second = open_tab("/")
  first.press("l")
  for key in ["l", "right", "escape"] { second.press(key) }
  wait(1s)
  expect status(first).starts_with("Move 1 of 9.")
  second.press("u")
  wait(1s)
  expect status(first).starts_with("Clay's turn.") and first.count(css(".story li")) == 8
}

test "choosing an entry of a finished game's tale goes to its move, and picks the entry out" {
  tab = open_played(narrow_win())
  expect tab.count(css("[aria-current]")) == 0
  tab.click(css("#entry-4 button"))
  expect status(tab) == "Move 5 of 9. Clay carried 1 from D to E, making 3."
  expect drawn_yard(tab) == "ce c ce c ce ee c e"
  expect drawn_tally(tab, "clay") == (1, 3) and drawn_tally(tab, "ebony") == (2, 3)
  expect tab.texts(css("[aria-current]")) == ["Clay carried 1 from D to E, making 3."]
  tab.press_in(css("#entry-1 button"), "enter")
  tab.press("right")
  expect tab.count(css("[aria-current]")) == 1 and tab.count(css("#entry-2 [aria-current]")) == 1
  tab.press("u")
  tab.press("escape")
  expect tab.count(css("[aria-current]")) == 0 and tab.count(css(".story .entry")) == 9
  tab.press("u")
  expect tab.count(css(".story .entry")) == 0
}

test "on a phone, choosing an entry brings the yard back, and stepping leaves it there" {
  tab = open_played(win_after_slips())
  tab.resize(390, 750)
  for entry in ["#entry-0 button", "#entry-3 button"] {
    tab.click(css(entry))
    tab.press("right")
    wait(1s)
    expect tab.bounding_box(css(".stage")).y == 0.0
  }
}

test "beside the yard, the tale scrolls to the entry that's picked out" {
  tab = open_played(win_after_slips())
  tab.resize(1280, 650)
  expect tab.bounding_box(css("#entry-0")).y > 650.0
  tab.press("l")
  wait(1s)
  picked = tab.bounding_box(css("[aria-current]"))
  expect picked.y + picked.height <= 650.0 and tab.bounding_box(css(".stage")).y == 0.0
}
