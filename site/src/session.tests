import random
import test_tabs { css, open_tab, wait }
import ./rules/game { Game }
import ./rules/helpers { bumps, played_out, random_duels }
import ./rules/openings { new_game }
import ./testing/opening { open_duel, open_played }
import ./testing/playing { key_in }
import ./testing/reading { drawn_sky, drawn_tally, drawn_yard, expect_drawn, status }

with test_tabs

test "a reload in the middle of a move keeps the move" {
  tab = open_duel(:friend)
  tab.click(css(".bump"))
  tab.reload()
  expect drawn_sky(tab) == 6 and tab.is_enabled(css(".bump"))
}

test "a saved duel that breaks the rules starts afresh" {
  tab = open_duel(:friend, bumps(7))
  expect drawn_sky(tab) == 5 and tab.texts(css(".player h2")) == ["Clay", "Ebony"]
}

test "a move can be taken back while it's shown, weighed or answered" {
  set_time_limit(2m)
  delay = each(0s, 600ms, 1200ms, 1800ms, 3s, 6s)
  tab = open_duel(:kofi)
  for key in ["e", "left"] { tab.press(key) }
  wait(delay)
  tab.click("Take back")
  wait(5s)
  expect drawn_yard(tab) == "ec e ec e c ce c ce" and drawn_tally(tab, "ebony") == (0, 3)
  tab.reload()
  expect tab.count(css(".story li")) == 0
}

test "a stroke can't be taken back" {
  tab = open_duel(:friend, "bump")
  tab.press("u")
  expect drawn_sky(tab) == 6
  tab.hover("Take back")
  wait(1s)
  expect tab.is_visible("The sky never comes down, so that can't be taken back")
}

test "a new game can be thought better of" {
  tab = open_duel(:friend, "bump")
  tab.click("New game")
  expect tab.is_visible("This ends the game that you're playing.")
  tab.click("Esi")
  tab.press("s")
  tab.click("Cancel")
  wait(1s)
  expect drawn_sky(tab) == 6 and tab.texts(css(".player h2")) == ["Clay", "Ebony"]
}

test "a new game that's begun in the middle of a move starts clean" {
  tab = open_duel(:friend)
  tab.press("s")
  tab.press("n")
  tab.click("Esi")
  tab.click(css("[name=starter][value=ebony]"))
  tab.click("Begin")
  expect status(tab) == "Esi is weighing it up…" and drawn_sky(tab) == 5
  expect drawn_yard(tab) != "ec e ec e c ce c ce"
  wait(4s)
  expect tab.count(css(".story li")) == 1 and tab.count(css(".story .ebony")) == 1
}

test "each new game is saved at once, and starts from a different yard than the last" {
  set_time_limit(2m)
  tab = open_duel(:friend)
  var yards = Set<Text>(), last = drawn_yard(tab)
  for _ in 0..8 {
    tab.press("n")
    tab.click("Begin")
    yard = drawn_yard(tab)
    expect yard != last
    yards.add(yard)
    last = yard
  }

  tab.reload()
  expect drawn_yard(tab) == last and last != "ec e ec e c ce c ce" and yards.size > 2
}

test "a move in a tab that was left open doesn't undo what was played in another" {
  first = open_duel(:friend)
  second = open_tab("/")
  first.press("s")
  wait(1s)
  for key in ["c", "left"] { second.press(key) }
  wait(1s)
  first.reload()
  expect drawn_sky(first) == 6 and drawn_sky(second) == 6
}

test "the game goes on when nothing can be saved" {
  tab = open_duel(:friend)
  tab.set_storage_full(true)
  tab.press("s")
  wait(1s)
  expect drawn_sky(tab) == 6 and tab.is_enabled(css(".bump"))
  tab.press("s")
  wait(1s)
  tab.hide()
  tab.show()
  expect drawn_sky(tab) == 7
  tab.set_storage_full(false)
  tab.press("s")
  tab.reload()
  expect drawn_sky(tab) == 8
}

test "the next opponent is offered only after a win, and only if there is one" {
  (opponent, winner, offered) = each(
    (Opponent.esi, Player.clay, "Play again, Look back, Challenge Aberewa"),
    (Opponent.esi, Player.ebony, "Play again, Look back"),
    (Opponent.aberewa, Player.clay, "Play again, Look back"),
  )
  tab = open_played(random_duels(opponent, 1, played => played.game.winner() == winner)[0])
  expect tab.texts(css(".choices button")).join(", ") == offered
}

test "a rematch keeps the players, and lets the other one move first" {
  tab = open_played(played_out(Duel(Setup { opponent: :friend })))
  tab.click("Play again")
  expect tab.texts(css(".player.active h2")) == ["Ebony"] and tab.count(css(".ending")) == 0
  expect drawn_sky(tab) == 5 and drawn_tally(tab, "clay") == (0, 3)
}

test "the page follows a plain list of games to the end, through take-backs and reloads" {
  set_time_limit(2m)
  tab = open_duel(:friend, starter: :ebony)
  var rng = random.new(1), game = new_game(0, :ebony), step = 0

  // These are the games since the last stroke, which are all that can be gone back to.
  var earlier = List<Game>()
  while game.winner() is none {
    step += 1
    if step % 4 == 0 {
      tab.press("u")
      game = earlier.pop() else game
    } else {
      moves = game.moves(game.turn)
      move = moves[rng.below(moves.size)]
      key_in(tab, move)
      if move == :bump { earlier.clear() } else { earlier.push(game) }
      game = game.after(move)
    }

    if step % 3 == 0 { tab.reload() } else { wait(3s) }
    expect_drawn(tab, game)
  }

  expect tab.count(css(".ending")) == 1
}
