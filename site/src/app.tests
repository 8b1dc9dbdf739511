import test_tabs { becomes_true, css, open_tab, wait }
import ./rules/helpers { bumps }
import ./rules/samples { friends_at_start, kofis_win, narrow_win }
import ./testing/opening { open_duel, open_played }
import ./testing/playing { click_mortar }
import ./testing/reading { drawn_scoring_line, drawn_sky, drawn_tally, drawn_yard, status, tale }

with test_tabs

test "the first screen shows the opening yard under a low sky" {
  tab = open_tab("/")
  expect drawn_yard(tab) == "ec e ec e c ce c ce"
  expect drawn_sky(tab) == 5 and drawn_scoring_line(tab) == 4
  expect tab.texts(css(".lit .letter")) == ["A", "C", "E", "G"]
  expect tab.is_visible("The sky stands at 5, so a tower of 4 scores")
}

test "the README's first move goes as it says, by the mouse or by the keys" {
  is_by_keys = each(false, true)
  tab = open_tab("/")
  if is_by_keys { tab.press("a") } else { click_mortar(tab, 0, 0) }
  expect status(tab) == "Holding 2 from A. The new tower must be taller than 2."
  if is_by_keys { tab.press("b") } else { click_mortar(tab, 1, 0) }
  expect status(tab) == "You carried 2 from A to B, making 3."
  wait(4s)
  expect tale(tab)[1..] == ["Kofi carried 2 from H to G, making 3."]
}

test "Bump is as quiet as Weigh it, since it can't be undone" {
  tab = open_tab("/")
  expect tab.texts(css(".choice.quiet:enabled")) == ["Bump the sky Lifts it to 6", "Weigh it"]
  expect tab.count(css(".leading")) == 0
}

test "a bump raises the sky one level, and costs its player one stroke" {
  tab = open_duel(:friend)
  expect tab.texts(css(".bump small")) == ["Lifts it to 6"]
  tab.click(css(".bump"))
  expect status(tab) == "Clay bumped the sky up to 6."
  wait(1s)
  expect drawn_sky(tab) == 6 and drawn_scoring_line(tab) == 5
  expect drawn_tally(tab, "clay") == (0, 2) and drawn_tally(tab, "ebony") == (0, 3)
  expect tab.texts(css(".strokes")) == ["2 strokes", "3 strokes"]
  expect tab.texts(css(".player.active h2")) == ["Ebony"]
}

test "the title stays for one bump, and is put away by the second" {
  tab = open_played(friends_at_start())
  tab.resize(1280, 800)
  tab.press("s")
  wait(2s)
  expect drawn_sky(tab) == 6 and tab.is_visible(css(".title .name"))
  tab.press("s")
  expect becomes_true(5s, () => not tab.is_visible(css(".title .name")))
  expect tab.is_visible("The sky stands at 7, so a tower of 6 scores")
}

test "a double click doesn't spend the other player's stroke" {
  tab = open_duel(:friend)
  tab.double_click(css(".bump"))
  wait(3s)
  expect drawn_sky(tab) == 6
}

test "with no strokes left, the sky can't be bumped" {
  tab = open_duel(:friend, bumps(6))
  expect drawn_sky(tab) == 11 and tab.is_disabled(css(".bump"))
}

test "a tower one short of the sky stands, scores and then tumbles" {
  tab = open_duel(:friend, "2 AB, 1 DE")
  click_mortar(tab, 1, 1)
  tab.click(css(".to-right"))
  expect drawn_yard(tab) == ". e ecec . ce ce c ce" and drawn_tally(tab, "clay") == (0, 3)
  wait(700ms)
  expect status(tab) == "Clay scored on C!" and drawn_tally(tab, "clay") == (1, 3)
  expect tab.count(css(".scored")) == 4
  wait(2s)
  expect drawn_yard(tab) == "e e ec c ce ce c ce" and drawn_tally(tab, "ebony") == (0, 3)
}

test "a stroke that frees the rival's tower is shown as the rival's point, and told afterward" {
  tab = open_duel(:friend, "1 GF, 2 HF, 1 ED, 1 BA")
  tab.click(css(".bump"))
  wait(1s)
  expect status(tab) == "Ebony scored on F!" and tab.count(css(".story li")) == 4
  expect tab.count(css(".prize")) == 1 and tab.count(css(".scored")) == 5
  wait(2s)
  expect drawn_tally(tab, "ebony") == (1, 3) and drawn_tally(tab, "clay") == (0, 2)
  expect tab.count(css(".story li")) == 5
}

test "the tale lists each move and each point, newest first" {
  tab = open_duel(:friend, "2 AB, 1 DE, 3 BC, 1 EF, bump")
  expect tab.texts(css(".story li")) == [
    "Clay bumped the sky up to 6. Clay scored on C!",
    "Ebony carried 1 from E to F, making 3.",
    "Clay carried 3 from B to C, wedging it.",
    "Ebony carried 1 from D to E, making 2.",
    "Clay carried 2 from A to B, making 3.",
  ]
}

test "the help pictures each rule, with a star where a tower scores" {
  tab = open_tab("/")
  tab.click("How to play")
  expect tab.texts(css(".lesson h3")) == ["Carry", "Score", "Bump", "Wedge"]
  stars = List.filled_by(4, nth => tab.count(css(".lesson:nth-child({nth + 1}) .star")))
  expect stars == [0, 1, 0, 1]
  expect tab.texts(css(".going-back b")) == ["Back to here"]
  expect tab.texts(css(".afterward b"))
    == ["Look back", "Gave the game away:", "Missed a sure win:", "Slip:", "Try from here"]
  tab.click("Got it")
  expect not tab.is_visible("Got it")
  tab.press("?")
  expect tab.is_visible("Got it")
}

test "the title makes way for the winner's banner, and is back for the next game" {
  tab = open_played(each(kofis_win(), narrow_win()))
  expect tab.is_visible(css(".ending")) and not tab.is_visible(css(".title .name"))
  tab.click("Play again")
  wait(1s)
  expect tab.is_visible(css(".title .name"))
}

test "sound stays off after a reload" {
  tab = open_tab("/")
  tab.click("Turn sound off")
  tab.reload()
  expect tab.is_visible("Turn sound on")
}

test "random use breaks nothing" {
  set_time_limit(2m)
  tab = open_duel(each(:kofi, :friend))
  tab.run_random_steps(60)
}

test "nor does it while looking back" {
  set_time_limit(2m)
  tab = open_played(each(kofis_win(), narrow_win()))
  tab.press("l")
  tab.run_random_steps(40)
}
