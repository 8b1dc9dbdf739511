import test_tabs { BrowserTab, css, wait }
import ./rules/duel { Duel }
import ./rules/helpers { duel_from, move_of }
import ./rules/samples { kofis_win, narrow_win, narrow_win_marks, win_after_slips }
import ./rules/weighing { weigh }
import ./testing/opening { open_played }
import ./testing/playing { follow_the_scale, key_in }
import ./testing/reading { drawn_sky, drawn_yard, status, told_marks }
import ./testing/timing { search_time, until_weighed }

with test_tabs

fn look_back_at(played: Duel) -> BrowserTab {
  tab = open_played(played)
  tab.press("l")
  wait(1s)
  tab
}

fn remarks(tab: BrowserTab) -> List<Text> { tab.texts(css(".remarks p")) }

fn worths(tab: BrowserTab) -> List<Text> { tab.texts(css(".pans .worth")) }

test "against Kofi, only the person's moves are weighed, and Next mark goes through their marks" {
  tab = look_back_at(kofis_win())
  expect worths(tab) == ["+0.28", "−0.92"] and told_marks(tab) == ["1 Slip", "3 Slip"]
  expect remarks(tab) == ["Slip. This move: −1.20. Best: 1 from D to E, +0.28."]
  expect tab.texts(css(".heavier .plan")) == ["1 from D to E"]
  tab.click("Next")
  expect tab.count(css(".pans dd, .heavier")) == 0 and remarks(tab) == []
  expect tab.texts(css(".scale small")) == ["Kofi's moves aren't weighed."]
  tab.click("Next mark")
  expect status(tab).starts_with("Move 3 of 6.") and tab.is_disabled("Next mark")
  expect remarks(tab) == ["Slip. This move: −2.88. Best: 1 from D to E, −0.72."]
  for _ in 0..2 { tab.click("Next") }
  expect worths(tab) == ["loses", "loses"] and remarks(tab) == []
}

test "between friends, both sides' moves are marked" {
  tab = look_back_at(narrow_win())
  expect told_marks(tab) == narrow_win_marks
  tab.click("Next mark")
  expect remarks(tab) == ["Gave the game away. This move: loses. Best: 1 from D to C, −1.68."]
  tab.click("Next mark")
  expect status(tab) == "Move 6 of 9. Ebony bumped the sky up to 6."
  expect remarks(tab).join("").starts_with("Missed a sure win. This move: +0.12. Best: ")
  expect drawn_yard(tab) == "ce c ce . cec ee c e" and drawn_sky(tab) == 5
  expect tab.texts(css(".strokes")) == ["3 strokes", "3 strokes"]
    and worths(tab) == ["wins", "+0.12"]
  expect tab.texts(css(".scale small")) == ["The figures estimate the lead in points for Ebony."]
  tab.click("Next mark")
  expect drawn_yard(tab) == "ce c ce . cec ee c e" and drawn_sky(tab) == 6
  expect tab.texts(css(".strokes")) == ["3 strokes", "2 strokes"]
  tab.click("Next mark")
  expect remarks(tab) == ["Gave the game away. This move: loses. Best: 2 from A to B, wins."]
}

test "a move that's 0.52 short is marked, but not one that's 0.48 short, or a slower win" {
  tab = look_back_at(win_after_slips())
  expect told_marks(tab) == ["1 Slip", "2 Slip", "6 Slip", "7 Slip", "9 Gave the game away"]
  expect remarks(tab) == ["Slip. This move: −0.36. Best: 1 from E to D, +0.16."]
  tab.click(css("#entry-2 button"))
  expect remarks(tab) == [] and tab.texts(css(".heavier .worth")) == ["+0.20"]
  tab.click(css("#entry-9 button"))
  expect remarks(tab) == [] and tab.texts(css(".heavier dd")) == ["wins", "2 from H to G"]
}

test "marks arrive one by one, and the page says so and goes on stepping" {
  tab = open_played(narrow_win())
  tab.press("l")
  expect remarks(tab) == ["Marks are still arriving…"] and worths(tab) == []
  wait(until_weighed(1))
  expect told_marks(tab) == ["1 Slip"] and tab.is_disabled("Next mark")
  expect remarks(tab).size == 2 and remarks(tab)[1] == "Marks are still arriving…"
  tab.press("right")
  expect status(tab).starts_with("Move 2 of 9.") and worths(tab) == []
  expect tab.texts(css(".scale small")) == ["This move is yet to be weighed."]
  wait(search_time * 2)
  expect tab.is_enabled("Next mark") and worths(tab).size == 2

  // Leaving and coming back loses none of them.
  for key in ["escape", "l", "right"] { tab.press(key) }
  expect remarks(tab) == ["Marks are still arriving…"] and told_marks(tab).size == 2
  wait(1s)
  expect remarks(tab) == [] and told_marks(tab) == narrow_win_marks
}

test "the marks and the scale's figures go when the looking back does" {
  tab = look_back_at(narrow_win())
  tab.click("Done")
  expect told_marks(tab) == [] and remarks(tab) == [] and worths(tab) == []
}

test "Kofi's own weighing of his last move isn't shown while looking back" {
  tab = open_played(duel_from(:kofi, 3, "1 GF, 1 EF, 1 GF, 1 EF, 1 GF"))
  wait(6s)
  expect tab.count(css(".ending")) == 1 and worths(tab).size == 2
  tab.click(css("#entry-5 button"))
  wait(1s)
  expect worths(tab) == []
}

test "a game that ends another way has its own marks, however many of the last one's were in" {
  set_time_limit(2m)
  tab = open_played(narrow_win())
  tab.press("l")
  wait(each(until_weighed(1), until_weighed(7), 1s))
  for key in ["escape", "u", "u"] { tab.press(key) }
  key_in(tab, move_of("2 AB"))
  wait(3s)
  while tab.count(css(".ending")) == 0 {
    follow_the_scale(tab)
    wait(3s)
  }

  tab.press("l")
  wait(1s)
  expect told_marks(tab) == narrow_win_marks[..4]
}

test "a game of the best moves has no mistakes, which is said only once all are weighed" {
  set_time_limit(2m)
  var played = duel_from(:friend, 0, "1 ED")
  while weigh(played.game, 8, 0).best() is some(best) { _ = played.play(best.move) }
  tab = open_played(played)
  tab.press("l")
  wait(until_weighed(2))
  expect remarks(tab) == ["Marks are still arriving…"]
  wait(1s)
  expect remarks(tab) == ["No mistakes found."] and tab.is_disabled("Next mark")
}
