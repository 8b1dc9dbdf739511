// Try from here, which replaces a finished game with a new one from one of its positions.
import json
import test_tabs { BrowserTab, css, open_tab, wait }
import ./rules/helpers { duel_from, move_of, played_out }
import ./rules/samples { kofis_win, narrow_win, narrow_win_marks }
import ./rules/yard { Player }
import ./saved { SavedDuel }
import ./testing/opening { open_on_phone, open_played }
import ./testing/playing { key_in }
import ./testing/reading { drawn_sky, drawn_tally, drawn_yard, status, tip, told_marks }

with test_tabs

fn try_from(tab: BrowserTab, number: Int) {
  tab.click(css("#entry-{number - 1} button"))
  tab.click("Try from here")
}

// Counts the tale's entries since the try began, and those from before it.
fn entry_counts(tab: BrowserTab) -> (Int, Int) {
  expect tab.texts(css(".try-start")) == ["The second try began here"]
  earlier = tab.count(css(".try-start + ol li"))
  (tab.count(css(".story li")) - earlier, earlier)
}

test "a try is saved, and can be taken back to where it began but no further" {
  tab = open_played(narrow_win())
  try_from(tab, 8)
  tab.press("u")
  expect status(tab).starts_with("Ebony's turn.") and entry_counts(tab) == (0, 7)
  expect drawn_yard(tab) == "ce c ce ec c ee c e" and drawn_sky(tab) == 6
  expect drawn_tally(tab, "clay") == (2, 3) and drawn_tally(tab, "ebony") == (2, 2)
  expect tip(tab) == "Moves from before this try began can't be taken back"
  key_in(tab, move_of("2 AB"))
  tab.reload()
  expect entry_counts(tab) == (1, 7) and tip(tab) == "Take back your move"
  expect tab.attribute(css("ol:has(#entry-7)"), "start") == "8"
  for _ in 0..2 {
    tab.press("u")
    expect drawn_yard(tab) == "ce c ce ec c ee c e" and entry_counts(tab) == (0, 7)
  }
}

test "Kofi replies in a try, and Take back takes both moves" {
  tab = open_played(kofis_win())
  tab.click(css("#entry-1 button"))
  expect tab.is_disabled("Try from here")
  try_from(tab, 3)
  tab.press("u")
  expect status(tab).starts_with("Your turn.") and drawn_yard(tab) == "ce e ec c e ce c ec"
  expect drawn_tally(tab, "ebony") == (1, 3) and entry_counts(tab) == (0, 2)
  key_in(tab, move_of("1 DE"))
  wait(6s)
  expect entry_counts(tab) == (2, 2) and tab.has_text(css("#entry-3"), "Kofi carried")
  tab.press("u")
  expect drawn_yard(tab) == "ce e ec c e ce c ec" and entry_counts(tab) == (0, 2)
}

test "a finished try can be looked back over, and tried again from before it began" {
  set_time_limit(2m)
  tab = open_played(narrow_win())
  try_from(tab, 9)
  key_in(tab, move_of("1 BD"))
  wait(3s)
  expect tab.texts(css(".ending h2")) == ["Clay wins, 3 to 2."]
  tab.click("Look back")
  second = open_tab("/")
  second.press("l")
  wait(1s)
  for shown in [tab, second] {
    expect status(shown).starts_with("Move 1 of 9.") and told_marks(shown) == narrow_win_marks
  }

  try_from(tab, 4)
  wait(1s)
  for shown in [tab, second] {
    expect status(shown).starts_with("Ebony's turn.") and entry_counts(shown) == (0, 3)
    expect drawn_yard(shown) == "ce c ce c c ec ee e" and drawn_sky(shown) == 5
    expect drawn_tally(shown, "clay") == (1, 3) and drawn_tally(shown, "ebony") == (1, 3)
  }

  second.press("u")
  expect entry_counts(second) == (0, 3)
}

test "a try from move 1 shows where it began, and a stroke in it can't be taken back" {
  tab = open_played(narrow_win())
  try_from(tab, 1)
  expect entry_counts(tab) == (0, 0) and drawn_yard(tab) == "ce c ce c e ec e ec"
  tab.press("s")
  wait(1s)
  tab.press("u")
  expect drawn_sky(tab) == 6 and entry_counts(tab) == (1, 0)
  expect tip(tab) == "The sky never comes down, so that can't be taken back"
}

test "the tip speaks of earlier moves just when a try has some, even if they're all Kofi's" {
  (starter, index, expected) = each(
    (Player.clay, 0, "Take back your move"),
    (Player.ebony, 1, "Moves from before this try began can't be taken back"),
  )
  finished = played_out(duel_from(:kofi, 1, "", starter: starter))
  tab = open_played(finished.try_from(index) else panic("there's no try"))
  expect tab.attribute("Take back", "aria-disabled") == "true" and tip(tab) == expected
}

test "Play again after a try starts an ordinary game, with the other player first" {
  tab = open_played(narrow_win())
  try_from(tab, 9)
  key_in(tab, move_of("1 BD"))
  wait(3s)
  tab.click("Play again")
  expect status(tab).starts_with("Ebony's turn.") and tab.count(css(".story li, .try-start")) == 0
}

test "a tab that slept through a new game catches up, and doesn't save a try over it" {
  tab = open_played(narrow_win())
  tab.press("l")
  newer = json.encode(SavedDuel { moves: [:bump, :bump] })
  tab.store(:local, "duel", newer, is_heard: false)
  tab.click("Try from here")
  expect tab.stored(:local, "duel") == newer and status(tab).starts_with("Your turn.")
}

test "a double click neither loses the finished game nor spends a stroke in the try" {
  set_time_limit(2m)
  (width, height) = each((390, 750), (800, 360), (1280, 800))
  tab = open_played(narrow_win())
  tab.resize(width, height)
  for (button, outcome) in [
    ("Look back", "Move 1 of 9."),
    ("Done", "Clay wins"),
    ("Look back", "Move 1 of 9."),
    ("Try from here", "Clay's turn."),
  ] {
    tab.double_click(button)
    wait(1s)
    expect status(tab).starts_with(outcome)
  }

  expect drawn_sky(tab) == 5 and entry_counts(tab) == (0, 0)
}

test "a finger can look back, go to a mark and try from there" {
  tab = open_on_phone(kofis_win())
  for target in [css("#look-back"), css("#entry-1 button"), css(".choice", text: "Next mark")] {
    tab.tap(target)
    wait(1s)
  }

  tab.tap("Try from here")
  expect status(tab).starts_with("Your turn.") and entry_counts(tab) == (0, 2)
}
