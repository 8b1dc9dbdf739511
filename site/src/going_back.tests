// Back to here, which returns a game that's under way to just before a move in the tale, and how it
// compares with Take back.
import json
import test_tabs { BoundingBox, BrowserTab, css, open_tab, wait }
import ./rules/helpers { duel_from, move_of }
import ./rules/samples { before_narrow_win, friends_midway, kofi_midway, kofis_win, narrow_win }
import ./testing/opening { open_on_phone, open_played, saved_text }
import ./testing/playing { key_in }
import ./testing/reading { drawn_sky, drawn_tally, drawn_yard, status, tale, tip }
import ./testing/timing {
  carry_time, opponents_pause, search_time, until_calling_worker, until_searching,
}

with test_tabs

// Lists the entries that have the button, counting from 1.
fn ways_back(tab: BrowserTab) -> List<Int> {
  var numbers = List<Int>()
  for number in 1..=tab.count(css(".story li")) {
    button = css("#entry-{number - 1} .back")
    if tab.count(button) == 0 { continue }
    expect tab.texts(button) == ["Back to here"] and tab.name_of(button) == "Back to move {number}"
    numbers.push(number)
  }

  numbers
}

// Says whose turn it is, the yard and the score, as in "Clay: ce c ce c e ec e ec, 0 to 0".
fn standing(tab: BrowserTab) -> Text {
  player = tab.texts(css(".player.active h2")).join("")
  "{player}: {drawn_yard(tab)}, {drawn_tally(tab, "clay").0} to {drawn_tally(tab, "ebony").0}"
}

test "only the button goes back, and another tab and a reload show the same game" {
  tab = open_played(friends_midway())
  second = open_tab("/")
  told = tale(tab)
  expect ways_back(tab) == [1, 2, 3, 4, 5]
  tab.click(css("#entry-2 .telling"))
  wait(1s)
  expect standing(tab) == "Ebony: ce c ce . cec ee c e, 1 to 2" and tale(tab) == told
  tab.click("Back to move 3")
  for _ in 0..2 {
    wait(1s)
    for shown in [tab, second] {
      expect standing(shown) == "Clay: ce c ce c c e ee ec, 0 to 1" and tale(shown) == told[..2]
    }

    tab.reload()
  }

  key_in(tab, move_of("1 DC"))
  wait(1s)
  expect standing(tab) == "Ebony: ce c cec . c e ee ec, 0 to 1" and ways_back(tab) == [1, 2, 3]
}

test "the keyboard goes back, a held load is put back, and U works as before" {
  tab = open_played(friends_midway())
  tab.press("a")
  expect tab.count(css(".lifted")) > 0
  while not tab.is_focused("Back to move 4") { tab.press("tab") }
  tab.press(each("enter", "space"))
  expect tab.count(css(".lifted")) == 0 and status(tab).starts_with("Ebony's turn.")
  expect standing(tab) == "Ebony: ce c ce c c ec ee e, 1 to 1"
  tab.press("u")
  expect standing(tab) == "Clay: ce c ce c c e ee ec, 0 to 1"
  tab.press_in("Back to move 1", "enter")
  expect standing(tab) == "Clay: ce c ce c e ec e ec, 0 to 0" and tale(tab) == []
  tab.press("b")
  expect status(tab).starts_with("Holding")
}

test "Kofi's moves have no button, and a hint is for the game that was gone back to" {
  tab = open_played(kofi_midway())
  expect ways_back(tab) == [2, 4] and standing(tab) == "You: ec c ce e ee c c ce, 0 to 2"
  tab.press("w")
  tab.click("Back to move 2")
  wait(1s)
  expect standing(tab) == "You: ece . ce c e ec c ce, 0 to 0" and tab.count(css(".worth")) == 0
  expect tale(tab) == ["Kofi carried 1 from B to A, making 3."]
  tab.click(css(".weigh"))
  wait(100ms)
  expect tab.texts(css(".pans .worth")) == ["−0.36", "−1.08"]
}

test "a reply that Kofi was thinking over is dropped, whichever tab goes back" {
  set_time_limit(2m)
  first = open_played(kofi_midway())
  second = open_tab("/")
  key_in(first, move_of("1 GF"))

  // By then the move is being shown, or Kofi is pausing, calling a worker, searching or letting
  // the scale tip.
  search_start = carry_time + opponents_pause
  wait(
    each(
      100ms,
      carry_time + 80ms,
      search_start + until_calling_worker,
      search_start + until_searching,
      search_start + search_time + 410ms,
    )
  )
  each(first, second).click("Back to move 4")
  for pause in [100ms, 15s] {
    wait(pause)
    for shown in [first, second] {
      expect standing(shown) == "You: ec c ce e e ec c ce, 0 to 1" and tale(shown).size == 3
    }
  }
}

test "a stroke takes the button from every move so far, and the sky stays up" {
  tab = open_played(friends_midway())
  tab.press("s")
  expect ways_back(tab) == []
  wait(1s)
  expect ways_back(tab) == [] and tale(tab).size == 6
  key_in(tab, move_of("3 EC"))
  wait(3s)
  expect ways_back(tab) == [7]
  tab.click("Back to move 7")
  expect standing(tab) == "Clay: ce c ce . cec ee c e, 1 to 2" and drawn_sky(tab) == 6
}

test "in a second try, only the moves since it began have the button" {
  tab = open_played(narrow_win().try_from(2) else panic("there's no try"))
  saved = tab.stored(:local, "duel")
  expect ways_back(tab) == []
  key_in(tab, move_of("1 DC"))
  wait(1s)
  expect ways_back(tab) == [3]
  tab.click("Back to move 3")
  expect tab.stored(:local, "duel") == saved and tab.is_visible("The second try began here")
}

test "a finished game has no button, and its entries open Look back" {
  tab = open_played(before_narrow_win())
  expect ways_back(tab) == [7, 8]
  key_in(tab, move_of("1 ED"))
  expect ways_back(tab) == []
  wait(3s)
  expect ways_back(tab) == [] and status(tab) == "Clay wins, 3 to 2."
  tab.click(css("#entry-2 .telling"))
  expect status(tab).starts_with("Move 3 of 9.") and ways_back(tab) == []
  expect tab.stored(:local, "duel") == saved_text(narrow_win())
}

test "Take back reopens a game that Kofi has won, and its moves then have the button" {
  tab = open_played(kofis_win())
  expect tab.count(css(".ending")) == 1 and ways_back(tab) == []
  tab.press("u")
  expect tab.count(css(".ending")) == 0 and status(tab).starts_with("Your turn.")
  expect standing(tab) == "You: ce e ec c e ce c ec, 0 to 2"
  expect tale(tab).size == 4 and ways_back(tab) == [1, 3]
}

test "the button and Take back each drop both replies after a skip, and then stop at the stroke" {
  tab = open_played(duel_from(:kofi, 4, "bump, 2 HG, bump, 3 GF, bump, 1 DE, 2 AB, 2 CB, 1 EB"))
  expect tale(tab)[7] == "Kofi carried 2 from C to B, making 5. You couldn't move."
  expect ways_back(tab) == [7] and tip(tab) == "Take back your move"
  if each(true, false) { tab.click("Back to move 7") } else { tab.press("u") }
  expect status(tab).starts_with("Your turn.") and drawn_yard(tab) == "ec c ce . ce ecece . ."
  expect drawn_sky(tab) == 8 and tale(tab).size == 6
  expect tab.attribute("Take back", "aria-disabled") == "true"
  expect tip(tab) == "The sky never comes down, so that can't be taken back"
}

test "until a person has moved, Take back is off, and its tip gives no reason" {
  tab = open_played(duel_from(:kofi, 1, each("1 BA", "bump"), starter: :ebony))
  expect tab.attribute("Take back", "aria-disabled") == "true" and tip(tab) == "Take back your move"
}

test "a tab that slept through a stroke catches up, and doesn't go back past it" {
  tab = open_played(friends_midway())
  var bumped = friends_midway()
  expect bumped.play(:bump)
  newer = saved_text(bumped)
  tab.store(:local, "duel", newer, is_heard: false)
  tab.click("Back to move 3")
  expect tab.stored(:local, "duel") == newer and drawn_sky(tab) == 6 and tale(tab).size == 6
}

test "a double click goes back once, though the next button comes under the pointer" {
  tab = open_played(friends_midway())
  tab.resize(1280, 800)
  tab.double_click("Back to move 5")
  wait(1s)
  expect standing(tab) == "Clay: ce c ce c ce ee c e, 1 to 2" and tale(tab).size == 4
}

test "Enter, pressed again or held down, goes back once" {
  tab = open_played(friends_midway())
  tab.focus("Back to move 5")
  tab.key_down("enter")
  tab.key_repeat("enter")
  tab.key_up("enter")
  tab.press("enter")
  expect tale(tab).size == 4 and tab.is_focused("Moves")
}

fn open_scrolled_to_tale(width: Int, height: Int) -> BrowserTab {
  tab = open_on_phone(friends_midway(), width, height)
  tab.scroll_by(css("html"), 0.0, 2000.0)
  expect tab.bounding_box(css(".scene")).y < 0.0
  tab
}

test "on a phone, going back brings the yard into view" {
  (width, height) = each((390, 750), (667, 375))
  tab = open_scrolled_to_tale(width, height)
  expect not tab.overflows_horizontally(css("html"))
  if each(true, false) {
    tab.tap("Back to move 2")
  } else {
    tab.press_in("Back to move 2", "enter")
  }

  wait(1s)
  expect tab.bounding_box(css(".stage")).y == 0.0
  expect standing(tab) == "Ebony: ce c ce c e . eec ec, 0 to 0"
}

test "on a phone, the second half of a double tap doesn't bump the sky or lift from a tower" {
  set_time_limit(2m)
  (height, target) = each((670, css(".bump")), (510, css("#place-7")))
  tab = open_scrolled_to_tale(390, height)
  button = tab.bounding_box("Back to move 5")
  (x, y) = (button.x + button.width / 2.0, button.y + button.height / 2.0)
  for _ in 0..2 {
    tab.finger_down(css("html"), x, y - tab.bounding_box(css("html")).y)
    tab.finger_up()
    wait(150ms)
  }

  // This shows that the yard's coming back did put the target under the finger.
  expect tab.bounding_box(target).overlaps(BoundingBox { x, y, width: 1.0, height: 1.0 })
  wait(1s)
  expect standing(tab) == "Clay: ce c ce c ce ee c e, 1 to 2" and drawn_sky(tab) == 5
  expect tab.count(css(".lifted")) == 0
}

test "random use breaks nothing where there are moves to go back to" {
  set_time_limit(2m)
  tab = open_played(each(friends_midway(), kofi_midway()))
  tab.run_random_steps(30)
}
