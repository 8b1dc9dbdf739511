import test_tabs { BrowserTab, css, open_blank_tab, open_tab, wait }
import ./reading {
  click_mortar, drawn_scoring_line, drawn_sky, drawn_tally, drawn_yard, open_duel, point_at_mortar,
  status,
}
import ./rules/helpers { carry }

with test_tabs

test "the first screen shows the opening yard under a low sky" {
  tab = open_tab("/")
  expect drawn_yard(tab) == "ec e ec e c ce c ce"
  expect drawn_sky(tab) == 5 and drawn_scoring_line(tab) == 4
  expect tab.is_visible("The sky stands at 5, so a tower of 4 scores")
}

test "a bump raises the sky one level, and costs its player one stroke" {
  tab = open_duel(:friend)
  expect tab.texts(css(".bump small")) == ["Lifts it to 6"]
  tab.click(css(".bump"))
  expect status(tab) == "Clay bumped the sky up to 6."
  wait(1s)
  expect drawn_sky(tab) == 6 and drawn_scoring_line(tab) == 5
  expect drawn_tally(tab, "clay") == (0, 2) and drawn_tally(tab, "ebony") == (0, 3)
  expect tab.texts(css(".strokes")) == ["2 strokes", "3 strokes"]
  expect tab.texts(css(".player.active h2")) == ["Ebony"]
}

test "a double click doesn't spend the other player's stroke" {
  tab = open_duel(:friend)
  tab.double_click(css(".bump"))
  wait(3s)
  expect drawn_sky(tab) == 6
}

test "with no strokes left, the sky can't be bumped" {
  tab = open_duel(:friend, List.filled(6, :bump))
  expect drawn_sky(tab) == 11 and tab.is_disabled(css(".bump"))
}

test "a reload in the middle of a move keeps the move" {
  tab = open_duel(:friend)
  tab.click(css(".bump"))
  tab.reload()
  expect drawn_sky(tab) == 6 and tab.is_enabled(css(".bump"))
}

test "a saved duel that breaks the rules starts afresh" {
  tab = open_duel(:friend, List.filled(7, :bump))
  expect drawn_sky(tab) == 5 and tab.texts(css(".player h2")) == ["Clay", "Ebony"]
}

test "a click lifts a mortar with all above it, and a second click sets them down in order" {
  tab = open_duel(:friend)
  click_mortar(tab, 2, 0)
  expect tab.count(css(".lifted")) == 2 and tab.texts(css(".preview")) == ["3", "3"]
  expect status(tab) == "Holding 2 from C. The new tower must be taller than 2."
  click_mortar(tab, 1, 0)
  wait(1s)
  expect drawn_yard(tab) == "ec eec . e c ce c ce"
  expect tab.texts(css(".height")) == ["2", "3", "1", "1", "2", "1", "2"]
  expect status(tab) == "Ebony's turn. There's a point to be had."
}

test "the buttons split a tower, and say why a load can't go" {
  tab = open_duel(:friend, [carry(2, 0, 1), carry(1, 3, 4)])
  click_mortar(tab, 1, 0)
  expect tab.texts(css(".set-down"))
    == ["No tower this way", "Onto C Wedges it, then Ebony can score"]
  tab.click("Hold fewer")
  tab.click("Hold fewer")
  expect tab.texts(css(".to-right small")) == ["Too few to beat the old height"]
  expect tab.is_disabled(css(".to-right")) and tab.count(css(".preview")) == 0
  tab.click("Hold more")
  expect tab.texts(css(".preview.scores")) == ["4"]
}

test "a tower one short of the sky stands, scores and then tumbles" {
  tab = open_duel(:friend, [carry(2, 0, 1), carry(1, 3, 4)])
  click_mortar(tab, 1, 1)
  tab.click(css(".to-right"))
  expect drawn_yard(tab) == ". e ecec . ce ce c ce" and drawn_tally(tab, "clay") == (0, 3)
  wait(700ms)
  expect status(tab) == "Clay scored on C!" and drawn_tally(tab, "clay") == (1, 3)
  expect tab.count(css(".scored")) == 4
  wait(2s)
  expect drawn_yard(tab) == "e e ec c ce ce c ce" and drawn_tally(tab, "ebony") == (0, 3)
}

test "a wedged tower can't be lifted" {
  tab = open_duel(:friend, [carry(2, 0, 1), carry(1, 3, 4), carry(3, 1, 2), carry(1, 4, 5)])
  expect tab.attribute(css(".wedge"), "transform") == "translate(307 374)"
  click_mortar(tab, 2, 4)
  expect status(tab) == "That tower is wedged until the sky rises."
  expect tab.count(css(".lifted")) == 0
}

test "a wrong click is explained, and moves nothing" {
  tab = open_duel(:friend)
  click_mortar(tab, 1, 0)
  expect status(tab) == "You can only lift from a tower that you top."
  click_mortar(tab, 2, 0)
  tab.click("Hold fewer")
  click_mortar(tab, 3, 0)
  expect status(tab) == "Too few to beat the old height."
  click_mortar(tab, 7, 0)
  expect status(tab) == "Mortars only go to the next tower along."
  tab.click("Put back")
  expect drawn_yard(tab) == "ec e ec e c ce c ce"
}

test "a load can be swapped for another, or put back by clicking it again" {
  tab = open_duel(:friend)
  click_mortar(tab, 2, 0)
  click_mortar(tab, 6, 0)
  expect status(tab) == "Holding 1 from G. The new tower must be taller than 1."
  click_mortar(tab, 6, 0)
  expect tab.count(css(".lifted")) == 0 and tab.is_enabled(css(".bump"))
}

test "nothing can be lifted while a move is being shown" {
  tab = open_duel(:friend)
  tab.click(css(".bump"))
  click_mortar(tab, 1, 0)
  click_mortar(tab, 2, 0)
  wait(1s)
  expect tab.count(css(".lifted")) == 0
}

test "a click on too few mortars lifts as many as it takes" {
  tab = open_duel(:friend)
  click_mortar(tab, 2, 1)
  expect tab.count(css(".lifted")) == 2
}

test "a load can be dragged onto the next tower, and no further" {
  tab = open_duel(:friend)
  point_at_mortar(tab, 2, 0)
  tab.pointer_down()
  point_at_mortar(tab, 6, 2)
  tab.pointer_up()
  wait(1s)
  expect drawn_yard(tab) == "ec e . eec c ce c ce"
}

test "a drag that comes back leaves the load in hand" {
  tab = open_duel(:friend)
  point_at_mortar(tab, 2, 0)
  tab.pointer_down()
  point_at_mortar(tab, 3, 1)
  point_at_mortar(tab, 2, 0)
  tab.pointer_up()
  expect tab.count(css(".lifted")) == 2 and tab.count(css(".dragged")) == 0
}

test "Escape in the middle of a drag makes no move" {
  tab = open_duel(:friend)
  point_at_mortar(tab, 2, 0)
  tab.pointer_down()
  point_at_mortar(tab, 3, 1)
  expect tab.count(css(".dragged")) == 2
  tab.press("escape")
  tab.pointer_up()
  wait(1s)
  expect drawn_yard(tab) == "ec e ec e c ce c ce" and tab.count(css(".lifted")) == 0
}

test "a finger's drag moves a load, unless it's interrupted" {
  is_interrupted = each(true, false)
  tab = open_blank_tab()
  tab.add_touch_screen()
  tab.visit("/")
  tab.finger_down(css(".scene"), 471.0, 580.0)
  tab.finger_move(css(".scene"), 389.0, 580.0)
  if is_interrupted { tab.cancel_touch() } else { tab.finger_up() }
  wait(100ms)
  expect tab.count(css(".dragged")) == 0
  expect status(tab)
    == if is_interrupted {
      "Holding 1 from E. The new tower must be taller than 1."
    } else {
      "You carried 1 from E to D, making 2."
    }
}

test "a game can be played by the keyboard" {
  tab = open_duel(:friend)
  for key in ["c", "down", "left"] { tab.press(key) }
  expect status(tab) == "Too few to beat the old height."
  for key in ["up", "left"] { tab.press(key) }
  wait(1s)
  tab.press("s")
  wait(1s)
  tab.press_in("E: 1 high, clay", "enter")
  tab.press("f")
  wait(1s)
  expect drawn_yard(tab) == "ec eec . e . cec c ce" and drawn_sky(tab) == 6
}

test "the opponent weighs its choices, says so, and makes the heavier move" {
  // Clay has left D and F adding up to 4, so Kofi takes the point.
  tab = open_duel(:kofi, [carry(1, 4, 3)])
  wait(500ms)
  expect status(tab) == "Kofi is weighing it up…" and tab.is_disabled(css(".bump"))
  expect tab.texts(css(".heavier .plan")) == ["2 from F to D"]
  expect tab.texts(css(".pans .plan")) == ["2 from F to D", "sky to 6"]
  expect tab.is_visible("Kofi counted 3 strokes against your 3, and chose to build to 4.")
  expect tab.attribute(css(".scale .beam"), "style") == "rotate: -8deg;"
  wait(5s)
  expect drawn_tally(tab, "ebony") == (1, 3) and drawn_yard(tab) == "ec e ec ee c c c ce"
}

test "a person can't move for the opponent" {
  tab = open_duel(:kofi, [carry(1, 4, 3)])
  for key in ["s", "f", "left", "w"] { tab.press(key) }
  wait(6s)
  expect drawn_sky(tab) == 5 and drawn_tally(tab, "ebony") == (1, 3)
}

test "a hint names a move without making it, and goes once the turn is over" {
  tab = open_duel(:friend, [carry(2, 0, 1)])
  tab.double_click(css(".weigh"))
  wait(1s)
  plan = tab.texts(css(".heavier .plan")).join("")
  expect tab.texts(css(".weigh small")) == ["Best: {plan}"]
  expect drawn_yard(tab) == ". eec ec e c ce c ce"
  tab.press("s")
  expect tab.count(css(".plan")) == 0
}

test "the tale lists each move and each point, newest first" {
  tab = open_duel(:friend, [carry(2, 0, 1), carry(1, 3, 4), carry(3, 1, 2), carry(1, 4, 5), :bump])
  expect tab.texts(css(".story li")) == [
    "Clay bumped the sky up to 6. Clay scored on C!",
    "Ebony carried 1 from E to F, making 3.",
    "Clay carried 3 from B to C, wedging it.",
    "Ebony carried 1 from D to E, making 2.",
    "Clay carried 2 from A to B, making 3.",
  ]
}

test "a move can be taken back while it's shown, weighed or answered" {
  set_time_limit(2m)
  delay = each(0s, 600ms, 1200ms, 1800ms, 3s, 6s)
  tab = open_duel(:kofi)
  for key in ["e", "left"] { tab.press(key) }
  wait(delay)
  tab.click("Take back")
  wait(5s)
  expect drawn_yard(tab) == "ec e ec e c ce c ce" and drawn_tally(tab, "ebony") == (0, 3)
  tab.reload()
  expect tab.count(css(".story li")) == 0
}

test "a stroke can't be taken back" {
  tab = open_duel(:friend, [:bump])
  tab.press("u")
  expect drawn_sky(tab) == 6
  tab.hover("Take back")
  wait(1s)
  expect tab.is_visible("The sky never comes down, so that can't be taken back")
}

test "a new game can be thought better of" {
  tab = open_duel(:friend, [:bump])
  tab.click("New game")
  expect tab.is_visible("This ends the game that you're playing.")
  tab.click("Esi")
  tab.press("s")
  tab.click("Cancel")
  wait(1s)
  expect drawn_sky(tab) == 6 and tab.texts(css(".player h2")) == ["Clay", "Ebony"]
}

test "a new game that's begun in the middle of a move starts clean" {
  tab = open_duel(:friend)
  tab.press("s")
  tab.press("n")
  tab.click("Esi")
  tab.click(css("[name=starter][value=ebony]"))
  tab.click("Begin")
  expect status(tab) == "Esi is weighing it up…" and drawn_sky(tab) == 5
  expect drawn_yard(tab) != "ec e ec e c ce c ce"
  wait(4s)
  expect tab.count(css(".story li")) == 1 and tab.count(css(".story .ebony")) == 1
}

// Asks the scale for the best move, and makes it by the keyboard.
fn follow_the_scale(tab: BrowserTab) {
  tab.press("w")
  wait(100ms)
  match tab.texts(css(".heavier .plan")).join("").lower_ascii().words().list() {
    [count, "from", from, "to", to] => {
      tab.press(from)
      while tab.texts(css(".load-size b")) != [count] { tab.click("Hold more") }
      tab.press(to)
    }
    else => tab.press("s")
  }
}

test "following the scale beats Kofi, and the third point ends the game" {
  set_time_limit(2m)
  tab = open_duel(:kofi)
  while tab.count(css(".ending")) == 0 {
    if tab.is_enabled(css(".weigh")) { follow_the_scale(tab) }
    wait(8s)
  }

  (lost, strokes) = drawn_tally(tab, "ebony")
  expect tab.texts(css(".ending h2")) == ["You win, 3 to {lost}."]
  expect drawn_tally(tab, "clay").0 == 3
  expect drawn_sky(tab) == 11 - strokes - drawn_tally(tab, "clay").1

  yard = drawn_yard(tab)
  for key in ["s", "a", "right", "d", "left"] { tab.press(key) }
  wait(1s)
  expect drawn_yard(tab) == yard
  tab.click("Challenge Esi")
  expect tab.texts(css(".player h2")) == ["You", "Esi"] and drawn_tally(tab, "clay") == (0, 3)
}

test "the help pictures each rule, with a star where a tower scores" {
  tab = open_tab("/")
  tab.click("How to play")
  expect tab.texts(css(".lesson h3")) == ["Carry", "Score", "Bump", "Wedge"]
  stars = List.filled_by(4, nth => tab.count(css(".lesson:nth-child({nth + 1}) .star")))
  expect stars == [0, 1, 0, 1]
  tab.click("Got it")
  expect not tab.is_visible("Got it")
  tab.press("?")
  expect tab.is_visible("Got it")
}

test "the yard and its buttons fit the window" {
  (width, height) = each((360, 640), (768, 1024), (1366, 650))
  tab = open_blank_tab()
  tab.resize(width, height)
  tab.visit("/")
  tab.press("c")
  expect not tab.overflows_horizontally(css("html"))
  for box in tab.bounding_boxes(css(".column, .choice, .player")) {
    expect box.x >= 0.0 and box.x + box.width <= F64(width) and box.y + box.height <= F64(height)
  }
}

test "sound stays off after a reload" {
  tab = open_tab("/")
  tab.click("Turn sound off")
  tab.reload()
  expect tab.is_visible("Turn sound on")
}

test "a double click on Put back doesn't hit the bump that takes its place" {
  tab = open_duel(:friend)
  tab.press("c")
  tab.point_at("Put back", 4.0, 20.0)
  tab.double_click("Put back")
  wait(1s)
  expect drawn_sky(tab) == 5 and tab.count(css(".lifted")) == 0
}

test "a key that's held down bumps only once" {
  tab = open_duel(:friend)
  tab.key_down("s")
  wait(1s)
  tab.key_repeat("s")
  wait(1s)
  expect drawn_sky(tab) == 6
}

test "two tabs each keep their own game, and the latest move is the one that's saved" {
  first = open_duel(:friend)
  second = open_tab("/")
  first.press("s")
  for key in ["c", "left"] { second.press(key) }
  wait(1s)
  expect drawn_sky(first) == 6 and drawn_sky(second) == 5
  first.reload()
  expect drawn_sky(first) == 5 and drawn_yard(first) == "ec eec . e c ce c ce"
}

test "the game goes on when nothing can be saved" {
  tab = open_duel(:friend)
  tab.set_storage_full(true)
  tab.press("s")
  wait(1s)
  expect drawn_sky(tab) == 6 and tab.is_enabled(css(".bump"))
}

test "random use breaks nothing" {
  set_time_limit(2m)
  tab = open_duel(each(:kofi, :friend))
  tab.run_random_steps(60)
}
