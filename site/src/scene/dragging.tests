import test_tabs { BrowserTab, css, wait }
import ../rules/duel { Duel, Setup }
import ../rules/samples { before_win_by_two_mortars, friends_at_start }
import ../testing/opening { open_duel, open_on_phone, open_played }
import ../testing/playing { click_mortar, point_at_mortar }
import ../testing/reading { drawn_sky, drawn_tally, drawn_yard, status, tale }

with test_tabs

test "a load can be dragged onto the next tower, and no further" {
  tab = open_duel(:friend)
  point_at_mortar(tab, 2, 0)
  tab.pointer_down()
  point_at_mortar(tab, 6, 2)
  tab.pointer_up()
  wait(1s)
  expect drawn_yard(tab) == "ec e . eec c ce c ce"
}

test "a drag that comes back leaves the load in hand" {
  tab = open_duel(:friend)
  point_at_mortar(tab, 2, 0)
  tab.pointer_down()
  point_at_mortar(tab, 3, 1)
  point_at_mortar(tab, 2, 0)
  tab.pointer_up()
  expect tab.count(css(".lifted")) == 2 and tab.count(css(".dragged")) == 0
}

test "Escape in the middle of a drag makes no move" {
  tab = open_duel(:friend)
  point_at_mortar(tab, 2, 0)
  tab.pointer_down()
  point_at_mortar(tab, 3, 1)
  expect tab.count(css(".dragged")) == 2
  tab.press("escape")
  tab.pointer_up()
  wait(1s)
  expect drawn_yard(tab) == "ec e ec e c ce c ce" and tab.count(css(".lifted")) == 0
}

test "S in the middle of a drag makes no move, and the drag goes on" {
  tab = open_duel(:friend)
  point_at_mortar(tab, 2, 0)
  tab.pointer_down()
  tab.point_at(css(".scene"), 335.0, 560.0)
  tab.press("s")
  expect status(tab) == "Put the load back before you bump the sky."
  point_at_mortar(tab, 3, 1)
  tab.pointer_up()
  wait(1s)
  expect drawn_yard(tab) == "ec e . eec c ce c ce" and drawn_sky(tab) == 5
}

test "a finger's drag moves a load, unless it's interrupted" {
  is_interrupted = each(true, false)
  window = each((390, 750), (1280, 800))
  tab = open_on_phone(Duel(Setup {}), window.0, window.1)
  tab.finger_down(css(".scene"), 471.0, 580.0)
  tab.finger_move(css(".scene"), 389.0, 580.0)
  if is_interrupted { tab.cancel_touch() } else { tab.finger_up() }
  wait(100ms)
  expect tab.count(css(".dragged")) == 0
  expect status(tab)
    == if is_interrupted {
      "Holding 1 from E. The new tower must be taller than 1."
    } else {
      "You carried 1 from E to D, making 2."
    }
}

test "a drag ends if the browser takes the pointer away" {
  tab = open_duel(:friend)
  point_at_mortar(tab, 2, 0)
  tab.pointer_down()
  point_at_mortar(tab, 3, 1)
  tab.fire_event(css("#place-2"), "lostpointercapture")
  tab.pointer_up()
  wait(1s)
  expect tab.count(css(".dragged")) == 0 and tab.count(css(".story li")) == 0
}

test "a wedged tower can't be dragged" {
  tab = open_duel(:friend, "2 AB, 1 DE, 3 BC, 1 EF")
  point_at_mortar(tab, 2, 4)
  tab.pointer_down()
  point_at_mortar(tab, 4, 1)
  tab.pointer_up()
  expect status(tab) == "That tower is wedged until the sky rises."
  expect drawn_yard(tab) == ". . eceec . c cee c ce"
}

test "a raised load that's dragged by the rim of its lowest mortar stays whole" {
  tab = open_duel(:friend, "1 GF, 1 BA")
  click_mortar(tab, 2, 0)
  tab.point_at(css(".scene"), 307.0, 546.0)
  tab.pointer_down()
  point_at_mortar(tab, 0, 3)
  tab.pointer_up()
  expect status(tab) == "Clay carried 2 from C to A, wedging it."
}

type Pointer = mouse | finger

// Drags along a level line, from one tower's column to another's. `y` is in the picture's units.
fn drag_across(tab: BrowserTab, pointer: Pointer, from: Int, to: Int, y: Int) {
  (scene, start, end) = (css(".scene"), F64(143 + from * 82), F64(143 + to * 82))
  match pointer {
    :mouse => {
      tab.point_at(scene, start, F64(y))
      tab.pointer_down()
      tab.point_at(scene, end, F64(y))
      tab.pointer_up()
    }
    :finger => {
      tab.finger_down(scene, start, F64(y))
      tab.finger_move(scene, end, F64(y))
      tab.finger_up()
    }
  }
}

test "a held load wins as its button says, by whichever part it's dragged" {
  // These are its upper mortar, its lower one, and the air just under the sky.
  (pointer, y) = each(
    (Pointer.mouse, 517),
    (Pointer.finger, 517),
    (Pointer.mouse, 563),
    (Pointer.finger, 563),
    (Pointer.mouse, 380),
  )
  tab = open_played(before_win_by_two_mortars())
  tab.press("c")
  tab.click("Hold more")
  expect tab.texts(css(".to-right")) == ["Onto D Wins the game"]
  drag_across(tab, pointer, 2, 3, y)
  wait(3s)
  expect status(tab) == "Clay wins, 3 to 0." and drawn_yard(tab) == "ce e e cc e cc e ec"
}

test "a mortar that's standing is dragged with those above it, whatever is held" {
  pointer = each(Pointer.all)
  tab = open_played(before_win_by_two_mortars())
  drag_across(tab, pointer, 2, 3, 535)
  wait(3s)
  expect status(tab).starts_with("Ebony's turn.") and drawn_yard(tab) == "ce e e cec . cc e ec"
  expect (drawn_tally(tab, "clay").0, drawn_tally(tab, "ebony").0) == (2, 0)
  for key in ["u", "c"] { tab.press(key) }
  expect tab.count(css(".lifted")) == 1
  drag_across(tab, pointer, 2, 3, 581)
  wait(3s)
  expect status(tab) == "Clay wins, 3 to 0."
}

test "a drag in a held load's column carries that load, unless it's by a mortar that's standing" {
  set_time_limit(2m)
  (pointer, held) = (each(Pointer.all), each(1..=3))

  // B is 3 high. Onto C, 1 is too few, so a drag mustn't make it up to 2.
  tab = open_duel(:friend, "2 AB, 1 DE")
  told = [
    "Too few to beat the old height.",
    "Clay carried 2 from B to C, making 4.",
    "Clay carried 3 from B to C, wedging it.",
  ]

  // This goes down from the air to the tower's letter, in half levels.
  for y in (if pointer == :mouse { 385 } else { 408 })..660 by 23 {
    for key in ["b", "down", "down"] + List.filled(held - 1, "up") { tab.press(key) }
    is_on_standing_mortar = 604 - (3 - held) * 46 < y < 604
    carried = if is_on_standing_mortar { 3 - (604 - y) / 46 } else { held }
    drag_across(tab, pointer, 1, 2, y)
    expect (y, status(tab)) == (y, told[carried - 1])
    tab.press(if carried == 1 { "escape" } else { "u" })
  }
}

test "a drag from a rival's tower puts a held load back, and says why nothing is lifted" {
  tab = open_played(friends_at_start())
  tab.press("f")
  drag_across(tab, :mouse, 4, 5, 581)
  expect tab.count(css(".lifted")) == 0 and tale(tab) == []
  expect status(tab) == "You can only lift from a tower that you top."
}

test "a drag from a tower's letter carries the fewest that can go" {
  tab = open_played(friends_at_start())
  drag_across(tab, each(Pointer.all), 5, 6, 635)
  wait(1s)
  expect tale(tab) == ["Clay carried 2 from F to G, making 3."]
  expect drawn_yard(tab) == "ce c ce c e . eec ec"
}

test "a drag goes by what's under the press once it begins, even if that was air when pressed" {
  // Taking back the move puts B's three mortars back.
  tab = open_duel(:friend, "2 AB, 1 DE, 3 BC")
  point_at_mortar(tab, 1, 0)
  tab.pointer_down()
  tab.press("u")
  point_at_mortar(tab, 2, 2)
  tab.pointer_up()
  expect status(tab) == "Clay carried 3 from B to C, wedging it."
}

// Puts a finger over F, half a level under the sky, and gives that point of the window.
fn touch_air_over_f(tab: BrowserTab) -> (F64, F64) {
  column = tab.bounding_box(css("#place-5"))
  (x, y) = (column.x + column.width / 2.0, column.y + column.width * 23.0 / 82.0)
  tab.finger_down(css("html"), x, y)
  (x, y)
}

test "a swipe to scroll that begins in the air lifts and moves nothing, however it curves" {
  drift = each(25.0, 12.0, 40.0, 0.0)
  tab = open_on_phone(friends_at_start())
  (x, y) = touch_air_over_f(tab)
  tab.finger_move(css("html"), x + drift, y - 20.0)
  tab.finger_move(css("html"), x + drift, y - 120.0 - tab.bounding_box(css("html")).y)
  tab.finger_up()
  wait(3s)
  expect tab.count(css(".lifted")) == 0 and tab.count(css(".story li")) == 0
  if drift == 0.0 { expect tab.bounding_box(css(".stage")).y < 0.0 }
}

test "a tap in the air still lifts, and a finger still drags a mortar" {
  tab = open_on_phone(friends_at_start())
  _ = touch_air_over_f(tab)
  tab.finger_up()
  expect status(tab).starts_with("Holding 2 from F.")
  tab.press("escape")
  drag_across(tab, :finger, 5, 6, 581)
  wait(1s)
  expect drawn_yard(tab) == "ce c ce c e . eec ec"
}

// Leaves 1 held from C, or nothing, and no complaint showing.
fn start_afresh(tab: BrowserTab, is_holding: Bool) {
  for key in ["escape", "c"] { tab.press(key) }
  if not is_holding { tab.press("escape") }
}

// Gives what's shown after a drag to the next column, and takes back any move that it made.
fn after_drag(tab: BrowserTab, is_holding: Bool, pointer: Pointer, from: Int, y: Int) -> Text {
  start_afresh(tab, is_holding)
  drag_across(tab, pointer, from, from + 1, y)
  shown = tab.screen()
  if status(tab).starts_with("Clay carried") { tab.press("u") }
  shown
}

test "a finger drags as a mouse does up to one level above any tower, and does nothing higher up" {
  set_time_limit(2m)
  is_holding = each(false, true)
  tab = open_played(before_win_by_two_mortars())

  // These are a rival's tower, the one that may be held, bare ground and another of Clay's.
  for (place, height) in [(1, 1), (2, 2), (4, 0), (5, 2)] {
    raised = if is_holding and place == 2 { 18 } else { 0 }
    limit = 604 - (height + 1) * 46 - raised
    by_mouse = after_drag(tab, is_holding, :mouse, place, limit + 3)
    expect after_drag(tab, is_holding, :finger, place, limit + 3) == by_mouse
    start_afresh(tab, is_holding)
    before = tab.screen()
    for y in [limit - 3, 380] {
      drag_across(tab, :finger, place, place + 1, y)
      expect tab.screen() == before
    }
  }
}
