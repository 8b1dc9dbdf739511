import test_tabs { css, wait }
import ./rules/samples { friends_midway }
import ./testing/opening { open_duel, open_played }
import ./testing/playing { click_mortar }
import ./testing/reading { drawn_sky, drawn_yard, shift, status, tale }

with test_tabs

test "a click lifts a mortar with all above it, and a second click sets them down in order" {
  tab = open_duel(:friend)
  click_mortar(tab, 2, 0)
  expect tab.count(css(".lifted")) == 2 and tab.texts(css(".preview")) == ["3", "3"]
  expect tab.count(css(".preview .clay")) == 2 and tab.count(css(".preview .ebony")) == 2
  expect status(tab) == "Holding 2 from C. The new tower must be taller than 2."
  click_mortar(tab, 1, 0)
  wait(1s)
  expect drawn_yard(tab) == "ec eec . e c ce c ce"
  expect tab.texts(css(".height")) == ["2", "3", "1", "1", "2", "1", "2"]
  expect status(tab) == "Ebony's turn. There's a point to be had."
}

test "the buttons split a tower, and say why a load can't go" {
  tab = open_duel(:friend, "2 AB, 1 DE")
  click_mortar(tab, 1, 0)
  expect tab.texts(css(".set-down"))
    == ["No tower this way", "Onto C Wedges it, then Ebony can score"]
  tab.click("Hold fewer")
  tab.click("Hold fewer")
  expect tab.texts(css(".to-right small")) == ["Too few to beat the old height"]
  expect tab.is_disabled(css(".to-right")) and tab.count(css(".preview")) == 0
  tab.click("Hold more")
  expect tab.texts(css(".preview.scores")) == ["4"]
}

test "the keys can't hold more mortars than the tower has, or none" {
  tab = open_duel(:friend)
  for key in ["c", "up", "up"] { tab.press(key) }
  expect tab.texts(css(".load-size b")) == ["2"]
  for key in ["down", "down"] { tab.press(key) }
  expect tab.texts(css(".load-size b")) == ["1"] and tab.count(css(".lifted")) == 1
}

test "a wedged tower can't be lifted" {
  tab = open_duel(:friend, "2 AB, 1 DE, 3 BC, 1 EF")
  expect tab.attribute(css(".wedge"), "transform") == "translate(307 374)"
  click_mortar(tab, 2, 4)
  expect status(tab) == "That tower is wedged until the sky rises."
  expect tab.count(css(".lifted")) == 0
}

test "a wrong click is explained, and moves nothing" {
  tab = open_duel(:friend)
  click_mortar(tab, 1, 0)
  expect status(tab) == "You can only lift from a tower that you top."
  click_mortar(tab, 2, 0)
  tab.click("Hold fewer")
  click_mortar(tab, 3, 0)
  expect status(tab) == "Too few to beat the old height."
  click_mortar(tab, 7, 0)
  expect status(tab) == "Mortars only go to the next tower along."
  tab.click("Put back")
  expect drawn_yard(tab) == "ec e ec e c ce c ce"
}

test "a load can be swapped for another, or put back by clicking it again" {
  tab = open_duel(:friend)
  click_mortar(tab, 2, 0)
  click_mortar(tab, 6, 0)
  expect status(tab) == "Holding 1 from G. The new tower must be taller than 1."
  click_mortar(tab, 6, 0)
  expect tab.count(css(".lifted")) == 0 and tab.is_enabled(css(".bump"))
}

test "a click on bare ground is refused while a load is held, and otherwise does nothing" {
  tab = open_played(friends_midway())
  tab.press("f")
  click_mortar(tab, 3, 0)
  expect status(tab) == "Mortars only go to the next tower along."
  expect tab.count(css(".lifted")) == 1
  tab.press("escape")
  click_mortar(tab, 3, 0)
  expect tab.count(css(".lifted")) == 0
    and status(tab) == "Ebony's turn. There's a point to be had."
}

test "a click on a tower of one's own that the load can't go onto lifts from that tower" {
  tab = open_duel(:friend, "2 AB, 1 DE")
  for key in ["b", "down"] { tab.press(key) }
  expect status(tab).starts_with("Holding 1 from B.")
  click_mortar(tab, 2, 1)
  expect status(tab) == "Holding 1 from C. The new tower must be taller than 2."
  expect tale(tab).size == 2
}

test "nothing can be lifted while a move is being shown" {
  tab = open_duel(:friend)
  tab.click(css(".bump"))
  click_mortar(tab, 1, 0)
  click_mortar(tab, 2, 0)
  wait(1s)
  expect tab.count(css(".lifted")) == 0
}

test "a click on too few mortars lifts as many as it takes" {
  tab = open_duel(:friend)
  click_mortar(tab, 2, 1)
  expect tab.count(css(".lifted")) == 2
}

test "a double click on Put back doesn't hit the bump that takes its place" {
  tab = open_duel(:friend)
  tab.press("c")
  tab.point_at("Put back", 4.0, 20.0)
  tab.double_click("Put back")
  wait(1s)
  expect drawn_sky(tab) == 5 and tab.count(css(".lifted")) == 0
}

test "a click anywhere on a mortar means that mortar, wherever it's drawn and at any size" {
  set_time_limit(2m)
  (width, height) = each((1280, 800), (360, 640))
  tab = open_duel(:friend, "2 AB, 1 DC")
  tab.resize(width, height)
  for held in 0..=3 {
    // Tower B has the page's third, first and second mortars, from the ground up.
    for level, nth in [3, 1, 2] {
      for above_foot in [4, 42] {
        tab.press("escape")
        if held > 0 { click_mortar(tab, 1, 3 - held) }
        foot = shift(tab, ".mortar:nth-child({nth}) .rise")
        tab.point_at(css(".scene"), 225.0, F64(foot - above_foot))
        tab.pointer_down()
        tab.pointer_up()

        // A click on the lowest mortar of a load puts it back.
        expect tab.count(css(".lifted")) == if 3 - level == held { 0 } else { 3 - level }
      }
    }
  }
}
