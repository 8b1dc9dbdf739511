// What fits in each window, and what covers what. test/large_type.mjs tries larger fonts.
import test_tabs { BoundingBox, BrowserTab, css, open_blank_tab, wait }
import ./rules/duel { Duel }
import ./rules/helpers { bumps, played_out, random_duels }
import ./rules/samples { narrow_win }
import ./rules/yard { Sky }
import ./testing/opening { open_duel, open_played }
import ./testing/reading { drawn_sky, drawn_yard }
import ./testing/timing { until_weighed }
import ./words

with test_tabs

test "the yard and its buttons fit the window" {
  (width, height) = each((360, 640), (768, 1024), (1366, 650))
  tab = open_blank_tab()
  tab.resize(width, height)
  tab.visit("/")
  tab.press("c")
  expect not tab.overflows_horizontally(css("html"))
  for box in tab.bounding_boxes(css(".column, .choice, .player")) {
    expect box.x >= 0.0 and box.x + box.width <= F64(width) and box.y + box.height <= F64(height)
  }
}

test "no button, score or sentence covers another, at any size and under any sky" {
  set_time_limit(2m)
  tab = open_duel(:friend, bumps(each(0..=6)))
  tab.set_reduced_motion(true)
  tab.press(tab.texts(css(".own .letter"))[1].lower_ascii())

  // These include both sides of each width and height at which the layout changes.
  var crowded = List<(Int, Int)>()
  for width in [320, 620, 621, 667, 844, 960, 961, 1024, 1280, 1920] {
    for height in [360, 500, 501, 650, 1024] {
      tab.resize(width, height)
      boxes = tab.bounding_boxes(css(".choice, .player, .sky-label, .controls [role=status]"))
      if boxes.any(box => boxes.count(other => other.overlaps(box)) > 1) {
        crowded.push((width, height))
      }
    }
  }

  expect crowded == []
}

test "on a phone that's held sideways, the edge of Put back doesn't set the load down" {
  tab = open_duel(:friend)
  tab.resize(640, 360)
  tab.press("c")
  button = tab.bounding_box("Put back")
  tab.point_at(css("html"), button.x + button.width - 2.0, button.y + 20.0)
  tab.pointer_down()
  tab.pointer_up()
  wait(1s)
  expect drawn_yard(tab) == "ec e ec e c ce c ce"
}

fn is_inside(inner: BoundingBox, outer: BoundingBox) -> Bool {
  fits_across = outer.x <= inner.x and inner.x + inner.width <= outer.x + outer.width
  fits_across and outer.y <= inner.y and inner.y + inner.height <= outer.y + outer.height
}

fn expect_in_window(tab: BrowserTab, selector: Str, width: Int, height: Int) {
  window = BoundingBox { x: 0.0, y: 0.0, width: F64(width), height: F64(height) }
  expect tab.bounding_boxes(css(selector)).filter(box => not is_inside(box, window)) == []
}

test "on a phone that's held sideways, a turn's buttons and forecasts are in the window" {
  (width, height) = each((800, 360), (667, 375))
  tab = open_duel(:friend)
  tab.resize(width, height)
  expect tab.texts(css(".choice")) == ["Bump the sky Lifts it to 6", "Weigh it"]
  expect_in_window(tab, ".choice, .choice small", width, height)
  tab.press("e")
  expect tab.count(css(".choice")) == 5 and tab.count(css(".choice small")) == 2
  expect_in_window(tab, ".choice, .choice small", width, height)
}

// Plays at random against the opponent with the longest name. Of the person's turns under this sky,
// it gives the one for which `wordiness` is greatest.
fn wordiest_turn(sky: Sky, wordiness: fn(Duel) -> Int) -> Duel {
  turns = random_duels(:aberewa, 200, played => {
    played.game.winner() is none and played.game.turn == :clay and played.game.yard.sky == sky
  })

  turns.max_by(wordiness) else panic("there are no turns")
}

fn longest_forecast(played: Duel) -> Int {
  sizes = played.game.moves(:clay).map(move => words.forecast(played.setup, played.game, move).size)
  sizes.max() else panic("there are no moves")
}

fn expect_whole_turn_shows_sideways(tab: BrowserTab) {
  for (width, height) in [(800, 360), (667, 375), (640, 320), (844, 390), (932, 430)] {
    tab.resize(width, height)
    expect_in_window(tab, ".player, .sky-label, .place, .controls *", width, height)
    buttons = tab.bounding_boxes(css(".choice"))
    for label in tab.bounding_boxes(css(".choice span")) {
      expect buttons.any(button => is_inside(label, button))
    }

    covers = tab.bounding_boxes(css(".player, .controls [role=status]"))
    for part in tab.bounding_boxes(css(".sky-label, .mortar, .letter")) {
      expect not covers.any(cover => cover.overlaps(part))
    }
  }
}

test "a sideways phone shows the whole turn under every sky, even with the longest sentences" {
  set_time_limit(2m)
  sky = each(5..=11)
  played = if each(true, false) {
    wordiest_turn(sky, longest_forecast)
  } else {
    wordiest_turn(sky, found => words.situation(found).size)
  }

  tab = open_played(played)
  tab.set_reduced_motion(true)
  expect drawn_sky(tab) == sky
  expect_whole_turn_shows_sideways(tab)
  for place in 0..8 {
    if played.game.yard.top(place) != :clay { continue }
    for key in ["escape", words.letter(place).lower_ascii()] { tab.press(key) }
    expect_whole_turn_shows_sideways(tab)
  }
}

test "on a sideways phone, the winner's banner leaves the towers and the scores showing" {
  tab = open_played(played_out(wordiest_turn(each(5, 11), longest_forecast)))
  tab.set_reduced_motion(true)
  for (width, height) in [(800, 360), (667, 375)] {
    tab.resize(width, height)
    expect_in_window(tab, ".ending, .controls *", width, height)
    banner = tab.bounding_box(css(".ending"))
    expect not tab.bounding_boxes(css(".mortar, .player")).any(part => part.overlaps(banner))
  }
}

const phones: List<(Int, Int)> = [
  (390, 750), (667, 375), (800, 360), (320, 568), (360, 640), (375, 553), (568, 320), (640, 320),
  (932, 430),
]

fn expect_whole_look_back_shows(tab: BrowserTab) {
  parts = ".player, .controls [role=status], .remarks p, .choice"
  expect tab.texts(css(".choice")) == ["Previous", "Next", "Next mark", "Try from here", "Done"]
  for (width, height) in phones {
    tab.resize(width, height)
    expect tab.bounding_box(css(".stage")).y == 0.0
    expect_in_window(tab, "{parts}, .place, .pointers, .sky-label", width, height)
    covers = tab.bounding_boxes(css(parts))
    expect covers.all(box => covers.count(other => other.overlaps(box)) == 1)
    for part in tab.bounding_boxes(css(".sky-label, .mortar, .letter, .preview, .pointers")) {
      expect not covers.any(cover => cover.overlaps(part))
    }

    // However much is said, a mortar is still big enough to make out.
    expect tab.bounding_box(css(".mortar:first-child")).width >= 13.0
  }
}

test "a phone shows the yard, a mark's sentence and the buttons for looking back, unscrolled" {
  set_time_limit(2m)
  tab = open_played(narrow_win())
  tab.set_reduced_motion(true)
  tab.click(css("#entry-7 button"))

  // This leaves the last of the nine moves still to be weighed.
  wait(until_weighed(8))
  expect tab.count(css(".remarks p")) == 2
  expect_whole_look_back_shows(tab)
  wait(1s)
  expect tab.has_text(css(".remarks"), "Gave the game away.")
  expect_whole_look_back_shows(tab)
}

test "a phone shows the whole look back under every sky, even with the longest entries" {
  set_time_limit(2m)
  played = wordiest_turn(each(5..=11), last_entry_size)
  index = played.turns.size - 1
  tab = open_played(played_out(played))
  tab.set_reduced_motion(true)
  tab.click(css("#entry-{index} button"))
  expect_whole_look_back_shows(tab)
}

fn last_entry_size(played: Duel) -> Int {
  played.turns.last().map(turn => words.plain_entry(played.setup, turn).size) else 0
}

test "Next stays where it is from one move to the next" {
  set_time_limit(2m)
  tab = open_played(narrow_win())
  tab.press("l")
  wait(1s)
  for (width, height) in phones + [(640, 900), (1280, 800)] {
    tab.resize(width, height)
    first = tab.bounding_box("Next")
    for key in List.filled(8, "right") + List.filled(8, "left") {
      tab.press(key)
      expect (tab.bounding_box("Next").y - first.y).abs() < 1.0
    }
  }
}

test "the banner covers no letter, height, score or control, and the sky's line is back afterward" {
  set_time_limit(2m)
  tab = open_played(narrow_win())
  tab.set_reduced_motion(true)
  for (width, height) in phones + [(1366, 650)] {
    tab.resize(width, height)
    banner = tab.bounding_box(css(".ending"))
    lines = tab.bounding_boxes(css(".sky-label, .place text, .player, .controls"))
    expect not lines.any(line => line.overlaps(banner))
  }

  expect not tab.is_visible(css(".title .motto"))
  tab.press(each("l", "u"))
  expect tab.is_visible(css(".sky-label"))
}
